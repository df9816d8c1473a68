import ./herdbook { BullId }

fn bought(merits: [Int], wanted: Size) -> List<Int> {
  doses_bought(merits.map(merit => Estimate { bull: BullId(0), daughters: 30, merit }), wanted)
}

expect bought([200, 100, 0, -300], 1000) == [800, 200, 0, 0]
expect bought([50, 50, 50], 1000) == [333, 333, 333]
expect bought([0, 0], 1000) == [0, 0]
expect bought([], 1000) == []

test "farmers buy what they want, to within a dose a bull" (merits: List<i16>, wanted: u16) {
  total = bought(merits.map(merit => Int(merit)), wanted).sum()
  if merits.any(merit => merit > 0) {
    expect wanted - merits.size < total <= wanted
  } else {
    expect total == 0
  }
}
