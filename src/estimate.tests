import ./herdbook { Milk }

fn daughters(count: Size, sire: Size, herd: Herd, milk: Milk) -> List<Cow> {
  List.filled(count, Cow { sire: BullId(sire), herd, milk, recorded: 1 })
}

fn merits(cows: [Cow]) -> List<(Int, Int)> {
  rank_bulls(cows).map(estimate => (Int(estimate.bull), estimate.merit))
}

expect merits([]) == []

test "15 daughters earn a bull half of their lead" {
  cows = daughters(15, 0, :ashdown, 8600) + daughters(15, 1, :ashdown, 9400)
  ranking = rank_bulls(cows)
  expect merits(cows) == [(1, 200), (0, -200)]
  expect herd_level(cows, ranking, :ashdown) == 9000
  expect herd_level(cows, ranking, :brookside) is none
}

test "a poor bull in a rich herd ranks below a good bull in a poor herd" {
  rich = daughters(20, 0, :ashdown, 11_000) + daughters(20, 1, :ashdown, 10_700)
  poor = daughters(20, 0, :brookside, 7000) + daughters(20, 2, :brookside, 7300)
  expect merits(rich + poor).map(pair => pair.0) == [2, 0, 1]
}

test "a bull who has a herd to himself learns nothing from it, and ties go by id" {
  cows = daughters(700, 5, :ashdown, 12_000) + daughters(1, 3, :brookside, 6000)
  expect merits(cows) == [(3, 0), (5, 0)]
}

// Few sires, so that families overlap.
type FewIds = Int where 0 <= it <= 3
type Sample = Int where 0 <= it <= 50_000
type Batch = Int where 1 <= it <= 40
data Entry { sire: FewIds, herd: Herd, milk: Sample, count: Batch }

fn cows_of(entries: [Entry]) -> List<Cow> {
  entries.flat_map(entry => daughters(entry.count, entry.sire, entry.herd, entry.milk))
}

test "adding to a herd's records changes no estimate" (
  entries: List<Entry>,
  herd: Herd,
  amount: Sample,
) {
  cows = cows_of(entries)
  richer =
    cows.map(cow => if cow.herd == herd { Cow { ..cow, milk: cow.milk + amount } } else { cow })

  expect rank_bulls(richer) == rank_bulls(cows)
}

// Henderson's mixed model equations, built a cow at a time and solved by elimination. The unknowns
// are the eight herds and then four sires.
fn solved_directly(cows: [Cow]) -> List<F64> {
  var rows = [[0.0; 13]; 12]
  for cow in cows {
    unknowns = [Int(cow.herd), 8 + Int(cow.sire)]
    for row in unknowns {
      for column in unknowns { rows[row][column] += 1.0 }
      rows[row][12] += F64(cow.milk)
    }
  }

  for herd in 0..8 {
    if rows[herd][herd] == 0.0 { rows[herd][herd] = 1.0 }
  }

  for sire in 8..12 { rows[sire][sire] += 15.0 }
  for pivot in 0..12 {
    for row in 0..12 {
      if row == pivot { continue }
      factor = rows[row][pivot] / rows[pivot][pivot]
      for column in 0..13 { rows[row][column] -= factor * rows[pivot][column] }
    }
  }

  List.filled_by(4, sire => rows[8 + sire][12] / rows[8 + sire][8 + sire])
}

test "the rounds settle on the exact solution, with each daughter once" (entries: List<Entry>) {
  cows = cows_of(entries)
  (ranking, exact) = (rank_bulls(cows), solved_directly(cows))
  expect ranking.sum(estimate => estimate.daughters) == cows.size
  expect ranking.map(estimate => -estimate.merit).is_sorted()
  for estimate in ranking {
    expect estimate.daughters == cows.count(cow => cow.sire == estimate.bull)
    expect (F64(estimate.merit) - exact[Int(estimate.bull)]).abs() <= 0.51  // It's rounded to 1 kg.
  }
}
