// This many records of one bull's daughters in one herd.
data Batch { sire: Size, herd: Herd, daughters: Size, milk: Milk = 9000 }

// The reliabilities that the estimates page shows, in order of the bulls' ids.
fn reliabilities(batches: [Batch]) -> List<Int> {
  var book = Herdbook()
  for Batch { sire, herd, daughters, milk } in batches {
    while not book.has_bull(BullId(sire)) { _ = book.add_bull(Bull { parents: none, born: 0 }) }
    for _ in 0..daughters {
      _ = book.add_cow(Cow { sire: BullId(sire), herd, milk, recorded: 1 })
    }
  }

  estimates_of(1, book).bulls.sorted_by(row => Int(row.bull)).map(row => row.reliability)
}

fn in_herd(herd: Herd, sire: Size, daughters: Size) -> Batch { Batch { sire, herd, daughters } }

test "daughters with no herdmates by another bull add nothing to their sire's reliability" {
  expect reliabilities([in_herd(:ashdown, 0, 100)]) == [0]
  expect reliabilities([in_herd(:ashdown, 0, 15), in_herd(:brookside, 1, 15)]) == [0, 0]

  together = [in_herd(:ashdown, 0, 15), in_herd(:ashdown, 1, 15)]
  expect reliabilities(together) == [25, 25]
  expect reliabilities([together[0], together[1], in_herd(:brookside, 0, 30)]) == [25, 25]
}

test "two bulls who are compared only with each other are equally reliable" {
  expect reliabilities([in_herd(:ashdown, 0, 60), in_herd(:ashdown, 1, 10)]) == [27, 27]
}

test "100 daughters are worth more in five herds than in one" {
  founders = List.filled_by(24, at => in_herd(Herd.all[(at / 3 + at % 3) % 8], at / 3, 8))
  expect reliabilities(founders) == List.filled(8, 46)

  in_one = reliabilities(founders + [in_herd(:ashdown, 8, 100)])
  expect [in_one[8], in_one[7], in_one[3]] == [49, 50, 46]

  in_five = reliabilities(founders + Herd.all[..5].map(herd => in_herd(herd, 8, 20)))
  expect [in_five[8], in_five[0], in_five[5]] == [70, 51, 47]
}
