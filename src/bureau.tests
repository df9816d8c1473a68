import random
import ./sire_model

// Few sires, so that families overlap.
type Sire = Int where 0 <= it <= 11
type BatchSize = Int where 1 <= it <= 100

// This many records of one bull's daughters in one herd.
data Batch { sire: Sire, herd: Herd, daughters: BatchSize, milk: Milk = 9000 }

fn book_of(batches: [Batch]) -> Herdbook {
  var book = Herdbook()
  for Batch { sire, herd, daughters, milk } in batches {
    while not book.has_bull(BullId(sire)) { _ = book.add_bull(Bull { parents: none, born: 0 }) }
    for _ in 0..daughters {
      _ = book.add_cow(Cow { sire: BullId(sire), herd, milk, recorded: 1 })
    }
  }

  book
}

// The reliabilities that the estimates page shows, in order of the bulls' ids.
fn reliabilities(batches: [Batch]) -> List<Int> {
  estimates_of(1, book_of(batches)).bulls
    .sorted_by(row => Int(row.bull))
    .map(row => row.reliability)
}

fn in_herd(herd: Herd, sire: Sire, daughters: BatchSize) -> Batch {
  Batch { sire, herd, daughters }
}

test "daughters with no herdmates by another bull add nothing to their sire's reliability" {
  expect reliabilities([in_herd(:ashdown, 0, 100)]) == [0]
  expect reliabilities([in_herd(:ashdown, 0, 15), in_herd(:brookside, 1, 15)]) == [0, 0]

  together = [in_herd(:ashdown, 0, 15), in_herd(:ashdown, 1, 15)]
  expect reliabilities(together) == [25, 25]
  expect reliabilities([together[0], together[1], in_herd(:brookside, 0, 30)]) == [25, 25]
}

test "two bulls who are compared only with each other are equally reliable" {
  expect reliabilities([in_herd(:ashdown, 0, 60), in_herd(:ashdown, 1, 10)]) == [27, 27]
}

test "100 daughters are worth more in five herds than in one" {
  founders = List.filled_by(24, at => in_herd(Herd.all[(at / 3 + at % 3) % 8], at / 3, 8))
  expect reliabilities(founders) == List.filled(8, 46)

  in_one = reliabilities(founders + [in_herd(:ashdown, 8, 100)])
  expect [in_one[8], in_one[7], in_one[3]] == [49, 50, 46]

  in_five = reliabilities(founders + Herd.all[..5].map(herd => in_herd(herd, 8, 20)))
  expect [in_five[8], in_five[0], in_five[5]] == [70, 51, 47]
}

test "each bull's reliability is the sire model's own" (batches: List<Batch>) {
  book = book_of(batches)
  exact = sire_model.reliabilities(book.cows)
  for row in estimates_of(1, book).bulls {
    expect sire_model.is_nearest(row.reliability, exact.get(row.bull))
    expect 0 <= row.reliability <= (100 * row.daughters).ceil_div(row.daughters + 15)
  }
}

test "a herd that one bull has to himself changes nobody's reliability" (
  batches: List<Batch>,
  daughters: BatchSize,
) {
  others = batches.filter(batch => batch.herd is not :highfield)
  tested = others.first() else return
  exact = sire_model.reliabilities(book_of(others).cows)
  for row in estimates_of(
    1,
    book_of(others + [in_herd(:highfield, tested.sire, daughters)]),
  ).bulls {
    expect sire_model.is_nearest(row.reliability, exact.get(row.bull))
  }
}

test "neither the milk nor the order of the records changes a reliability" (
  batches: List<Batch>,
  seed: u8,
) {
  var rng = random.new(seed)
  var others = batches.map(batch => Batch { ..batch, milk: rng.below(20_000) })
  rng.shuffle(edit others)
  expect reliabilities(others) == reliabilities(batches)
}

// Two bulls with 45 daughters each in one herd are exactly 37.5% reliable.
test "an exact half goes the same way, whichever bull is ranked or recorded first" {
  (herd, others) = (Herd.dovecote, in_herd(:ashdown, 2, each(1..20)))
  pair = List.filled_by(2, sire => Batch { sire, herd, daughters: 45, milk: 8000 + 1000 * sire })
  shown = reliabilities(pair + [others])
  expect shown[0] == shown[1] and shown[0] is 37 | 38

  swapped = pair.map(batch => Batch { ..batch, sire: 1 - batch.sire })
  expect reliabilities([others] + swapped) == shown
}

// A stud can order 700 daughters in a game.
test "the most lopsided trials still get the model's figure" {
  lone = List.filled(7, in_herd(:ashdown, 0, 100))
  expect reliabilities(lone) == [0]
  expect reliabilities(lone + [in_herd(:ashdown, 1, 1)]) == [6, 6]
  expect reliabilities(lone + List.filled(7, in_herd(:ashdown, 1, 100))) == [49, 49]
}
