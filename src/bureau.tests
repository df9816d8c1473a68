import random
import server/scenarios
import ./sire_model
import ./test_class { is_refused, new_class, purchase_of, trial_of, with_server }

data BullRow is Json {
  rank: Int,
  bull: BullId,
  merit: Int,
  daughters: Int,
  reliability: Int,
  raw_average: Int,
}

data HerdRow is Json { herd: Herd, records: Int, level: Int, raw_average: Int }
data EstimatesPage is Json { year: Int, records: Int, bulls: List<BullRow>, herds: List<HerdRow> }

data SaleRow is Json { bull: BullId, stud: Int?, doses: Int, income: Int }

fn is_nearest_average(shown: Int, values: [Int]) -> Bool {
  not values.is_empty() and 2 * (shown * values.size - values.sum()).abs() <= values.size
}

// Only the merits come from the program's own code, and estimate.tests checks that against an exact
// solution. Every other number is worked out here.
fn expect_estimates_of(cows: [Cow], published: EstimatesPage) {
  expect published.records == cows.size
  expect published.bulls.map(row => (row.bull, row.merit))
    == estimate.rank_bulls(cows).map(ranked => (ranked.bull, ranked.merit))
  expect published.bulls.sum(row => row.daughters) == cows.size
  reliabilities = sire_model.reliabilities(cows)
  for row in published.bulls {
    milks = cows.filter(cow => cow.sire == row.bull).map(cow => Int(cow.milk))
    ahead = published.bulls.count(other => {
      other.merit > row.merit or (other.merit == row.merit and Int(other.bull) < Int(row.bull))
    })

    expect row.rank == ahead + 1
    expect row.daughters == milks.size and is_nearest_average(row.raw_average, milks)
    expect sire_model.is_nearest(row.reliability, reliabilities.get(row.bull))
  }

  merits = Map.of(published.bulls, row => (row.bull, row.merit))
  expect published.herds.map(row => row.herd) == Herd.all
  for row in published.herds {
    members = cows.filter(cow => cow.herd == row.herd)
    expect row.records == members.size
    expect is_nearest_average(row.raw_average, members.map(cow => Int(cow.milk)))
    expect is_nearest_average(row.level, members.map(cow => {
      cow.milk - (merits.get(cow.sire) else panic("her sire is ranked"))
    }))
  }
}

// The doses that a game of two studs should sell, in order of rank.
fn doses_by(published: EstimatesPage) -> List<(BullId, Int)> {
  liked = published.bulls.filter(row => row.merit > 0)
  total = liked.sum(row => row.merit * row.merit)
  liked.map(row => (row.bull, 3000 * row.merit * row.merit / total)).filter(sale => sale.1 > 0)
}

// Few sires, so that families overlap.
type Sire = Int where 0 <= it <= 11
type BatchSize = Int where 1 <= it <= 100

// This many records of one bull's daughters in one herd.
data Batch { sire: Sire, herd: Herd, daughters: BatchSize, milk: Milk = 9000 }

fn in_herd(herd: Herd, sire: Sire, daughters: BatchSize) -> Batch {
  Batch { sire, herd, daughters }
}

fn book_of(batches: [Batch]) -> Herdbook {
  var book = Herdbook()
  for Batch { sire, herd, daughters, milk } in batches {
    while not book.has_bull(BullId(sire)) { _ = book.add_bull(Bull { parents: none, born: 0 }) }
    for _ in 0..daughters {
      _ = book.add_cow(Cow { sire: BullId(sire), herd, milk, recorded: 1 })
    }
  }

  book
}

// The reliabilities that the estimates page shows, in order of the bulls' ids.
fn reliabilities(batches: [Batch]) -> List<Int> {
  estimates_of(1, book_of(batches)).bulls
    .sorted_by(row => Int(row.bull))
    .map(row => row.reliability)
}

test "records can be searched by sire and herd" with scenarios {
  with_server(() => {
    class = new_class("ann")
    class.advance_to(1)
    all = class.records()
    expect all.size == 8 * 24 + 10  // the founders' daughters, and the catalog's dams
    expect class.records("sire=1&herd=brookside")
      == all.filter(cow => cow.sire == 1 and cow.herd is :brookside)
    expect class.read("/records?from=99999").int_at("records.size") == 0
    expect class.read("/records?herd=nowhere").status() == 400
  })
}

test "a page of records has a limit from 1 to 1,000, which is 200 unless it's given"
    with scenarios {
  with_server(() => {
    class = new_class("ann")
    class.advance_to(1)
    expect class.read("/records?limit=1").int_at("records.size") == 1
    expect class.read("/records?limit=1000").int_at("records.size") == 202
    for limit in [0, 1001] { expect class.read("/records?limit={limit}").status() == 400 }

    page = class.read("/records")
    expect page.int_at("records.size") == 200 and page.int_at("next") == 200
  })
}

test "a bull isn't ranked until his daughters' records have arrived" with scenarios {
  with_server(() => {
    class = new_class("ann")
    class.advance_to(1)
    bull = class.buy_first_lot()
    expect is_refused(class.send(class.second, trial_of(bull, :elmhurst, 20)), "not_your_bull")
    expect class.send(class.first, trial_of(bull, :elmhurst, 0)).status() == 400
    expect class.send(class.first, trial_of(bull, :elmhurst, 20)).int_at("fee") == 1400
    expect class.read("/trials").int_at("trials.0.due_year") == 4

    class.advance_to(3)
    expect class.records("sire={bull}").is_empty()
    expect class.read("/estimates").int_at("bulls.size") == 8
    class.advance_to(4)
    expect class.read("/estimates").contains("\"bull\":{bull},")
    expect class.records("sire={bull}&herd=elmhurst").size == 20
  })
}

test "a year's sales are published once it ends, with the top bull first" with scenarios {
  with_server(() => {
    class = new_class("ann")
    class.advance_to(2)
    top = class.read("/estimates").int_at("bulls.0.bull")
    expect class.read("/sales?year=2").int_at("sales.size") == 0

    class.advance_to(3)
    sales = class.read("/sales?year=2")
    expect sales.int_at("sales.0.bull") == top and sales.json_at("sales.0.stud") == "null"
    expect sales.int_at("sales.0.income") == 20 * sales.int_at("sales.0.doses")
    expect class.read("/sales").int_at("sales.size")
      == class.read("/sales?year=1").int_at("sales.size") + sales.int_at("sales.size")
  })
}

test "every year's estimates are those of its published records, and farmers buy by them"
    with scenarios {
  with_server(() => {
    class = new_class("ann")
    expect class.read("/estimates").json_at("bulls") == "[]"
    class.advance_to(1)

    var earlier = List<Cow>(), ordered = List<Cow>(), earned = 0
    for year in 1..=10 {
      if year <= 7 {
        for stud, trainee in [class.first, class.second] {
          bull = class.read("/catalog").int_at("lots.{stud}.bull")
          (herd, daughters) = (Herd.all[(year + 4 * stud) % 8], 3 + year + stud)
          class.make(trainee, purchase_of(bull))
          class.make(trainee, trial_of(bull, herd, daughters))
          ordered.grow_by(daughters, Cow { sire: BullId(bull), herd, milk: 0, recorded: year + 3 })
        }
      }

      // The studs' bulls have just the daughters that are due, and no record has changed.
      cows = class.records()
      expect cows[..earlier.size] == earlier
      expect cows[earlier.size..].all(cow => cow.recorded == year)
      expect cows.filter(cow => Int(cow.sire) >= 8).map(cow => Cow { ..cow, milk: 0 })
        == ordered.filter(cow => cow.recorded <= year)

      published = json.decode<EstimatesPage>(class.read("/estimates").body)
      expect published.year == year
      expect_estimates_of(cows, published)

      cash = [class.cash(0), class.cash(1)]
      expect class.advance_from(year).status() == 200
      sales = json.decode<List<SaleRow>>(class.read("/sales?year={year}").json_at("sales"))
      expect sales.map(sale => (sale.bull, sale.doses)) == doses_by(published)
      for stud in 0..2 {
        income = 20 * sales.filter(sale => sale.stud == stud).sum(sale => sale.doses)
        expect class.cash(stud) == cash[stud] + income
        earned += income
      }

      earlier = cows
    }

    expect earned > 0
    expect_estimates_of(earlier, json.decode<EstimatesPage>(class.read("/estimates").body))
  })
}

test "daughters with no herdmates by another bull add nothing to their sire's reliability" {
  expect reliabilities([in_herd(:ashdown, 0, 100)]) == [0]
  expect reliabilities([in_herd(:ashdown, 0, 15), in_herd(:brookside, 1, 15)]) == [0, 0]

  together = [in_herd(:ashdown, 0, 15), in_herd(:ashdown, 1, 15)]
  expect reliabilities(together) == [25, 25]
  expect reliabilities([together[0], together[1], in_herd(:brookside, 0, 30)]) == [25, 25]
}

test "two bulls who are compared only with each other are equally reliable" {
  expect reliabilities([in_herd(:ashdown, 0, 60), in_herd(:ashdown, 1, 10)]) == [27, 27]
}

test "100 daughters are worth more in five herds than in one" {
  founders = List.filled_by(24, at => in_herd(Herd.all[(at / 3 + at % 3) % 8], at / 3, 8))
  expect reliabilities(founders) == List.filled(8, 46)

  in_one = reliabilities(founders + [in_herd(:ashdown, 8, 100)])
  expect [in_one[8], in_one[7], in_one[3]] == [49, 50, 46]

  in_five = reliabilities(founders + Herd.all[..5].map(herd => in_herd(herd, 8, 20)))
  expect [in_five[8], in_five[0], in_five[5]] == [70, 51, 47]
}

test "each bull's reliability is the sire model's own" (batches: List<Batch>) {
  book = book_of(batches)
  exact = sire_model.reliabilities(book.cows)
  for row in estimates_of(1, book).bulls {
    expect sire_model.is_nearest(row.reliability, exact.get(row.bull))
    expect 0 <= row.reliability <= (100 * row.daughters).ceil_div(row.daughters + 15)
  }
}

test "a herd that one bull has to himself changes nobody's reliability" (
  batches: List<Batch>,
  daughters: BatchSize,
) {
  others = batches.filter(batch => batch.herd is not :highfield)
  tested = others.first() else return
  exact = sire_model.reliabilities(book_of(others).cows)
  for row in estimates_of(
    1,
    book_of(others + [in_herd(:highfield, tested.sire, daughters)]),
  ).bulls {
    expect sire_model.is_nearest(row.reliability, exact.get(row.bull))
  }
}

test "neither the milk nor the order of the records changes a reliability" (
  batches: List<Batch>,
  seed: u8,
) {
  var rng = random.new(seed)
  var others = batches.map(batch => Batch { ..batch, milk: rng.below(20_000) })
  rng.shuffle(edit others)
  expect reliabilities(others) == reliabilities(batches)
}

// Two bulls with 45 daughters each in one herd are exactly 37.5% reliable.
test "an exact half goes the same way, whichever bull is ranked or recorded first" {
  (herd, others) = (Herd.dovecote, in_herd(:ashdown, 2, each(1..20)))
  pair = List.filled_by(2, sire => Batch { sire, herd, daughters: 45, milk: 8000 + 1000 * sire })
  shown = reliabilities(pair + [others])
  expect shown[0] == shown[1] and shown[0] is 37 | 38

  swapped = pair.map(batch => Batch { ..batch, sire: 1 - batch.sire })
  expect reliabilities([others] + swapped) == shown
}

// A stud can order 700 daughters in a game.
test "the most lopsided trials still get the model's figure" {
  lone = List.filled(7, in_herd(:ashdown, 0, 100))
  expect reliabilities(lone) == [0]
  expect reliabilities(lone + [in_herd(:ashdown, 1, 1)]) == [6, 6]
  expect reliabilities(lone + List.filled(7, in_herd(:ashdown, 1, 100))) == [49, 49]
}
