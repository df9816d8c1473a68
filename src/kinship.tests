import ./herdbook { Bull, Cow, Parents }

fn founder(edit book: Herdbook) -> BullId { book.add_bull(Bull { parents: none, born: 0 }) }

fn daughter(edit book: Herdbook, sire: BullId) -> CowId {
  book.add_cow(Cow { sire, herd: :ashdown, milk: 9000, recorded: 1 })
}

fn son(edit book: Herdbook, sire: BullId, dam: CowId) -> BullId {
  book.add_bull(Bull { parents: Parents { sire, dam }, born: 1 })
}

test "the textbook's relatives" {
  var book = Herdbook()
  (abe, bert) = (founder(edit book), founder(edit book))
  (abes_daughter, berts_daughter) = (daughter(edit book, abe), daughter(edit book, bert))
  (carl, dan) = (son(edit book, abe, berts_daughter), son(edit book, abe, berts_daughter))
  carls_daughter = daughter(edit book, carl)

  expect of_mates(book, bert, abes_daughter) == 0
  expect of_mates(book, abe, abes_daughter) == 0.25      // father and daughter
  expect of_mates(book, carl, berts_daughter) == 0.25    // son and mother
  expect of_mates(book, carl, abes_daughter) == 0.125    // half brother and sister
  expect of_mates(book, abe, carls_daughter) == 0.125    // grandfather
  expect of_mates(book, dan, carls_daughter) == 0.125    // full uncle
  expect of_mates(book, bert, carls_daughter) == 0.0625  // great-grandfather
}

test "an inbred bull is closer to his daughter" {
  var book = Herdbook()
  abe = founder(edit book)
  dam = daughter(edit book, abe)
  inbred = son(edit book, abe, dam)
  his_daughter = daughter(edit book, inbred)
  expect of_mates(book, inbred, his_daughter) == 0.3125
}

test "a distant kinship is rounded up, and never to nothing" {
  var book = Herdbook()
  ancestor = founder(edit book)
  relative = daughter(edit book, ancestor)
  var descendant = ancestor
  for _ in 0..each(20, 60) {
    outsider = founder(edit book)
    dam = daughter(edit book, outsider)
    descendant = son(edit book, descendant, dam)
  }

  expect of_mates(book, descendant, relative) == 0.000001
}

type Entry = founder | daughter(u8) | son(u8, u8)
type FewEntries = List<Entry> where it.size <= 14

// The tabular method, which fills in a table of all pairs in the order that animals were entered.
type KinshipTable { rows: List<List<F64>> = [] }

fn KinshipTable.add(edit self, sire: Int?, dam: Int?) -> Int {
  var row = List<F64>()
  for edit other in @rows {
    shared = [sire, dam].sum(parent => if parent is some(at) { other[at] / 2.0 } else { 0.0 })
    other.push(shared)
    row.push(shared)
  }

  row.push(if sire is some(s) and dam is some(d) { (1.0 + @rows[s][d]) / 2.0 } else { 0.5 })
  @rows.push(row)
  @rows.size - 1
}

test "any pedigree agrees with the tabular method" (entries: FewEntries) {
  var book = Herdbook(), model = KinshipTable {}, bull_rows = List<Int>(), cow_rows = List<Int>()
  start: List<Entry> = [:founder, :daughter(0)]
  for entry in start + entries {
    match entry {
      :founder => {
        _ = founder(edit book)
        bull_rows.push(model.add(none, none))
      }
      :daughter(pick) => {
        sire = Int(pick) % bull_rows.size
        _ = daughter(edit book, BullId(sire))
        cow_rows.push(model.add(bull_rows[sire], none))
      }
      :son(sire_pick, dam_pick) => {
        (sire, dam) = (Int(sire_pick) % bull_rows.size, Int(dam_pick) % cow_rows.size)
        _ = son(edit book, BullId(sire), CowId(dam))
        bull_rows.push(model.add(bull_rows[sire], cow_rows[dam]))
      }
    }
  }

  for sire, bull_row in bull_rows {
    for dam, cow_row in cow_rows {
      millionths = (model.rows[bull_row][cow_row] * 1e6).ceil()
      expect F64(of_mates(book, BullId(sire), CowId(dam)).units) == millionths
    }
  }
}
