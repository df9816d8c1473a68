// The terms of the claims in years.stet. They give all that the end of a year does to a game, by
// its herdbook and never by the true values. `Game.advance` is proved to do just this, once it has
// settled any auction. Nothing here is built.
part of game

pub spec fn follows_from(was: Game, now: Game, before: Herdbook, after: Herdbook) -> Bool {
  opaque
  now.title == was.title
    and now.kinship_limit == was.kinship_limit
    and now.trials == was.trials
    and now.sale == was.sale
    and now.auctions == was.auctions
    and has_moved_on(was, now, after)
    and if was.phase is :playing {
      has_sold_by_estimates(was, now.sales, now.studs, before.cows)
        and have_calved(was.matings, now.matings, now.owners, after)
        and are_numbered(was, now, before.bulls.size)
    } else {
      now.studs == was.studs
        and now.sales == was.sales
        and now.matings == was.matings
        and now.owners == was.owners
    }
}

// That leaves nothing open, so a game can't tell more about the true values than its herdbook does.
pub proof fn only_one_game_follows(
  was: Game,
  a: Game,
  b: Game,
  before: Herdbook,
  after_a: Herdbook,
  after_b: Herdbook,
) {
  require follows_from(was, a, before, after_a), follows_from(was, b, before, after_b)

  claim a.title == b.title
    and a.kinship_limit == b.kinship_limit
    and a.phase == b.phase
    and a.year == b.year
    and a.studs == b.studs
    and a.sale == b.sale
    and a.sealed == b.sealed
    and a.auctions == b.auctions
  claim if after_a == after_b { a == b }

  prove a.sales == b.sales
  prove every bull: BullId { a.owners.get(bull) == b.owners.get(bull) }
}

// The next year opens with a new catalog, and in an auction game an empty box, unless that was the
// last.
spec fn has_moved_on(was: Game, now: Game, book: Herdbook) -> Bool {
  if was.year == last_year {
    now.phase is :finished and now.year == was.year and now.lots == was.lots and now.sealed is none
  } else {
    now.phase is :playing
      and now.year == was.year + 1
      and was.lots.is_prefix_of(now.lots)
      and now.lots.size == was.lots.size + 4 + 3 * was.studs.size
      and are_newest_bulls(now.lots[was.lots.size..], now.year, book)
      and if was.sale is :auction {
        now.sealed == SealedBox(was.studs.size)
      } else {
        now.sealed is none
      }
  }
}

// The lots are the herdbook's last bulls, in its order, and are priced by their dams' records
// alone.
spec fn are_newest_bulls(lots: [Lot], year: Int, book: Herdbook) -> Bool {
  every at, lot in lots {
    Int(lot.bull) == book.bulls.size - lots.size + at
      and lot.year == year
      and book.bulls.get(Int(lot.bull))?.parents is some(parents)
      and book.cows.get(Int(parents.dam)) is some(dam)
      and lot.price == max(dam.milk - 6000, 500)
  }
}

// Farmers buy by the estimates that were published in the year that ends, and the owners are paid.
spec fn has_sold_by_estimates(was: Game, sales: [Sale], studs: [Stud], cows: [Cow]) -> Bool {
  opaque
  ranking = estimate.rank_bulls(cows)
  bought = market.doses_bought(ranking, was.doses_wanted())
  was.sales.is_prefix_of(sales)
    and are_sales_of(sales[was.sales.size..], ranking, bought, was.year)
    and are_paid_for(was.studs, studs, sales[was.sales.size..], was.owners)
}

// There's one sale, in order of rank, for each bull who has any doses beside him in `bought`.
spec fn are_sales_of(sales: [Sale], ranking: [Estimate], bought: [Int], year: Int) -> Bool {
  wanted = range_list(0, ranking.size).filter(at => (bought.get(at) else 0) > 0)
  sales.size == wanted.size and every n, at in wanted {
    sales[n].bull == ranking.get(at)?.bull
      and sales[n].doses == bought.get(at)
      and sales[n].year == year
  }
}

spec fn are_paid_for(
  before: [Stud],
  after: [Stud],
  sales: [Sale],
  owners: Map<BullId, StudId>,
) -> Bool {
  after.size == before.size and every id, stud in before {
    after[id].name == stud.name
      and after[id].cash
        == stud.cash
          + sales.sum(sale => if owners.get(sale.bull) == id { 20 * sale.doses } else { 0 })
  }
}

// Each mating's calf is born once, with that mating's parents, and goes to its stud.
spec fn have_calved(
  before: [Mating],
  after: [Mating],
  owners: Map<BullId, StudId>,
  book: Herdbook,
) -> Bool {
  after.size == before.size and every at, mating in before {
    after[at].calf is some(calf) and after[at] == Mating { ..mating, calf } and match mating.calf {
      some(older) => calf == older
      none => is_calf_of(book, calf, mating) and owners.get(calf) == mating.stud
    }
  }
}

spec fn is_calf_of(book: Herdbook, calf: BullId, mating: Mating) -> Bool {
  book.bulls.get(Int(calf))?.parents == Parents { sire: mating.sire, dam: mating.dam }
}

// The new calves are numbered from `first_id` in the order of their matings, and no other bull
// gains an owner.
spec fn are_numbered(was: Game, now: Game, first_id: Int) -> Bool {
  now.matings.size == was.matings.size
    and (every at, mating in was.matings {
      if mating.calf is none {
        now.matings[at].calf is some(calf) and Int(calf) == first_id + unborn(was.matings[..at])
      }
    })
    and every bull: BullId {
      now.owners.get(bull) == was.owners.get(bull)
        or any at, mating in was.matings { mating.calf is none and now.matings[at].calf == bull }
    }
}

spec fn unborn(matings: [Mating]) -> Int { matings.count(mating => mating.calf is none) }

spec fn recorded(cows: [Cow], bull: BullId, herd: Herd) -> Int {
  cows.count(cow => cow.sire == bull and cow.herd == herd)
}

spec fn ordered_in(trials: [Trial], year: Int, bull: BullId, herd: Herd) -> Int {
  trials.sum(trial => if trial.year == year and trial.bull == bull and trial.herd == herd {
    Int(trial.daughters)
  } else {
    0
  })
}

spec fn adds_only_to_founders(before: [Cow], after: [Cow]) -> Bool {
  every bull: BullId, herd: Herd {
    if Int(bull) >= founders { recorded(after, bull, herd) == recorded(before, bull, herd) }
  }
}
