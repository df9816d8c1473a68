// How a trainee and an instructor may each change a saved game. `State.rules` applies these to
// every change. They call none of the game's own code, so that a mistake there isn't here too.
import ./game { Game, Phase, StudId }
import ./sheets { Sheet }
import ./herdbook { BullId }

// A trainee spends their own stud's cash, on lots, trials and matings for that stud in this year.
// While bidding is open they buy nothing, and may replace that stud's sheet.
pub fn is_move_by(stud: StudId, before: Game, after: Game) -> Bool {
  // A new field won't compile until it's listed here.
  Game {
    title,
    kinship_limit,
    phase,
    year,
    studs,
    lots,
    owners,
    trials,
    matings,
    sales,
    sale,
    sealed,
    auctions,
  } = after

  keeps_the_rest = title == before.title
    and kinship_limit == before.kinship_limit
    and phase == before.phase
    and year == before.year
    and lots == before.lots
    and sales == before.sales
    and sale == before.sale
    and auctions == before.auctions

  spends_own_cash = studs.size == before.studs.size and every id, was in before.studs {
    studs[id].name == was.name
      and if id == stud { studs[id].cash <= was.cash } else { studs[id].cash == was.cash }
  }

  buys_for_itself = keeps_owners(before, after) and every bull, owner in owners {
    before.owners.has(bull)
      or (owner == stud and lots.any(lot => lot.bull == bull and lot.year == year))
  }

  bids_for_itself = match (before.sealed, sealed) {
    (some(was), some(now)) =>
      differ_only_at(stud, was.open(), now.open()) and owners == before.owners
    (none, none) => true
    else => false
  }

  tests_its_own = trials.starts_with(before.trials) and trials[before.trials.size..].all(trial => {
    trial.stud == stud and trial.year == year and owners.get(trial.bull) == stud
  })

  mates_its_own = matings.starts_with(before.matings)
    and matings[before.matings.size..].all(mating => {
      mating.stud == stud
        and mating.year == year
        and owners.get(mating.sire) == stud
        and mating.calf is none
    })

  phase is :playing
    and keeps_the_rest
    and spends_own_cash
    and buys_for_itself
    and bids_for_itself
    and tests_its_own
    and mates_its_own
}

fn differ_only_at(stud: StudId, before: [Sheet?], after: [Sheet?]) -> Bool {
  after.size == before.size and every id, sheet in before { id == stud or after[id] == sheet }
}

// An instructor moves the game on by a step at most. An auction takes a stud's winning bids and
// gives it those bulls, and nothing else is ever taken. Only the end of a year pays a stud or gives
// it a calf.
pub fn is_instructors_step(before: Game, after: Game) -> Bool {
  settled: [Sheet?] = after.auctions.get(before.auctions.size)?.sheets else []
  keeps_cash = after.studs.size >= before.studs.size
    and every id, was in before.studs { after.studs[id].cash >= was.cash - owed(settled, id) }

  ends_a_year = before.phase is :playing and (after.year != before.year or after.phase is :finished)
  pays_nothing = after.studs.size >= before.studs.size and every id, was in before.studs {
    after.studs[id].name == was.name and after.studs[id].cash == was.cash - owed(settled, id)
  }

  gives_only_winnings = pays_nothing
    and after.matings == before.matings
    and after.sales == before.sales
    and every bull, owner in after.owners {
      before.owners.has(bull) or has_won(settled, owner, bull)
    }

  is_in_order(before.phase, after.phase, after.year - before.year)
    and (ends_a_year or gives_only_winnings)
    and after.kinship_limit == before.kinship_limit
    and after.sale == before.sale
    and after.trials == before.trials
    and after.matings.size == before.matings.size
    and keeps_cash
    and keeps_owners(before, after)
    and (after == before or keeps_sheets(before, after))
}

// The total is an i128 so that proofs know that it can't overflow, however long the sheet.
fn owed(settled: [Sheet?], stud: StudId) -> i128 {
  some(some(sheet)) = settled.get(stud) else return 0
  sheet.bids.sum(bid => if bid.outcome == :won { i128(bid.amount) } else { 0 })
}

fn has_won(settled: [Sheet?], stud: StudId, bull: BullId) -> Bool {
  some(some(sheet)) = settled.get(stud) else return false
  sheet.bids.any(bid => bid.bull == bull and bid.outcome == :won)
}

// Any sealed sheets are published as they were sent, and bidding opens only as a year starts.
fn keeps_sheets(before: Game, after: Game) -> Bool {
  if not after.auctions.starts_with(before.auctions) { return false }

  publishes_sealed = match (before.sealed, after.auctions[before.auctions.size..]) {
    (some(box), [auction]) =>
      auction.year == before.year and are_as_sent(auction.sheets, box.open())
    (none, []) => true
    else => false
  }

  publishes_sealed and match after.sealed {
    some(box) => after.year != before.year and box.open().all(slot => slot is none)
    none => true
  }
}

// Only their outcomes differ.
pub fn are_as_sent(published: [Sheet?], sent: [Sheet?]) -> Bool {
  published.size == sent.size and every stud, slot in sent {
    match (slot, published[stud]) {
      (some(was), some(now)) => now.budget == was.budget
        and now.bids.size == was.bids.size
        and every at, bid in was.bids {
          now.bids[at].bull == bid.bull and now.bids[at].amount == bid.amount
        }
      (none, none) => true
      else => false
    }
  }
}

table is_in_order(from: Phase, to: Phase, years_passed: Int) -> Bool {
  :enrolling | :enrolling             | 0      => true
  :enrolling | :playing               | 1      => true
  :playing   | :playing               | 0 or 1 => true
  :playing   | :finished              | 0      => true
  :finished  | :finished or :revealed | 0      => true
  :revealed  | :revealed              | 0      => true
  _          | _                      | _      => false
}

fn keeps_owners(before: Game, after: Game) -> Bool {
  every bull, owner in before.owners { after.owners.get(bull) == owner }
}
