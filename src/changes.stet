// How a trainee and an instructor may each change a saved game. `State.rules` applies these to
// every change. They call none of the game's own code, so that a mistake there isn't here too.
import ./game { Game, Phase, StudId }
import ./sheets { Sheet }

// A trainee spends their own stud's cash, on lots, trials and matings for that stud in this year.
// While bidding is open they buy nothing, and may replace that stud's sheet.
pub fn is_move_by(stud: StudId, before: Game, after: Game) -> Bool {
  // A new field won't compile until it's listed here.
  Game {
    title,
    kinship_limit,
    phase,
    year,
    studs,
    lots,
    owners,
    trials,
    matings,
    sales,
    sale,
    sealed,
  } = after

  keeps_the_rest = title == before.title
    and kinship_limit == before.kinship_limit
    and phase == before.phase
    and year == before.year
    and lots == before.lots
    and sales == before.sales
    and sale == before.sale

  spends_own_cash = studs.size == before.studs.size and every id, was in before.studs {
    studs[id].name == was.name
      and if id == stud { studs[id].cash <= was.cash } else { studs[id].cash == was.cash }
  }

  buys_for_itself = keeps_owners(before, after) and every bull, owner in owners {
    before.owners.has(bull)
      or (owner == stud and lots.any(lot => lot.bull == bull and lot.year == year))
  }

  bids_for_itself = match (before.sealed, sealed) {
    (some(was), some(now)) =>
      differ_only_at(stud, was.open(), now.open()) and owners == before.owners
    (none, none) => true
    else => false
  }

  tests_its_own = trials.starts_with(before.trials) and trials[before.trials.size..].all(trial => {
    trial.stud == stud and trial.year == year and owners.get(trial.bull) == stud
  })

  mates_its_own = matings.starts_with(before.matings)
    and matings[before.matings.size..].all(mating => {
      mating.stud == stud
        and mating.year == year
        and owners.get(mating.sire) == stud
        and mating.calf is none
    })

  phase is :playing
    and keeps_the_rest
    and spends_own_cash
    and buys_for_itself
    and bids_for_itself
    and tests_its_own
    and mates_its_own
}

fn differ_only_at(stud: StudId, before: [Sheet?], after: [Sheet?]) -> Bool {
  after.size == before.size and every id, sheet in before { id == stud or after[id] == sheet }
}

// An instructor moves the game on by a step at most, and takes nothing from a stud. Only the end of
// a year pays a stud or gives it a calf.
pub fn is_instructors_step(before: Game, after: Game) -> Bool {
  keeps_cash = after.studs.size >= before.studs.size
    and every id, was in before.studs { after.studs[id].cash >= was.cash }

  ends_a_year = before.phase is :playing and (after.year != before.year or after.phase is :finished)
  gives_nothing = after.studs.starts_with(before.studs)
    and after.owners == before.owners
    and after.matings == before.matings
    and after.sales == before.sales

  is_in_order(before.phase, after.phase, after.year - before.year)
    and (ends_a_year or gives_nothing)
    and after.kinship_limit == before.kinship_limit
    and after.trials == before.trials
    and after.matings.size == before.matings.size
    and keeps_cash
    and keeps_owners(before, after)
}

table is_in_order(from: Phase, to: Phase, years_passed: Int) -> Bool {
  :enrolling | :enrolling             | 0      => true
  :enrolling | :playing               | 1      => true
  :playing   | :playing               | 0 or 1 => true
  :playing   | :finished              | 0      => true
  :finished  | :finished or :revealed | 0      => true
  :revealed  | :revealed              | 0      => true
  _          | _                      | _      => false
}

fn keeps_owners(before: Game, after: Game) -> Bool {
  every bull, owner in before.owners { after.owners.get(bull) == owner }
}
