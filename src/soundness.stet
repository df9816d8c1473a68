// What's true of a game and its herdbook together, from its first day to its last. state.stet
// proves it of every saved game. Nothing here is built.
part of game

pub spec fn Game.is_sound(self, book: Herdbook) -> Bool {
  opaque
  @is_founded(book) and @is_bred_within_limit(book) and @has_due_daughters(book)
}

// The herdbook is empty until the start, and then begins with the founders.
spec fn Game.is_founded(self, book: Herdbook) -> Bool {
  if @phase is :enrolling {
    book.bulls.is_empty() and book.cows.is_empty() and @trials.is_empty() and @matings.is_empty()
  } else {
    has_founders(book)
  }
}

spec fn has_founders(book: Herdbook) -> Bool {
  book.bulls.size >= founders and every id in 0..founders { book.bulls[id].parents is none }
}

// No bull was bred, or is about to be, from parents who are closer than the limit.
spec fn Game.is_bred_within_limit(self, book: Herdbook) -> Bool {
  (every bull in book.bulls {
    if bull.parents is some(parents) { may_breed(book, parents.sire, parents.dam, @kinship_limit) }
  }) and every mating in @matings { may_breed(book, mating.sire, mating.dam, @kinship_limit) }
}

spec fn may_breed(book: Herdbook, sire: BullId, dam: CowId, limit: Coefficient) -> Bool {
  opaque
  book.has_bull(sire) and book.has_cow(dam) and kinship.is_within(book, sire, dam, limit)
}

// No record is from a later year, and any bull but a founder has just the daughters that were
// ordered at least three years ago: each once, and in her own herd.
spec fn Game.has_due_daughters(self, book: Herdbook) -> Bool {
  (every cow in book.cows { cow.recorded <= @year }) and every bull: BullId, herd: Herd {
    if Int(bull) >= founders {
      recorded(book.cows, bull, herd) == ordered_by(@trials, @year - 3, bull, herd)
    }
  }
}

spec fn ordered_by(trials: [Trial], year: Int, bull: BullId, herd: Herd) -> Int {
  trials.sum(trial => if trial.year <= year and trial.bull == bull and trial.herd == herd {
    Int(trial.daughters)
  } else {
    0
  })
}

// Two founders' families don't meet.
spec fn is_outcross(book: Herdbook, parents: Parents) -> Bool {
  book.cows.get(Int(parents.dam)) is some(dam)
    and Int(parents.sire) < founders
    and Int(dam.sire) < founders
    and dam.sire != parents.sire
}

// Each bull who has been added is a founder, a catalog's outcross or the calf of a mating.
spec fn are_accounted_for(before: Herdbook, after: Herdbook, matings: [Mating]) -> Bool {
  every id in before.bulls.size..after.bulls.size {
    if after.bulls[id].parents is some(parents) {
      is_outcross(after, parents)
        or any mating in matings { mating.sire == parents.sire and mating.dam == parents.dam }
    }
  }
}

spec fn are_dated(before: [Cow], after: [Cow], year: Int) -> Bool {
  every at in before.size..after.size { after[at].recorded == year }
}

proof fn later_entries_change_no_kinship(
  before: Herdbook,
  after: Herdbook,
  sire: BullId,
  dam: CowId,
  limit: Coefficient,
) {
  require after.extends(before), may_breed(before, sire, dam, limit)
  claim may_breed(after, sire, dam, limit)

  prove every links: Size {
    textbook.kin(after, :bull(sire), :cow(dam), links)
      == textbook.kin(before, :bull(sire), :cow(dam), links)
  } by {
    textbook.ignores_later_entries(before, after, :bull(sire), :cow(dam), links)
  }
}

proof fn breeding_stays_within_limit(was: Game, now: Game, before: Herdbook, after: Herdbook) {
  require was.is_bred_within_limit(before), after.extends(before), has_founders(after)
  require are_accounted_for(before, after, was.matings), now.kinship_limit == was.kinship_limit
  require now.matings.size == was.matings.size
  require every at, mating in was.matings {
    now.matings[at].sire == mating.sire and now.matings[at].dam == mating.dam
  }

  claim now.is_bred_within_limit(after)

  limit = was.kinship_limit
  prove every sire: BullId, dam: CowId {
    if may_breed(before, sire, dam, limit) { may_breed(after, sire, dam, limit) }
  } by {
    if may_breed(before, sire, dam, limit) {
      later_entries_change_no_kinship(before, after, sire, dam, limit)
    }
  }

  // A catalog's bulls come of unrelated parents, so they're within any limit.
  prove every parents: Parents {
    if is_outcross(after, parents) { may_breed(after, parents.sire, parents.dam, limit) }
  }
}
