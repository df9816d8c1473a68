// What has to be true before the debrief names anybody. Nothing here is built.
part of misled

// Nobody is blamed for passing over an animal that they couldn't have had, had bid more for, or
// that was no better. Nor for one that was behind their choice in its estimate, or anywhere in its
// published pedigree. And feeding is blamed only if it was over 100 kg above this game's average,
// and never for a sire who was tested equally in every herd.
spec fn is_fair(game: Game, world: World, case: Case) -> Bool {
  was_on_offer(game, world.herdbook, case)
    and not ignores_a_larger_bid(game, case)
    and case.chosen.true_merit < case.passed_over.true_merit
    and case.chosen.estimate < case.passed_over.estimate
    and was_as_well_bred(world.herdbook, case)
    and 8 * case.chosen.feeding > Herd.all.sum(herd => world.true_feeding(herd)) + 800
    and not blames_an_even_test(world.herdbook, case)
}

// The stud made this choice in that year, and could have had the other animal instead.
spec fn was_on_offer(game: Game, book: Herdbook, case: Case) -> Bool {
  (chosen, other) = (case.chosen.id, case.passed_over.id)
  match case.choice {
    :purchase => (any lot in game.lots {
      Int(lot.bull) == chosen and lot.year == case.year and game.owners.get(lot.bull) == case.stud
    }) and was_unsold(game, case.year, other)
    :sire => any mating in game.matings {
      mating.stud == case.stud
        and mating.year == case.year
        and Int(mating.sire) == chosen
        and could_have_sired(game, book, mating, other)
    }
    :dam => any mating in game.matings {
      mating.stud == case.stud
        and mating.year == case.year
        and Int(mating.dam) == chosen
        and could_have_borne(game, book, mating, other)
    }
  }
}

spec fn was_unsold(game: Game, year: Int, bull: Int) -> Bool {
  any lot in game.lots {
    Int(lot.bull) == bull and lot.year == year and not game.owners.has(lot.bull)
  }
}

spec fn could_have_sired(game: Game, book: Herdbook, mating: Mating, bull: Int) -> Bool {
  any cow in book.cows {
    Int(cow.sire) == bull
      and cow.recorded <= mating.year
      and game.owners.get(cow.sire) == mating.stud
      and kinship.is_within(book, cow.sire, mating.dam, game.kinship_limit)
  }
}

spec fn had_a_daughter(book: Herdbook, year: Int, bull: Int) -> Bool {
  any cow in book.cows { Int(cow.sire) == bull and cow.recorded <= year }
}

spec fn could_have_borne(game: Game, book: Herdbook, mating: Mating, cow: Int) -> Bool {
  was_free(game, book, mating.year, cow)
    and kinship.is_within(book, mating.sire, CowId(cow), game.kinship_limit)
}

spec fn was_free(game: Game, book: Herdbook, year: Int, cow: Int) -> Bool {
  book.cows.get(cow) is some(record)
    and record.recorded <= year
    and every mating in game.matings { mating.year != year or Int(mating.dam) != cow }
}

// The stud won the chosen bull, with a sheet that offered more for the other.
spec fn ignores_a_larger_bid(game: Game, case: Case) -> Bool {
  case.choice is :purchase
    and game.auctions.first_where(auction => auction.year == case.year) is some(auction)
    and auction.sheets.get(case.stud) is some(some(sheet))
    and (any bid in sheet.bids { Int(bid.bull) == case.chosen.id and bid.outcome == :won })
    and any larger in sheet.bids {
      Int(larger.bull) == case.passed_over.id and every bid in sheet.bids {
        Int(bid.bull) != case.chosen.id or bid.amount < larger.amount
      }
    }
}

spec fn was_as_well_bred(book: Herdbook, case: Case) -> Bool {
  match case.choice {
    :purchase => book.bulls.get(case.chosen.id)?.parents is some(chosen)
      and book.bulls.get(case.passed_over.id)?.parents is some(other)
      and was_rated_as_high(book, case.year, other.sire, chosen.sire)
      and was_rated_as_high(book, case.year, book.cow(other.dam).sire, book.cow(chosen.dam).sire)
    :sire => true
    :dam => book.cows.get(case.chosen.id) is some(chosen)
      and book.cows.get(case.passed_over.id) is some(other)
      and was_rated_as_high(book, case.year, other.sire, chosen.sire)
  }
}

spec fn was_rated_as_high(book: Herdbook, year: Year, bull: BullId, rival: BullId) -> Bool {
  merit_in(year, book, bull) is some(merit)
    and merit_in(year, book, rival) is some(rivals)
    and merit >= rivals
}

// As the estimates gave it in that year, or none if he wasn't ranked.
spec fn merit_in(year: Year, book: Herdbook, bull: BullId) -> Int? {
  opaque
  ranking = estimate.rank_bulls(book.cows.filter(cow => cow.recorded <= year))
  ranking.last_where(ranked => ranked.bull == bull)?.merit
}

spec fn has_his_pedigree(book: Herdbook, year: Year, lot: Candidate) -> Bool {
  book.bulls.get(lot.shown.id)?.parents is some(parents)
    and merit_in(year, book, parents.sire) == lot.sire_merit
    and merit_in(year, book, book.cow(parents.dam).sire) == lot.dams_sire_merit
}

spec fn has_her_sires_merit(book: Herdbook, year: Year, cow: Candidate) -> Bool {
  book.cows.get(cow.shown.id) is some(record)
    and merit_in(year, book, record.sire) == cow.sire_merit
}

spec fn blames_an_even_test(book: Herdbook, case: Case) -> Bool {
  case.choice is :sire and was_tested_evenly(book, case.year, case.chosen.id)
}

spec fn was_tested_evenly(book: Herdbook, year: Year, bull: Int) -> Bool {
  arrived = book.cows.filter(cow => cow.recorded <= year)
  are_spread_evenly(arrived.filter(cow => Int(cow.sire) == bull))
}

// A sire who was tested evenly is shown with no more than the herds' average feeding, once rounded.
spec fn is_average_if_even(world: World, year: Year, sire: Showing) -> Bool {
  if was_tested_evenly(world.herdbook, year, sire.id) {
    8 * sire.feeding <= Herd.all.sum(herd => world.true_feeding(herd)) + 4
  }
}

spec fn are_spread_evenly(cows: [Cow]) -> Bool {
  every herd: Herd { 8 * cows.count(cow => cow.herd == herd) == cows.size }
}

// `mean` is their average feeding, which may have been rounded up by half a kg.
proof fn an_even_test_has_average_feeding(world: World, cows: [Cow], mean: Int) {
  require every cow in cows { world.true_feeding(cow.herd) returns _ }
  require not cows.is_empty()
  require 2 * (mean * cows.size - cows.map(cow => world.true_feeding(cow.herd)).sum()) <= cows.size
  claim if are_spread_evenly(cows) {
    (every herd: Herd { world.true_feeding(herd) returns _ })
      and 8 * mean <= Herd.all.sum(herd => world.true_feeding(herd)) + 4
  }

  if not are_spread_evenly(cows) { return }

  // Every herd has one of them, so every herd's feeding is known.
  prove every herd: Herd {
    any cow in cows { cow.herd == herd }
  }

  feeding_adds_up_by_herd(world, cows)
  prove 8 * cows.map(cow => world.true_feeding(cow.herd)).sum()
    == cows.size * Herd.all.sum(herd => world.true_feeding(herd))
}

proof fn feeding_adds_up_by_herd(world: World, cows: [Cow]) {
  require every herd: Herd { world.true_feeding(herd) returns _ }
  claim cows.map(cow => world.true_feeding(cow.herd)).sum()
    == Herd.all.sum(herd => cows.count(cow => cow.herd == herd) * world.true_feeding(herd))
}

// The estimates favored it, and the chosen one led it in milk by less than in feeding.
spec fn is_contender(other: Candidate, chosen: Candidate) -> Bool {
  other.shown.estimate > chosen.shown.estimate
    and other.sire_merit >= chosen.sire_merit
    and other.dams_sire_merit >= chosen.dams_sire_merit
    and 0 < chosen.shown.milk - other.shown.milk < chosen.shown.feeding - other.shown.feeding
}

// Of the contenders on offer, it has the highest estimate, and the lowest id in a tie.
spec fn is_best_contender(
  pick: Candidate,
  chosen: Candidate,
  others: [Candidate],
  is_on_offer: pure fn(Int) -> Bool,
) -> Bool {
  is_contender(pick, chosen) and is_on_offer(pick.shown.id) and every other in others {
    if other != pick and is_contender(other, chosen) and is_on_offer(other.shown.id) {
      pick.shown.estimate >= other.shown.estimate
        and if pick.shown.estimate == other.shown.estimate { pick.shown.id < other.shown.id }
    }
  }
}
