// What has to be true before the debrief names anybody. Nothing here is built.
part of misled

// The stud made this choice in that year, and could have had the other animal instead.
spec fn was_on_offer(game: Game, book: Herdbook, case: Case) -> Bool {
  (chosen, other) = (case.chosen.id, case.passed_over.id)
  match case.choice {
    :purchase => (any lot in game.lots {
      Int(lot.bull) == chosen and lot.year == case.year and game.owners.get(lot.bull) == case.stud
    })
      and any lot in game.lots {
        Int(lot.bull) == other and lot.year == case.year and not game.owners.has(lot.bull)
      }
    :sire => any mating in game.matings {
      mating.stud == case.stud
        and mating.year == case.year
        and Int(mating.sire) == chosen
        and could_have_sired(game, book, mating, other)
    }
    :dam => any mating in game.matings {
      mating.stud == case.stud
        and mating.year == case.year
        and Int(mating.dam) == chosen
        and was_free(game, book, case.year, other)
        and kinship.is_within(book, mating.sire, CowId(other), game.kinship_limit)
    }
  }
}

spec fn could_have_sired(game: Game, book: Herdbook, mating: Mating, bull: Int) -> Bool {
  any cow in book.cows {
    Int(cow.sire) == bull
      and cow.recorded <= mating.year
      and game.owners.get(cow.sire) == mating.stud
      and kinship.is_within(book, cow.sire, mating.dam, game.kinship_limit)
  }
}

spec fn was_free(game: Game, book: Herdbook, year: Int, cow: Int) -> Bool {
  book.cows.get(cow) is some(record)
    and record.recorded <= year
    and every mating in game.matings { mating.year != year or Int(mating.dam) != cow }
}
