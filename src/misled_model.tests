// README.md's rule for being misled, done slowly and plainly for tests to compare with. It takes
// only types from misled.stet. Each function sees the game as it stands in its current year.
import ./estimate
import ./game { Lot, Mating, StudId }
import ./herdbook { Animal, BullId, Cow, CowId, Herd }
import ./kinship
import ./misled { Case, Choice, Showing }
import ./sheets { Bid }
import ./test_game { Play }

pub const base = 70  // True merits are shown relative to this. Any number will do.

// A plain version of `cases`, for the year that's about to end. It sees the game as the trainees do
// then, so it can't use a record, a calf or a purchase that comes later.
pub fn misled_this_year(play: Play) -> List<Case> {
  (year, lots) = (play.game.year, play.game.lots_on_sale())
  matings = play.game.matings.filter(mating => mating.year == year)
  var choices = List<(StudId, Choice, Showing, List<Showing>)>()

  unsold = lots.filter(lot => not play.game.owners.has(lot.bull)).map(lot => shown_lot(play, lot))
  for lot in lots {
    if play.game.owners.get(lot.bull) is some(stud) {
      bids = bids_of(play, stud)
      var others = copy unsold
      if bids.first_where(bid => bid.bull == lot.bull and bid.outcome == :won) is some(won) {
        others.retain(
          other => bids.all(bid => Int(bid.bull) != other.id or bid.amount <= won.amount)
        )
      }

      choices.push((stud, :purchase, shown_lot(play, lot), others))
    }
  }

  for Mating { stud, sire, dam, .. } in matings {
    proven = proven_bulls(play, stud)
    chosen = proven.first_where(bull => bull.id == Int(sire)) else continue
    choices.push(
      (stud, :sire, chosen, proven.filter(bull => are_far_enough(play, BullId(bull.id), dam)))
    )
  }

  cows = shown_cows(play)
  free = cows.filter(cow => matings.all(mating => Int(mating.dam) != cow.id))
  for Mating { stud, sire, dam, .. } in matings {
    choices.push(
      (stud, :dam, cows[Int(dam)], free.filter(cow => are_far_enough(play, sire, CowId(cow.id))))
    )
  }

  choices.filter_map(((stud, choice, chosen, others)) => {
    Case {
      stud,
      year,
      choice,
      chosen,
      passed_over: try plain_verdict(play, choice, chosen, others),
    }
  })
}

// The rule in its own words. It shares none of misled.stet's tests, so as not to share their slips.
fn plain_verdict(play: Play, choice: Choice, chosen: Showing, others: [Showing]) -> Showing? {
  average = F64(Herd.all.sum(herd => play.world.true_feeding(herd))) / 8.0
  if F64(chosen.feeding) <= average + 100.0 { return none }

  merits = merits_of(play)
  to_match = pedigree(play, choice, chosen.id, merits)
  favored = others.filter(other => {
    for at, merit in pedigree(play, choice, other.id, merits) {
      if merit < to_match[at] { return false }
    }

    other.estimate > chosen.estimate
  })

  kept = favored.filter(other => {
    other.milk < chosen.milk and other.milk - other.feeding > chosen.milk - chosen.feeding
  })

  pick = try kept.sorted_by(other => (-other.estimate, other.id)).first()
  if pick.true_merit > chosen.true_merit { pick } else { none }
}

fn bids_of(play: Play, stud: StudId) -> List<Bid> {
  play.game.published_sheet(play.game.year, stud)?.bids else []
}

fn are_far_enough(play: Play, sire: BullId, dam: CowId) -> Bool {
  kinship.of_mates(play.world.herdbook, sire, dam) <= play.game.kinship_limit
}

pub fn shown_lot(play: Play, lot: Lot) -> Showing {
  (dam, levels) = (dam_of(play, lot), herd_levels(play.world.herdbook.cows))
  shown(play, :bull(lot.bull), Int(lot.bull), [dam], dam.milk - levels[Int(dam.herd)])
}

pub fn shown_cows(play: Play) -> List<Showing> {
  (cows, levels) = (play.world.herdbook.cows, herd_levels(play.world.herdbook.cows))
  List.filled_by(cows.size, id => {
    shown(play, :cow(CowId(id)), id, [cows[id]], cows[id].milk - levels[Int(cows[id].herd)])
  })
}

pub fn proven_bulls(play: Play, stud: StudId) -> List<Showing> {
  ranking = estimate.rank_bulls(play.world.herdbook.cows)
  play.game.owners.filter_map((bull, owner) => {
    ranked = try ranking.first_where(each => each.bull == bull)
    daughters = play.world.herdbook.cows.filter(cow => cow.sire == bull)
    if owner == stud { shown(play, :bull(bull), Int(bull), daughters, ranked.merit) } else { none }
  })
}

// An animal that a stud could choose, with the records that spoke for it.
fn shown(play: Play, animal: Animal, id: Int, records: [Cow], estimated: Int) -> Showing {
  Showing {
    id,
    milk: estimate.mean(records.map(cow => Int(cow.milk))),
    feeding: estimate.mean(records.map(cow => play.world.true_feeding(cow.herd))),
    estimate: estimated,
    true_merit: play.world.true_merit(animal) - base,
  }
}

pub fn dam_of(play: Play, lot: Lot) -> Cow {
  play.world.herdbook.cow(play.world.herdbook.parents(lot.bull).dam)
}

// The merits of the bulls behind an animal that count in this kind of choice, its sire's first.
pub fn pedigree(play: Play, choice: Choice, id: Int, merits: Map<BullId, Int>) -> List<Int> {
  book = play.world.herdbook
  bulls: List<BullId> = match choice {
    :purchase => [book.parents(BullId(id)).sire, book.cow(book.parents(BullId(id)).dam).sire]
    :sire => []
    :dam => [book.cows[id].sire]
  }

  bulls.map(bull => merits.get(bull) else panic("he has daughters"))
}

pub fn merits_of(play: Play) -> Map<BullId, Int> {
  Map.of(estimate.rank_bulls(play.world.herdbook.cows), ranked => (ranked.bull, ranked.merit))
}

// As the estimates of these records give them, in the order of `Herd.all`.
pub fn herd_levels(cows: [Cow]) -> List<Int> {
  ranking = estimate.rank_bulls(cows)
  Herd.all.map(
    herd => estimate.herd_level(cows, ranking, herd) else panic("every herd has records")
  )
}
