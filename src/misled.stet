// Finds the choices in which a trainee was misled by a well-fed herd. Each choice is set beside one
// animal that they could have had instead, which the estimates favored and feeding made look worse.
part fairness

import json { Json }
import ./estimate
import ./game { Game, Lot, Mating, StudId }
import ./herdbook { Animal, BullId, Cow, CowId, Herd, Herdbook, Year }
import ./kinship
import ./world { World }

// How an animal looked, and the truth behind that. `milk` is the average of the raw records that
// spoke for it, and `feeding` is how much of that came from their herds. `estimate` is what that
// year's estimates made of them: a sire's merit, or a cow's record less her herd's level.
pub data Showing { id: Int, milk: Int, feeding: Int, estimate: Int, true_merit: Int }

fn Showing.fair_milk(self) -> Int { @milk - @feeding }

// A purchase is judged by the record of the bull's dam. A mating is two choices: a sire, by his
// daughters' records, and a dam, by her own.
pub type Choice = purchase | sire | dam

// The two animals are cows if the choice was of a dam, and otherwise bulls.
pub data Case { stud: StudId, year: Year, choice: Choice, chosen: Showing, passed_over: Showing }
pub Case is Json

// An animal that a stud chose or might have, with the merits that the year's estimates gave the
// bulls behind it. Both count for a lot, the first for a cow, and neither for a sire. One that
// doesn't count is left at 0 for all.
data Candidate { shown: Showing, sire_merit: Int = 0, dams_sire_merit: Int = 0 }

const well_fed_margin = 100  // kg above the herds' average

// `total_feeding` is that of all the herds. It isn't divided, since their average has to be exact.
fn Showing.is_well_fed(self, total_feeding: Int) -> Bool {
  (@feeding - well_fed_margin) * estimate.herd_count > total_feeding
}

// Feeding can't move the published figures, so it isn't to blame if any of them led to the choice.
fn Candidate.is_favored_over(self, chosen: Candidate) -> Bool {
  @shown.estimate > chosen.shown.estimate
    and @sire_merit >= chosen.sire_merit
    and @dams_sire_merit >= chosen.dams_sire_merit
}

// It looked worse than the chosen one, and would have looked better had they been fed alike.
fn Showing.is_outshone_by(self, chosen: Showing) -> Bool {
  @milk < chosen.milk and @fair_milk() > chosen.fair_milk()
}

fn Showing.outranks(self, other: Showing) -> Bool {
  @estimate > other.estimate or (@estimate == other.estimate and @id < other.id)
}

// Returns the animal that feeding misled the stud into passing over, or none if it wasn't misled.
// `others` is every animal of that kind that had figures that year. `is_on_offer` says, of one's
// id, whether the stud could have had it instead. It's asked last, since kinship takes some work.
fn wrongly_passed_over(
  chosen: Candidate,
  others: [Candidate],
  total_feeding: Int,
  is_on_offer: pure fn(Int) -> Bool,
) -> Showing? {
  spec was_well_fed = 8 * chosen.shown.feeding > total_feeding + 800

  // Nobody is blamed for a good choice, or for one that feeding did nothing to flatter.
  claim if result is some(pick) {
    was_well_fed
      and chosen.shown.true_merit < pick.true_merit
      and chosen.shown.feeding > pick.feeding
  }

  claim if result is some(pick) {
    is_on_offer(pick.id)
      and any other in others { other.shown == pick and is_contender(other, chosen) }
  }

  // One animal settles it, so no other can hide a case or make one.
  claim every pick in others {
    if is_best_contender(pick, chosen, others, is_on_offer) {
      result
        == if was_well_fed and pick.shown.true_merit > chosen.shown.true_merit {
          pick.shown
        } else {
          none
        }
    }
  }

  if not chosen.shown.is_well_fed(total_feeding) { return none }

  var best: Showing? = none
  for at, other in others {
    invariant if best is some(leader) {
      is_on_offer(leader.id)
        and any each in others[..at] { each.shown == leader and is_contender(each, chosen) }
    }

    invariant every each in others[..at] {
      if is_contender(each, chosen) and is_on_offer(each.shown.id) {
        best is some(leader) and not each.shown.outranks(leader)
      }
    }

    if best is some(leader) and not other.shown.outranks(leader) { continue }
    if other.is_favored_over(chosen)
        and other.shown.is_outshone_by(chosen.shown)
        and is_on_offer(other.shown.id) {
      best = other.shown
    }
  }

  pick = try best
  if pick.true_merit > chosen.shown.true_merit { pick } else { none }
}

// The cases come in order of year. Their true merits are relative to `base`.
pub fn cases(game: Game, world: World, base: Int) -> List<Case> {
  claim every case in result { is_fair(game, world, case) }

  var found = List<Case>()
  for year in 1..=game.year {
    view = YearView { game, world, base, year, published: published_in(year, world.herdbook) }
    found += view.purchases() + view.sires() + view.dams()
  }

  found
}

// One year's estimates. `levels` is in the order of `Herd.all`.
data Published { merits: Map<BullId, Int>, levels: List<Int> }

fn published_in(year: Year, book: Herdbook) -> Published {
  claim every bull, merit in result.merits { merit_in(year, book, bull) == merit }

  cows = book.cows.filter(cow => cow.recorded <= year)
  ranking = estimate.rank_bulls(cows)
  Published {
    merits: estimate.merits_by_bull(ranking),
    levels: estimate.herd_levels(cows, ranking),
  }
}

fn Published.of_bull(self, id: BullId) -> Int {
  @merits.get(id) else panic("a bull with daughters is ranked")
}

fn Published.of_cow(self, cow: Cow) -> Int { cow.milk - @levels[Int(cow.herd)] }

// One year's choices, judged by the records that had arrived by then.
type YearView { game: read Game, world: read World, base: Int, year: Year, published: Published }
  claim every bull, merit in @published.merits { merit_in(@year, @world.herdbook, bull) == merit }

fn YearView.total_feeding(self) -> Int { Herd.all.sum(herd => @world.true_feeding(herd)) }

fn YearView.purchases(self) -> List<Case> {
  claim every case in result { is_fair(@game, @world, case) }

  lots = @game.lots.filter(lot => lot.year == @year)
  others = lots.map(lot => @lot_candidate(lot))
  lots.filter_map(lot => {
    (stud, chosen) = (try @game.owners.get(lot.bull), @lot_candidate(lot))
    passed_over = try wrongly_passed_over(chosen, others, @total_feeding(), id => {
      @is_lot_on_offer(BullId(id), stud, instead_of: lot)
    })

    // Without this step, the proof needs a long search for his lot.
    prove was_unsold(@game, @year, passed_over.id)
    Case { stud, year: @year, choice: :purchase, chosen: chosen.shown, passed_over }
  })
}

// A stud that bid more for him than for the bull it won didn't pass him over.
fn YearView.is_lot_on_offer(self, bull: BullId, stud: StudId, instead_of: Lot) -> Bool {
  not @game.owners.has(bull) and not @game.bid_more_for(stud, bull, than: instead_of)
}

// A sire who had no daughters yet isn't judged, since he had no records to mislead anyone.
fn YearView.sires(self) -> List<Case> {
  claim every case in result { is_fair(@game, @world, case) }

  matings = @game.matings.filter(mating => mating.year == @year)
  if matings.is_empty() { return [] }

  others = @ranked_bulls()
  matings.filter_map(mating => {
    chosen = try others.first_where(bull => bull.shown.id == Int(mating.sire))
    passed_over = try wrongly_passed_over(chosen, others, @total_feeding(), id => {
      @is_sire_on_offer(BullId(id), mating)
    })

    // `is_fair` asks for some mating, and this tells the prover which.
    prove could_have_sired(@game, @world.herdbook, mating, passed_over.id)
    Case { stud: mating.stud, year: @year, choice: :sire, chosen: chosen.shown, passed_over }
  })
}

fn YearView.is_sire_on_offer(self, bull: BullId, mating: Mating) -> Bool {
  @game.owners.get(bull) == mating.stud and @may_mate(bull, mating.dam)
}

fn YearView.dams(self) -> List<Case> {
  claim every case in result { is_fair(@game, @world, case) }

  matings = @game.matings.filter(mating => mating.year == @year)
  if matings.is_empty() { return [] }

  (others, taken) = (@recorded_cows(), Set.of(matings.map(mating => mating.dam)))
  matings.filter_map(mating => {
    chosen = @cow_candidate(mating.dam)
    passed_over = try wrongly_passed_over(chosen, others, @total_feeding(), id => {
      @is_dam_on_offer(CowId(id), mating, taken)
    })

    // `is_fair` asks for some mating, and this tells the prover which.
    prove could_have_borne(@game, @world.herdbook, mating, passed_over.id)
    Case { stud: mating.stud, year: @year, choice: :dam, chosen: chosen.shown, passed_over }
  })
}

// `taken` has the cows that any stud mated that year.
fn YearView.is_dam_on_offer(self, cow: CowId, mating: Mating, taken: Set<CowId>) -> Bool {
  not taken.has(cow) and @may_mate(mating.sire, cow)
}

fn YearView.may_mate(self, sire: BullId, dam: CowId) -> Bool {
  claim if result {
    kinship.is_within(@world.herdbook, sire, dam, @game.kinship_limit)
  }

  @game.allows_kinship(kinship.of_mates(@world.herdbook, sire, dam))
}

fn YearView.ranked_bulls(self) -> List<Candidate> {
  claim every bull in result { had_a_daughter(@world.herdbook, @year, bull.shown.id) }
  claim every bull in result { is_average_if_even(@world, @year, bull.shown) }

  families = @world.herdbook.cows.filter(cow => cow.recorded <= @year).group_by(cow => cow.sire)
  families.map((bull, daughters) => @sire_candidate(bull, daughters))
}

fn YearView.recorded_cows(self) -> List<Candidate> {
  claim every cow in result {
    @world.herdbook.cows.get(cow.shown.id) is some(record) and record.recorded <= @year
  }

  claim every cow in result { has_her_sires_merit(@world.herdbook, @year, cow) }

  var found = List<Candidate>()
  for at, cow in @world.herdbook.cows {
    if cow.recorded <= @year { found.push(@cow_candidate(CowId(at))) }
  }

  found
}

fn YearView.lot_candidate(self, lot: Lot) -> Candidate {
  claim result.shown.id == Int(lot.bull) and has_his_pedigree(@world.herdbook, @year, result)

  parents = @world.herdbook.parents(lot.bull)
  dam = @world.herdbook.cow(parents.dam)
  Candidate {
    shown: @showing(:bull(lot.bull), [dam], @published.of_cow(dam)),
    sire_merit: @published.of_bull(parents.sire),
    dams_sire_merit: @published.of_bull(dam.sire),
  }
}

// The claim here is what keeps a sire who was tested evenly from counting as well fed.
fn YearView.sire_candidate(self, id: BullId, daughters: [Cow]) -> Candidate {
  proved require daughters
    == @world.herdbook.cows.filter(cow => cow.recorded <= @year).filter(cow => cow.sire == id)
  claim result.shown.id == Int(id) and is_average_if_even(@world, @year, result.shown)

  shown = @showing(:bull(id), daughters, @published.of_bull(id))
  proof an_even_test_has_average_feeding(@world, daughters, shown.feeding)
  Candidate { shown }
}

fn YearView.cow_candidate(self, id: CowId) -> Candidate {
  claim result.shown.id == Int(id) and has_her_sires_merit(@world.herdbook, @year, result)

  cow = @world.herdbook.cow(id)
  Candidate {
    shown: @showing(:cow(id), [cow], @published.of_cow(cow)),
    sire_merit: @published.of_bull(cow.sire),
  }
}

fn YearView.showing(self, animal: Animal, records: [Cow], estimated: Int) -> Showing {
  Showing {
    id: match animal {
      :bull(id) => Int(id)
      :cow(id) => Int(id)
    },
    milk: estimate.average_milk(records),
    feeding: @world.average_feeding(records),
    estimate: estimated,
    true_merit: @world.true_merit(animal) - @base,
  }
}
