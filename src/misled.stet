// Finds the choices in which a trainee was misled by a well-fed herd. Each choice is set beside the
// animal that they could have had instead, and that would have looked best had all herds fed alike.
part fairness

import json { Json }
import ./estimate
import ./game { Game, Lot, Mating, StudId }
import ./herdbook { Animal, BullId, Cow, CowId, Herd, Herdbook, Year }
import ./kinship
import ./world { World }

// How an animal looked, and the truth behind that. `milk` is the average of the raw records that
// spoke for it, and `feeding` is how much of that came from their herds. `estimate` is what that
// year's estimates made of them: a sire's merit, or a cow's record less her herd's level.
pub data Showing { id: Int, milk: Int, feeding: Int, estimate: Int, true_merit: Int }

fn Showing.fair_milk(self) -> Int { @milk - @feeding }

// A purchase is judged by the record of the bull's dam. A mating is two choices: a sire, by his
// daughters' records, and a dam, by her own.
pub type Choice = purchase | sire | dam

// The two animals are cows if the choice was of a dam, and otherwise bulls.
pub data Case { stud: StudId, year: Year, choice: Choice, chosen: Showing, passed_over: Showing }
pub Case is Json

// Its herds were well fed. It looked better than the other, wouldn't have without its feeding, and
// was really worse. Feeding can't move the estimates, so it isn't to blame if they agreed with the
// choice.
fn is_misleading(chosen: Showing, passed_over: Showing) -> Bool {
  // Nobody is blamed for a good choice, or for one that feeding did nothing to flatter.
  claim if result {
    chosen.true_merit < passed_over.true_merit and chosen.feeding > passed_over.feeding
  }

  chosen.feeding > 0
    and chosen.milk > passed_over.milk
    and chosen.fair_milk() < passed_over.fair_milk()
    and chosen.estimate < passed_over.estimate
    and chosen.true_merit < passed_over.true_merit
}

// The cases come in order of year. Their true merits are relative to `base`.
pub fn cases(game: Game, world: World, base: Int) -> List<Case> {
  // Nobody is blamed for passing over an animal that they couldn't have had, or that was no better.
  claim every case in result { was_on_offer(game, world.herdbook, case) }
  claim every case in result { case.chosen.true_merit < case.passed_over.true_merit }

  // Nor is anybody blamed for a choice that the estimates were in favor of.
  claim every case in result { case.chosen.estimate < case.passed_over.estimate }

  var choices = List<Case>()
  for year in 1..=game.year {
    view = YearView { game, world, base, year, published: published_in(year, world.herdbook) }
    choices += view.purchases() + view.sires() + view.dams()
  }

  choices.filter(case => is_misleading(case.chosen, case.passed_over))
}

// One year's estimates. `levels` is in the order of `Herd.all`.
data Published { merits: Map<BullId, Int>, levels: List<Int> }

fn published_in(year: Year, book: Herdbook) -> Published {
  cows = book.cows.filter(cow => cow.recorded <= year)
  ranking = estimate.rank_bulls(cows)
  Published {
    merits: Map.of(ranking, ranked => (ranked.bull, ranked.merit)),
    levels: Herd.all.map(herd => {
      estimate.herd_level(cows, ranking, herd)
        else panic("the founders have daughters in every herd")
    }),
  }
}

fn Published.of_cow(self, cow: Cow) -> Int { cow.milk - @levels[Int(cow.herd)] }

// One year's choices, judged by the records that had arrived by then.
type YearView { game: read Game, world: read World, base: Int, year: Year, published: Published }

// The alternatives are the lots that nobody bought.
fn YearView.purchases(self) -> List<Case> {
  claim every case in result { was_on_offer(@game, @world.herdbook, case) }

  lots = @game.lots.filter(lot => lot.year == @year)
  unsold = lots.filter(lot => not @game.owners.has(lot.bull)).map(lot => @lot_showing(lot))
  lots.filter_map(lot => Case {
    stud: try @game.owners.get(lot.bull),
    year: @year,
    choice: :purchase,
    chosen: @lot_showing(lot),
    passed_over: try unsold.max_by(other => other.fair_milk()),
  })
}

// The alternatives are the stud's bulls who had daughters, and were far enough from the dam. A sire
// who had none yet had no records to mislead anyone.
fn YearView.sires(self) -> List<Case> {
  claim every case in result { was_on_offer(@game, @world.herdbook, case) }

  families = @world.herdbook.cows.filter(cow => cow.recorded <= @year).group_by(cow => cow.sire)
  @game.matings.filter(mating => mating.year == @year).filter_map(mating => {
    others = @possible_sires(mating, families)
    Case {
      stud: mating.stud,
      year: @year,
      choice: :sire,
      chosen: @sire_showing(mating.sire, try families.get(mating.sire)),
      passed_over: try others.max_by(other => other.fair_milk()),
    }
  })
}

fn YearView.possible_sires(
  self,
  mating: Mating,
  families: Map<BullId, List<Cow>>,
) -> List<Showing> {
  proved require every bull, _ in families {
    any cow in @world.herdbook.cows { cow.sire == bull and cow.recorded <= mating.year }
  }

  claim every bull in result { could_have_sired(@game, @world.herdbook, mating, bull.id) }

  families.filter_map((bull, daughters) => {
    if @game.owners.get(bull) == mating.stud and @may_mate(bull, mating.dam) {
      @sire_showing(bull, daughters)
    } else {
      none
    }
  })
}

// The alternatives are the cows that nobody mated that year, and that were far enough from the
// sire.
fn YearView.dams(self) -> List<Case> {
  claim every case in result { was_on_offer(@game, @world.herdbook, case) }

  matings = @game.matings.filter(mating => mating.year == @year)
  taken = Set.of(matings.map(mating => mating.dam))
  var free = List<Showing>()
  for at, cow in @world.herdbook.cows {
    invariant every each in free { was_free(@game, @world.herdbook, @year, each.id) }

    if cow.recorded <= @year and not taken.has(CowId(at)) { free.push(@cow_showing(CowId(at))) }
  }

  // With the best first, each mating needs the kinship of only a few.
  free.sort_by_int(cow => -cow.fair_milk())
  matings.filter_map(mating => Case {
    stud: mating.stud,
    year: @year,
    choice: :dam,
    chosen: @cow_showing(mating.dam),
    passed_over: try free.first_where(cow => @may_mate(mating.sire, CowId(cow.id))),
  })
}

fn YearView.may_mate(self, sire: BullId, dam: CowId) -> Bool {
  claim if result {
    kinship.is_within(@world.herdbook, sire, dam, @game.kinship_limit)
  }

  @game.allows_kinship(kinship.of_mates(@world.herdbook, sire, dam))
}

fn YearView.lot_showing(self, lot: Lot) -> Showing {
  dam = @world.herdbook.cow(@world.herdbook.parents(lot.bull).dam)
  @showing(:bull(lot.bull), [dam], @published.of_cow(dam))
}

fn YearView.sire_showing(self, id: BullId, daughters: [Cow]) -> Showing {
  merit = @published.merits.get(id) else panic("a bull with daughters is ranked")
  @showing(:bull(id), daughters, merit)
}

fn YearView.cow_showing(self, id: CowId) -> Showing {
  cow = @world.herdbook.cow(id)
  @showing(:cow(id), [cow], @published.of_cow(cow))
}

fn YearView.showing(self, animal: Animal, records: [Cow], estimated: Int) -> Showing {
  Showing {
    id: match animal {
      :bull(id) => Int(id)
      :cow(id) => Int(id)
    },
    milk: estimate.mean(records.map(cow => Int(cow.milk))),
    feeding: estimate.mean(records.map(cow => @world.true_feeding(cow.herd))),
    estimate: estimated,
    true_merit: @world.true_merit(animal) - @base,
  }
}
