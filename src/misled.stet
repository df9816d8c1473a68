// Finds the choices in which a trainee was misled by a well-fed herd.
import json { Json }
import ./estimate
import ./game { Game, Lot, StudId }
import ./herdbook { Animal, BullId, Cow, CowId, Year }
import ./world { World }

// How an animal looked, and the truth behind that. `milk` is the average of the raw records that
// spoke for it, and `feeding` is how much of that came from their herds.
pub data Showing { milk: Int, feeding: Int, true_merit: Int }

// A purchase is judged by the bull's dam's record, against that year's catalog. A mating's sire is
// judged by his daughters' records, against the stud's other proven bulls, and its dam by her own,
// against all the cows recorded by then.
pub type Choice = purchase | sire | dam

// `animal` is a cow's id if the choice was of a dam, and otherwise a bull's. `field` is the average
// of the animals that it was chosen from, including itself.
pub data Case {
  stud: StudId,
  year: Year,
  choice: Choice,
  animal: Int,
  chosen: Showing,
  field: Showing,
}

pub Case is Json

// It looked better than the field, wouldn't have without its feeding, and was really worse.
fn is_misleading(chosen: Showing, field: Showing) -> Bool {
  // Nobody is blamed for a good choice, or for one that feeding did nothing to flatter.
  claim if result {
    chosen.true_merit < field.true_merit and chosen.feeding > field.feeding
  }

  chosen.milk > field.milk
    and chosen.milk - chosen.feeding <= field.milk - field.feeding
    and chosen.true_merit < field.true_merit
}

// The cases come in order of year. Their true merits are relative to `base`.
pub fn cases(game: Game, world: World, base: Int) -> List<Case> {
  var choices = List<Case>()
  for year in 1..=game.year {
    view = YearView { game, world, base, year, families: families_by(world, year) }
    choices += view.purchases() + view.sires() + view.dams()
  }

  choices.filter(case => is_misleading(case.chosen, case.field))
}

// `families` has only the records that had arrived by `year`.
type YearView {
  game: read Game,
  world: read World,
  base: Int,
  year: Year,
  families: Map<BullId, List<Cow>>,
}

fn families_by(world: World, year: Year) -> Map<BullId, List<Cow>> {
  world.herdbook.cows.filter(cow => cow.recorded <= year).group_by(cow => cow.sire)
}

fn YearView.purchases(self) -> List<Case> {
  lots = @game.lots.filter(lot => lot.year == @year)
  field = average_of(lots.map(lot => @lot_showing(lot)))
  lots.filter_map(lot => Case {
    stud: try @game.owners.get(lot.bull),
    year: @year,
    choice: :purchase,
    animal: Int(lot.bull),
    chosen: @lot_showing(lot),
    field,
  })
}

// A sire who had no daughters yet had no records to mislead anyone.
fn YearView.sires(self) -> List<Case> {
  @game.matings.filter(mating => mating.year == @year).filter_map(mating => {
    chosen = @showing(:bull(mating.sire), try @families.get(mating.sire))
    field = average_of(@families.filter_map((bull, daughters) => {
      if @game.owners.get(bull) == mating.stud { @showing(:bull(bull), daughters) } else { none }
    }))

    Case { stud: mating.stud, year: @year, choice: :sire, animal: Int(mating.sire), chosen, field }
  })
}

fn YearView.dams(self) -> List<Case> {
  var recorded = List<Showing>()
  for at, cow in @world.herdbook.cows {
    if cow.recorded <= @year { recorded.push(@cow_showing(CowId(at))) }
  }

  field = average_of(recorded)
  @game.matings.filter(mating => mating.year == @year).map(mating => Case {
    stud: mating.stud,
    year: @year,
    choice: :dam,
    animal: Int(mating.dam),
    chosen: @cow_showing(mating.dam),
    field,
  })
}

fn YearView.lot_showing(self, lot: Lot) -> Showing {
  @showing(:bull(lot.bull), [@world.herdbook.cow(@world.herdbook.parents(lot.bull).dam)])
}

fn YearView.cow_showing(self, id: CowId) -> Showing {
  @showing(:cow(id), [@world.herdbook.cow(id)])
}

fn YearView.showing(self, animal: Animal, records: [Cow]) -> Showing {
  Showing {
    milk: estimate.mean(records.map(cow => Int(cow.milk))),
    feeding: estimate.mean(records.map(cow => @world.true_feeding(cow.herd))),
    true_merit: @world.true_merit(animal) - @base,
  }
}

fn average_of(field: [Showing]) -> Showing {
  Showing {
    milk: estimate.mean(field.map(each => each.milk)),
    feeding: estimate.mean(field.map(each => each.feeding)),
    true_merit: estimate.mean(field.map(each => each.true_merit)),
  }
}
