// The simulated cattle: their herdbook, and the true values behind it, which are private to this
// module.
import random { Rng }
import server/store
import ./estimate
import ./herdbook { Animal, Bull, BullId, Cow, CowId, Herd, Herdbook, Parents, Year }

pub const breed_average = 9000

// The herds' feeding, in kg of milk a cow. Each game deals these out afresh, and varies them.
const feeding_levels: List<Int> = [-2000, -1400, -800, -300, 300, 800, 1400, 2000]
const feeding_spread = 150.0

// These are standard deviations in kg. An animal passes on half of its genes, so a cow's own milk
// has twice her merit. Records in a herd then vary by 1000 kg, with a heritability of a quarter.
const merit_spread = 250.0
const chance_spread = 866.0

// An animal's merit is the kg of milk that it adds to its daughters. The lists are in the order of
// `Herd.all` and of the herdbook's ids.
pub type World {
  pub readonly herdbook: Herdbook = Herdbook(),
  feeding: List<Int>,
  bull_merits: List<Int> = [],
  cow_merits: List<Int> = [],
}
  claim @bull_merits.size == @herdbook.bulls.size and @cow_merits.size == @herdbook.cows.size
  claim every method { @herdbook.extends(old @herdbook) }

pub World is store.Row
pub World is Equal

pub fn World.new(edit rng: Rng) -> World {
  var feeding = feeding_levels.map(level => level + draw(edit rng, feeding_spread))
  rng.shuffle(edit feeding)
  World { feeding }
}

pub fn World.add_founder(edit self, edit rng: Rng) -> BullId {
  @bull_merits.push(draw(edit rng, merit_spread))
  @herdbook.add_bull(Bull { parents: none, born: 0 })
}

pub fn World.add_son(edit self, parents: Parents, born: Year, edit rng: Rng) -> BullId {
  inherited = (@bull_merits[Int(parents.sire)] + @cow_merits[Int(parents.dam)]) / 2
  @bull_merits.push(inherited + draw(edit rng, merit_spread * 0.5.sqrt()))
  @herdbook.add_bull(Bull { parents, born })
}

// A daughter isn't drawn until her record arrives, so there's nothing that could be used early.
pub fn World.record_daughter(
  edit self,
  sire: BullId,
  herd: Herd,
  year: Year,
  edit rng: Rng,
) -> CowId {
  merit = @bull_merits[Int(sire)] / 2 + draw(edit rng, merit_spread * 0.75.sqrt())
  milk = breed_average + @feeding[Int(herd)] + 2 * merit + draw(edit rng, chance_spread)
  @cow_merits.push(merit)

  // The unluckiest cow gives no milk at all.
  @herdbook.add_cow(Cow { sire, herd, milk: max(milk, 0), recorded: year })
}

pub fn World.true_feeding(self, herd: Herd) -> Int { @feeding[Int(herd)] }

// Of the herds of one cow or more. It goes through `true_feeding`, so that main.stet's claim on who
// may call that covers this too.
pub fn World.average_feeding(self, cows: [Cow]) -> Int {
  estimate.mean(cows.map(cow => @true_feeding(cow.herd)))
}

pub fn World.true_merit(self, animal: Animal) -> Int {
  match animal {
    :bull(id) => @bull_merits[Int(id)]
    :cow(id) => @cow_merits[Int(id)]
  }
}

fn draw(edit rng: Rng, spread: F64) -> Int {
  (spread * rng.normal()).round().to_int() else panic("a normal draw is finite")
}
