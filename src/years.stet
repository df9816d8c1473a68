// What happens between one year and the next.
part of game

// Each founder starts with daughters in three neighboring herds. That links every herd to the
// others, and makes the founders' raw averages misleading from the first day.
const founders = Herd.all.size
const herds_per_founder = 3
const first_daughters_per_herd = 8

// Each year's catalog has enough for every stud to buy its fill, and these few more.
const spare_lots = 4

// Starts the game, or ends the current year. The caller names that year, so that a request that's
// sent twice can't skip one.
pub fn Game.advance(edit self, from_year: Int, edit world: World, edit rng: Rng) {
  if from_year != @year { fail Refusal.wrong_year }

  match @phase {
    :enrolling => {
      if @studs.is_empty() { fail Refusal.no_studs }
      found_herds(edit world, edit rng)
      @phase = :playing
    }
    :playing => {}
    :finished => fail Refusal.not_playing
  }

  if @year == last_year {
    @phase = :finished
  } else {
    @year += 1
    @lots += new_lots(spare_lots + purchases_per_year * @studs.size, @year, edit world, edit rng)
  }
}

fn found_herds(edit world: World, edit rng: Rng) {
  for first_herd in 0..founders {
    founder = world.add_founder(edit rng)
    for step in 0..herds_per_founder {
      herd = Herd.all[(first_herd + step) % Herd.all.size]
      for _ in 0..first_daughters_per_herd { _ = world.record_daughter(founder, herd, 1, edit rng) }
    }
  }
}

// A young bull is by one founder, out of a newly recorded daughter of another. So his parents
// aren't related, and are within any kinship limit.
fn new_lots(count: Size, year: Year, edit world: World, edit rng: Rng) -> List<Lot> {
  var lots = List<Lot>()
  for _ in 0..count {
    sire = rng.below(founders)
    dams_sire = (sire + rng.between(1, founders - 1)) % founders
    dam = world.record_daughter(
      BullId(dams_sire),
      Herd.all[rng.below(Herd.all.size)],
      year,
      edit rng,
    )
    bull = world.add_son(Parents { sire: BullId(sire), dam }, year - 1, edit rng)
    lots.push(Lot { bull, year, price: asking_price(world.herdbook.cow(dam).milk) })
  }

  lots
}

// Sellers go by the dam's raw record, whatever her herd. That's the trap, and the bargain.
fn asking_price(dams_milk: Milk) -> Int { max(dams_milk - 6000, 500) }
