// What happens between one year and the next.
part of game

// Each founder starts with daughters in three neighboring herds. That links every herd to the
// others, and makes the founders' raw averages misleading from the first day.
const founders = Herd.all.size
const herds_per_founder = 3
const first_daughters_per_herd = 8

// Each year's catalog has enough for every stud to buy its fill, and these few more.
const spare_lots = 4

const doses_wanted_per_stud = 1500

// Starts the game, or ends the current year. The caller names that year, so that a request that's
// sent twice can't skip one.
pub fn Game.advance(edit self, from_year: Int, edit world: World, edit rng: Rng) {
  claim if from_year != old @year {
    fails :wrong_year
  } else if old @phase is :finished | :revealed {
    fails :not_playing
  } else if old @studs.is_empty() and old @phase is :enrolling {
    fails :no_studs
  } else {
    succeeds
  }

  claim if fails { identical(self, old self) and identical(world, old world) }

  // Any open auction is settled first. Then farmers buy by the year's estimates, and each calf gets
  // its mating's parents. years_terms.stet has the whole of it.
  claim if succeeds {
    (old self).settled() returns _
      and follows_from((old self).settled(), self, old world.herdbook, world.herdbook)
  }

  // No year comes twice or is skipped, and no trial is dropped.
  claim if succeeds and @phase is :playing { @year == old @year + 1 }
  claim @trials == old @trials
  claim changes.is_instructors_step(old self, self)

  // No pedigree or record is changed or removed.
  claim world.herdbook.extends(old world.herdbook)

  // A bull that a stud can own gains just the daughters that were ordered three years before the
  // new one, each once and in her own herd.
  claim if succeeds and old @phase is :playing {
    every bull: BullId, herd: Herd {
      if Int(bull) >= founders {
        recorded(world.herdbook.cows, bull, herd)
          == recorded(old world.herdbook.cows, bull, herd)
            + if @phase is :playing { ordered_in(@trials, @year - 3, bull, herd) } else { 0 }
      }
    }
  }

  claim if (old self).is_sound(old world.herdbook) { @is_sound(world.herdbook) }

  if from_year != @year { fail Refusal.wrong_year }

  self = @settled()
  match @phase {
    :enrolling => {
      if @studs.is_empty() { fail Refusal.no_studs }
      found_herds(edit world, edit rng)
      @phase = :playing
    }
    :playing => {
      @sell_semen(world.herdbook.cows)
      @deliver_calves(edit world, edit rng)
    }
    :finished | :revealed => fail Refusal.not_playing
  }

  if @year == last_year {
    @phase = :finished
  } else {
    @year += 1
    deliver_records(@trials, @year, edit world, edit rng)
    @lots += new_lots(spare_lots + purchases_per_year * @studs.size, @year, edit world, edit rng)
    if @sale is :auction { @sealed = SealedBox(@studs.size) }
  }

  prove are_accounted_for(old world.herdbook, world.herdbook, old @matings)
  prove if (old self).is_sound(old world.herdbook) { has_founders(world.herdbook) }
  prove if (old self).is_sound(old world.herdbook) { @is_bred_within_limit(world.herdbook) } by {
    breeding_stays_within_limit(old self, self, old world.herdbook, world.herdbook)
  }

  prove every bull: BullId, herd: Herd {
    ordered_by(@trials, @year - 3, bull, herd)
      == ordered_by(@trials, @year - 4, bull, herd) + ordered_in(@trials, @year - 3, bull, herd)
  }
}

pub fn Game.reveal(edit self) {
  claim succeeds == (old @phase is :finished | :revealed)
  claim changes.is_instructors_step(old self, self)
  claim every book: Herdbook {
    if (old self).is_sound(book) { @is_sound(book) }
  }

  if @phase is :enrolling | :playing { fail Refusal.not_finished }
  @phase = :revealed
}

fn Game.doses_wanted(self) -> Size { doses_wanted_per_stud * @studs.size }

// The founders belong to other businesses, so their share goes to nobody in the game.
fn Game.sell_semen(edit self, cows: [Cow]) {
  claim has_sold_by_estimates(old self, @sales, @studs, cows)

  ranking = estimate.rank_bulls(cows)
  bought = market.doses_bought(ranking, @doses_wanted())
  for at, doses in bought {
    invariant are_sales_of(@sales[old @sales.size..], ranking[..at], bought, @year)
    invariant are_paid_for(old @studs, @studs, @sales[old @sales.size..], @owners)

    if doses == 0 { continue }
    sale = Sale { bull: ranking[at].bull, year: @year, doses }
    if @owners.get(sale.bull) is some(stud) { @studs[stud].cash += sale.income() }
    @sales.push(sale)
  }
}

fn Game.deliver_calves(edit self, edit world: World, edit rng: Rng) {
  claim world.herdbook.cows == old world.herdbook.cows
  claim world.herdbook.extends(old world.herdbook)
  claim have_calved(old @matings, @matings, @owners, world.herdbook)
  claim are_accounted_for(old world.herdbook, world.herdbook, old @matings)
  claim world.herdbook.bulls.size == old world.herdbook.bulls.size + unborn(old @matings)
  claim are_numbered(old self, self, old world.herdbook.bulls.size)

  for edit mating in @matings {
    if mating.calf is not none { continue }
    calf = world.add_son(Parents { sire: mating.sire, dam: mating.dam }, mating.year, edit rng)
    if @owners.has(calf) { panic("a newborn calf has no owner yet") }
    @owners[calf] = mating.stud
    mating.calf = calf
  }
}

fn deliver_records(trials: [Trial], year: Year, edit world: World, edit rng: Rng) {
  claim world.herdbook.extends(old world.herdbook)
  claim world.herdbook.bulls == old world.herdbook.bulls
  claim are_dated(old world.herdbook.cows, world.herdbook.cows, year)
  claim every bull: BullId, herd: Herd {
    recorded(world.herdbook.cows, bull, herd)
      == recorded(old world.herdbook.cows, bull, herd) + ordered_in(trials, year - 3, bull, herd)
  }

  for trial in trials {
    if trial.due_year() == year {
      record_daughters(trial.bull, trial.herd, trial.daughters, year, edit world, edit rng)
    }
  }
}

fn record_daughters(
  sire: BullId,
  home: Herd,
  count: Size,
  year: Year,
  edit world: World,
  edit rng: Rng,
) {
  claim world.herdbook.extends(old world.herdbook)
  claim world.herdbook.bulls == old world.herdbook.bulls
  claim are_dated(old world.herdbook.cows, world.herdbook.cows, year)
  claim every bull: BullId, herd: Herd {
    recorded(world.herdbook.cows, bull, herd)
      == recorded(old world.herdbook.cows, bull, herd)
        + if bull == sire and herd == home { count } else { 0 }
  }

  for done in 0..count {
    invariant every bull: BullId, herd: Herd {
      recorded(world.herdbook.cows, bull, herd)
        == recorded(old world.herdbook.cows, bull, herd)
          + if bull == sire and herd == home { done } else { 0 }
    }

    _ = world.record_daughter(sire, home, year, edit rng)
  }
}

fn found_herds(edit world: World, edit rng: Rng) {
  claim world.herdbook.extends(old world.herdbook)
  claim world.herdbook.bulls.size == old world.herdbook.bulls.size + founders
  claim every bull in world.herdbook.bulls[old world.herdbook.bulls.size..] { bull.parents is none }
  claim are_dated(old world.herdbook.cows, world.herdbook.cows, 1)

  for first_herd in 0..founders {
    founder = world.add_founder(edit rng)
    for step in 0..herds_per_founder {
      herd = Herd.all[(first_herd + step) % Herd.all.size]
      record_daughters(founder, herd, first_daughters_per_herd, 1, edit world, edit rng)
    }
  }
}

// A young bull is by one founder, out of a newly recorded daughter of another. So his parents
// aren't related, and are within any kinship limit.
fn new_lots(count: Size, year: Year, edit world: World, edit rng: Rng) -> List<Lot> {
  claim world.herdbook.extends(old world.herdbook)
  claim are_accounted_for(old world.herdbook, world.herdbook, [])
  claim are_dated(old world.herdbook.cows, world.herdbook.cows, year)
  claim adds_only_to_founders(old world.herdbook.cows, world.herdbook.cows)
  claim result.size == count and are_newest_bulls(result, year, world.herdbook)

  var lots = List<Lot>()
  for _ in 0..count {
    invariant adds_only_to_founders(old world.herdbook.cows, world.herdbook.cows)

    sire = rng.below(founders)
    dams_sire = (sire + rng.between(1, founders - 1)) % founders
    dam = world.record_daughter(
      BullId(dams_sire),
      Herd.all[rng.below(Herd.all.size)],
      year,
      edit rng,
    )
    bull = world.add_son(Parents { sire: BullId(sire), dam }, year - 1, edit rng)
    lots.push(Lot { bull, year, price: asking_price(world.herdbook.cow(dam).milk) })
  }

  lots
}

// Sellers go by the dam's raw record, whatever her herd. That's the trap, and the bargain.
fn asking_price(dams_milk: Milk) -> Int { max(dams_milk - 6000, 500) }
