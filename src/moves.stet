// What a trainee can do during a year.
part of game

const purchases_per_year = 3

// Spreading a bull over more herds makes his estimate surer, and costs more.
const fee_per_trial = 200
const fee_per_daughter = 60

const matings_per_year = 2
pub const mating_fee = 4000

// A move that names no year is for the current one.
pub fn Game.check_year(self, named: Year?) {
  claim if @phase is not :playing {
    fails :not_playing
  } else if named is none or named == @year {
    succeeds
  } else {
    fails :wrong_year
  }

  @check_playing()
  if named is some(year) and year != @year { fail Refusal.wrong_year }
}

pub fn Game.buy(edit self, stud: StudId, bull: BullId) -> Lot {
  claim if fails { identical(self, old self) } else { changes.is_move_by(stud, old self, self) }
  claim every book: Herdbook {
    if (old self).is_sound(book) { @is_sound(book) }
  }

  claim if succeeds {
    result.bull == bull
      and result.year == @year
      and @lots.has(result)
      and not (old @owners).has(bull)
      and @owners.get(bull) == stud
      and has_paid(old @studs, @studs, stud, result.price)
  }

  @check_playing()
  if @is_bidding() { fail Refusal.bidding_open }

  lot = @lots.first_where(lot => lot.bull == bull and lot.year == @year)
    else fail Refusal.not_on_sale
  if @owners.has(bull) { fail Refusal.already_sold }

  bought = @lots.count(each => each.year == @year and @owners.get(each.bull) == stud)
  if bought >= purchases_per_year { fail Refusal.too_many_purchases }

  @studs[stud].pay(lot.price)
  @owners[bull] = stud
  lot
}

pub fn Game.order_trial(
  edit self,
  stud: StudId,
  bull: BullId,
  herd: Herd,
  daughters: Daughters,
) -> Trial {
  claim if fails { identical(self, old self) } else { changes.is_move_by(stud, old self, self) }
  claim every book: Herdbook {
    if (old self).is_sound(book) { @is_sound(book) }
  }

  claim if succeeds {
    result == Trial { stud, bull, herd, daughters, year: @year }
      and @trials == old @trials + [result]
      and @owners.get(bull) == stud
      and has_paid(old @studs, @studs, stud, result.fee())
  }

  // Nobody pays for records that can never arrive.
  claim if succeeds { @year < result.due_year() <= last_year }

  @check_playing()
  @check_owner(stud, bull)
  trial = Trial { stud, bull, herd, daughters, year: @year }
  if trial.due_year() > last_year { fail Refusal.too_late_to_test }

  ordered = @trials
    .filter(each => each.stud == stud and each.year == @year)
    .sum(each => Int(each.daughters))
  if ordered + daughters > max_daughters_per_year { fail Refusal.too_many_daughters }

  @studs[stud].pay(trial.fee())
  @trials.push(trial)
  trial
}

pub fn Trial.fee(self) -> Int { fee_per_trial + fee_per_daughter * @daughters }

// Breeds a bull calf from one of the stud's bulls and any recorded cow.
pub fn Game.mate(edit self, stud: StudId, sire: BullId, dam: CowId, book: Herdbook) -> Mating {
  claim if fails { identical(self, old self) } else { changes.is_move_by(stud, old self, self) }
  claim if succeeds {
    result == Mating { stud, sire, dam, kinship: kinship.of_mates(book, sire, dam), year: @year }
      and result.kinship <= @kinship_limit
      and @matings == old @matings + [result]
      and @owners.get(sire) == stud
      and has_paid(old @studs, @studs, stud, mating_fee)
  }

  claim if (old self).is_sound(book) { @is_sound(book) }
  claim if fails :too_closely_related { kinship.of_mates(book, sire, dam) > @kinship_limit }

  // A bull is never put to his own daughter, unless the instructor has allowed that much.
  claim if succeeds and book.cow(dam).sire == sire { @kinship_limit >= 0.25 }

  @check_playing()
  @check_owner(stud, sire)
  if not book.has_cow(dam) { fail Refusal.no_such_cow }

  mating = Mating { stud, sire, dam, kinship: kinship.of_mates(book, sire, dam), year: @year }
  if not @allows_kinship(mating.kinship) { fail Refusal.too_closely_related }

  this_year = @matings.filter(each => each.year == @year)
  if this_year.any(each => each.dam == dam) { fail Refusal.already_in_calf }
  if this_year.count(each => each.stud == stud) >= matings_per_year {
    fail Refusal.too_many_matings
  }

  @studs[stud].pay(mating_fee)
  @matings.push(mating)
  mating
}

pub fn Game.allows_kinship(self, coefficient: Coefficient) -> Bool { coefficient <= @kinship_limit }

fn Game.check_owner(self, stud: StudId, bull: BullId) {
  if @owners.get(bull) != stud { fail Refusal.not_your_bull }
}

fn Game.check_playing(self) {
  if @phase is not :playing { fail Refusal.not_playing }
}

fn Stud.pay(edit self, amount: Size) {
  if amount > @cash { fail Refusal.not_enough_cash }
  @cash -= amount
}

// This stud has paid this much, and no other has paid anything.
spec fn has_paid(before: [Stud], after: [Stud], payer: StudId, amount: Int) -> Bool {
  after.size == before.size and every id, stud in before {
    after[id].cash == stud.cash - if id == payer { amount } else { 0 }
  }
}
