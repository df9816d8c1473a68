// What a trainee can do during a year.
part of game

const purchases_per_year = 3

// Spreading a bull over more herds makes his estimate surer, and costs more.
const fee_per_trial = 200
const fee_per_daughter = 60

pub fn Game.buy(edit self, stud: StudId, bull: BullId) -> Lot {
  claim if fails { identical(self, old self) }
  claim if succeeds {
    result.bull == bull
      and result.year == @year
      and @lots.has(result)
      and not (old @owners).has(bull)
      and @owners.get(bull) == stud
      and has_paid(old @studs, @studs, stud, result.price)
  }

  @check_playing()
  lot = @lots.first_where(lot => lot.bull == bull and lot.year == @year)
    else fail Refusal.not_on_sale
  if @owners.has(bull) { fail Refusal.already_sold }

  bought = @lots.count(each => each.year == @year and @owners.get(each.bull) == stud)
  if bought >= purchases_per_year { fail Refusal.too_many_purchases }

  @studs[stud].pay(lot.price)
  @owners[bull] = stud
  lot
}

pub fn Game.order_trial(
  edit self,
  stud: StudId,
  bull: BullId,
  herd: Herd,
  daughters: Daughters,
) -> Trial {
  claim if fails { identical(self, old self) }
  claim if succeeds {
    result == Trial { stud, bull, herd, daughters, year: @year }
      and @trials == old @trials + [result]
      and @owners.get(bull) == stud
      and has_paid(old @studs, @studs, stud, result.fee())
  }

  // Nobody pays for records that can never arrive.
  claim if succeeds { @year < result.due_year() <= last_year }

  @check_playing()
  @check_owner(stud, bull)
  trial = Trial { stud, bull, herd, daughters, year: @year }
  if trial.due_year() > last_year { fail Refusal.too_late_to_test }

  ordered = @trials
    .filter(each => each.stud == stud and each.year == @year)
    .sum(each => Int(each.daughters))
  if ordered + daughters > max_daughters_per_year { fail Refusal.too_many_daughters }

  @studs[stud].pay(trial.fee())
  @trials.push(trial)
  trial
}

pub fn Trial.fee(self) -> Int { fee_per_trial + fee_per_daughter * @daughters }

fn Game.check_owner(self, stud: StudId, bull: BullId) {
  if @owners.get(bull) != stud { fail Refusal.not_your_bull }
}

fn Game.check_playing(self) {
  if @phase is not :playing { fail Refusal.not_playing }
}

fn Stud.pay(edit self, amount: Int) {
  if amount > @cash { fail Refusal.not_enough_cash }
  @cash -= amount
}

// This stud has paid this much, and no other has paid anything.
spec fn has_paid(before: [Stud], after: [Stud], payer: StudId, amount: Int) -> Bool {
  after.size == before.size and every id, stud in before {
    after[id].cash == stud.cash - if id == payer { amount } else { 0 }
  }
}
