// What a trainee can do during a year.
part of game

const purchases_per_year = 3

pub fn Game.buy(edit self, stud: StudId, bull: BullId) -> Lot {
  claim if fails { identical(self, old self) }
  claim if succeeds {
    result.bull == bull
      and result.year == @year
      and @lots.has(result)
      and not (old @owners).has(bull)
      and @owners.get(bull) == stud
      and has_paid(old @studs, @studs, stud, result.price)
  }

  @check_playing()
  lot = @lots.first_where(lot => lot.bull == bull and lot.year == @year)
    else fail Refusal.not_on_sale
  if @owners.has(bull) { fail Refusal.already_sold }

  bought = @lots.count(each => each.year == @year and @owners.get(each.bull) == stud)
  if bought >= purchases_per_year { fail Refusal.too_many_purchases }

  @studs[stud].pay(lot.price)
  @owners[bull] = stud
  lot
}

fn Game.check_playing(self) {
  if @phase is not :playing { fail Refusal.not_playing }
}

fn Stud.pay(edit self, amount: Int) {
  if amount > @cash { fail Refusal.not_enough_cash }
  @cash -= amount
}

// This stud has paid this much, and no other has paid anything.
spec fn has_paid(before: [Stud], after: [Stud], payer: StudId, amount: Int) -> Bool {
  after.size == before.size and every id, stud in before {
    after[id].cash == stud.cash - if id == payer { amount } else { 0 }
  }
}
