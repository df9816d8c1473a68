import ./sheets { Dollars }
import ./test_game { enrolled, Play, sheet_of, started }

const bo = 0
const cy = 1
const di = 2

// Year 1 of an auction game, in which bulls 8 to 11 ask $500, $1,000, $3,000 and $5,000.
fn at_auction(studs: Size = 3) -> Play {
  var play = started(studs, sale: :auction)
  for at, price in [500, 1000, 3000, 5000] { play.game.lots[at].price = price }
  play
}

fn Play.cash(self) -> List<Int> { @game.studs.map(stud => stud.cash) }

fn Play.who_has_bid(self) -> List<Bool> {
  List.filled_by(@game.studs.size, stud => @game.has_bid(stud))
}

fn Play.bulls_of(self, stud: StudId) -> List<Int> {
  @game.owners.filter_map((bull, owner) => if owner == stud { Int(bull) } else { none }).sorted()
}

// The `bidders`, `top_bid` and `paid` of a lot in this year's catalog.
fn Play.figures(self, bull: Int) -> (Int, Int?, Int?) {
  lot = @game.lots_on_sale().first_where(lot => Int(lot.bull) == bull) else panic("he's on sale")
  Demand { bidders, top_bid } = @game.demand_for(lot)
  (bidders, top_bid, @game.paid_for(lot))
}

fn Play.shows_no_demand(self) -> Bool {
  @game.lots_on_sale().all(lot => @game.demand_for(lot) == Demand { bidders: 0, top_bid: none })
}

test "a sheet costs nothing, may be for more than the stud has, and replaces its last" {
  var play = at_auction()
  play.bid(bo, [(8, 2000)], budget: 3000)
  play.bid(cy, [(9, 10_000_000), (8, 500)])
  play.bid(bo, [])
  expect play.who_has_bid() == [true, true, false] and play.cash() == [50_000, 50_000, 50_000]
  expect play.game.sealed is some(box)
    and box.open() == [sheet_of([]), sheet_of([(9, 10_000_000), (8, 500)]), none]
  expect play.game.buy(di, BullId(each(10, 0))) fails :bidding_open
}

test "a stud bid more for another bull only if the amount is larger than its winning one" {
  var play = at_auction()
  play.bid(bo, [(8, 3000), (9, 3001), (10, 3000)], budget: 3000)
  play.hammer()
  expect play.outcomes(bo, 1) == [:won, :over_budget, :over_budget]

  (won, lost) = (play.game.lots[0], play.game.lots[2])
  expect [9, 10, 11].filter(bull => play.game.bid_more_for(bo, BullId(bull), than: won)) == [9]
  expect not play.game.bid_more_for(bo, BullId(9), than: lost)
}

test "a refused sheet leaves the earlier one standing" {
  var play = at_auction()
  play.bid(bo, [(8, 600)])
  before = play.game
  expect play.bid(bo, [(9, 999)]) fails :bid_too_low
  expect play.bid(bo, [(9, 999), (0, 600)]) fails :not_on_sale
  expect play.game == before
}

test "bidding opens afresh in each year of an auction game, and never in a first-come one" {
  sale = each(SaleMethod.all)
  var play = enrolled(studs: 1, sale: sale)
  expect not play.game.is_bidding()
  expect play.bid(bo, []) fails :not_playing
  for year in 1..=10 {
    play.advance()
    expect play.game.is_bidding() == (sale is :auction) and not play.game.has_bid(bo)
    if sale is :auction {
      play.bid(bo, [])
      if year > 1 { expect play.bid(bo, [(8, 50_000)]) fails :not_on_sale }
    } else {
      expect play.bid(bo, [(0, 0)]) fails :bidding_closed
    }
  }

  play.advance()
  expect not play.game.is_bidding()
  expect play.bid(bo, []) fails :not_playing
}

test "the highest bid wins, and after the hammer the other lots sell at their asking price" {
  var play = at_auction()
  play.bid(bo, [(8, 2000)])
  play.bid(cy, [(8, 2500), (9, 1000)])
  play.hammer()
  expect play.outcomes(bo) == [:outbid] and play.bulls_of(cy) == [8, 9]
  expect play.who_has_bid() == [true, true, false]

  _ = play.game.buy(di, BullId(10))
  expect play.game.buy(di, BullId(8)) fails :already_sold
  expect play.cash() == [50_000, 46_500, 47_000]
  _ = play.game.order_trial(cy, BullId(8), :ashdown, 1)
  expect play.bid(di, []) fails :bidding_closed
  expect play.hammer() fails :bidding_closed
}

test "bids are taken by premium, and three wins are all of a year's purchases" {
  var play = at_auction()
  play.bid(bo, [(11, 5100), (10, 3200), (9, 1300), (8, 900)])
  play.bid(cy, [(11, 5000)])
  play.hammer()
  expect play.outcomes(bo) == [:limit_reached, :won, :won, :won]
  expect play.bulls_of(bo) == [8, 9, 10] and play.bulls_of(cy) == [11]
  expect play.cash() == [44_600, 45_000, 50_000]
  expect play.game.buy(bo, BullId(12)) fails :too_many_purchases
}

test "a budget skips the bids that don't fit, and doesn't outlast the auction" {
  var play = at_auction()
  play.bid(bo, [(10, 4000), (9, 1500), (8, 1000)], budget: 5000)
  play.hammer()
  expect play.outcomes(bo) == [:won, :over_budget, :won] and play.cash()[bo] == 45_000
  _ = play.game.buy(bo, BullId(9))
  expect play.cash()[bo] == 44_000
  expect play.game.lots[..4].map(lot => play.game.paid_for(lot)) == [1000, 1000, 4000, none]
}

test "equal premiums go to a different stud each year, in whatever order the sheets came" {
  var play = at_auction()
  for stud in each([0, 1, 2], [0, 2, 1], [1, 0, 2], [1, 2, 0], [2, 0, 1], [2, 1, 0]) {
    play.bid(stud, [(8, 700)])
  }

  play.hammer()
  expect play.bulls_of(bo) == [8]
  for (bidders, winner) in [(3, cy), (2, bo)] {
    play.advance()
    lot = play.game.lots_on_sale()[0]
    for stud in 0..bidders { play.bid(stud, [(Int(lot.bull), lot.price)]) }
    play.hammer()
    expect play.game.owners.get(lot.bull) == winner
  }
}

test "one stud's equal premiums go in its sheet's order" {
  var play = at_auction()
  play.bid(bo, [(10, 3000), (8, 500), (11, 5000), (9, 1000)])
  play.hammer()
  expect play.outcomes(bo) == [:won, :won, :won, :limit_reached]
}

test "ending a year settles its auction, by the cash that each stud has then" {
  var play = at_auction()
  play.bid(bo, [(8, 48_000), (9, 3000)])
  play.bid(cy, [(9, 1000)])
  play.advance()
  expect play.outcomes(bo) == [:won, :not_enough_cash] and play.cash()[bo] == 2000
  expect play.bulls_of(bo) == [8] and play.bulls_of(cy) == [9]
  expect play.game.is_bidding() and play.who_has_bid() == [false, false, false]

  lot = play.game.lots_on_sale().first_where(lot => lot.price <= 2000) else panic("one is cheap")
  play.bid(bo, [(Int(lot.bull), 2000)])
  expect play.game.order_trial(bo, BullId(8), :ashdown, 1).fee() == 260
  play.hammer()
  expect play.outcomes(bo, year: 2) == [:not_enough_cash]
}

test "what farmers pay as a year ends comes too late for that year's bids" {
  var play = at_auction(studs: 1)
  play.bid(bo, [(8, 500), (9, 1000), (10, 3000)])
  play.hammer()
  for bull in 8..=10 { _ = play.game.order_trial(bo, BullId(bull), :ashdown, 30) }
  play.advance(3)

  cash = play.cash()[bo]
  play.bid(bo, [(Int(play.game.lots_on_sale()[0].bull), cash + 1)])
  play.advance()
  expect play.outcomes(bo, year: 4) == [:not_enough_cash] and play.cash()[bo] > cash
}

test "the hammer shows how many studs bid for each lot, and the top bid" {
  var play = at_auction()
  play.bid(bo, [(8, 2000)])
  play.bid(cy, [(8, 2500), (9, 1000)])
  play.bid(di, [])
  expect play.shows_no_demand()

  play.hammer()
  expect play.figures(8) == (2, 2500, 2500)
  expect play.figures(9) == (1, 1000, 1000)
  expect play.figures(10) == (0, none, none)
}

test "a bid that its stud couldn't pay is still the top bid" {
  var play = at_auction()
  play.bid(bo, [(8, 60_000)])
  play.bid(cy, [(8, 700)])
  play.hammer()
  expect play.outcomes(bo) == [:not_enough_cash] and play.bulls_of(cy) == [8]
  expect play.figures(8) == (2, 60_000, 700)
}

test "an unsold lot may have bidders, and a purchase isn't a bid" {
  var play = at_auction()
  play.bid(bo, [(10, 4000), (9, 1500), (8, 1000)], budget: 5000)
  play.hammer()
  expect play.outcomes(bo)[1] is :over_budget and play.figures(9) == (1, 1500, none)

  for bull in [9, 11] { _ = play.game.buy(di, BullId(bull)) }
  expect play.figures(9) == (1, 1500, 1000)
  expect play.figures(11) == (0, none, 5000)
}

test "a sheet that was replaced or refused adds no demand" {
  var play = at_auction()
  play.bid(bo, [(8, 9000), (9, 1200)])
  play.bid(bo, [(8, 600)])
  expect play.bid(bo, [(8, 7000), (9, 999)]) fails :bid_too_low
  play.hammer()
  expect play.figures(8) == (1, 600, 600)
  expect play.figures(9) == (0, none, none)
}

test "equal bids each count, and only in their own year" {
  var play = at_auction()
  for stud in [bo, cy, di] { play.bid(stud, [(8, 700)]) }
  play.hammer()
  expect play.figures(8) == (3, 700, 700)

  play.advance()
  play.hammer()
  expect play.shows_no_demand()
}

test "a first-come game's lots have no demand" {
  var play = started(studs: 3)
  play.game.lots[0].price = 500
  expect play.shows_no_demand()
  _ = play.game.buy(bo, BullId(8))
  expect play.figures(8) == (0, none, 500)
}

// For the tests of changes.stet, whose helpers are in game.tests. Bo is the first stud.
fn with_two_sheets() -> Game {
  var play = at_auction()
  play.bid(bo, [(8, 2000)], budget: 1999)
  play.bid(cy, [(8, 1500)])
  play.game
}

test "a trainee's change can't touch another's sheet, close the bidding or buy while it's open" {
  before = with_two_sheets()
  expect first_stud_may(before, game => game.bid(bo, sheet_of([])))
  expect not first_stud_may(before, game => game.bid(each(cy, di), sheet_of([])))
  expect not first_stud_may(before, game => game.sealed = none)
  expect not first_stud_may(before, game => game.sale = :first_come)
  expect not first_stud_may(before, game => game.owners[BullId(9)] = bo)
  expect not first_stud_may(before, game => game.auctions.push(Auction { year: 1, sheets: [] }))
}

// The edit follows a hammer at which Bo was over his budget, and Cy won.
fn hammer_may(make_edit: fn(edit Game)) -> Bool {
  instructor_may(with_two_sheets(), game => {
    game.hammer(1)
    make_edit(edit game)
  })
}

test "an instructor's hammer takes just the winning bids, and gives just those bulls" {
  expect hammer_may(_ => {})
  expect not hammer_may(game => game.studs[each(bo, cy)].cash += each(-1, 1))
  expect not hammer_may(game => game.owners[BullId(each(8, 9))] = bo)
  expect not hammer_may(game => game.sale = :first_come)
}

test "an instructor's change can't alter or drop a sheet, or open the bidding again" {
  expect not hammer_may(game => game.auctions[0].sheets[bo] = none)
  expect not hammer_may(game => game.auctions[0].sheets[each(bo, di)] = sheet_of([(8, 2000)]))
  expect not hammer_may(game => game.auctions[0].sheets[bo] = sheet_of([(8, 2001)], 1999))
  expect not hammer_may(game => game.auctions[0].year = 2)
  expect not hammer_may(game => game.sealed = SealedBox(3))

  before = with_two_sheets()
  expect not instructor_may(before, game => game.sealed = none)
  expect not instructor_may(before, game => game.bid(di, sheet_of([])))
  expect not instructor_may(before, game => game.year = 2)
}

// One bid, for the plain auctioneer below.
data Offer { stud: Int, bull: Int, amount: Int, asked: Int, outcome: Outcome? = none }

// README.md's rules, done slowly and without a sort. Each stud's offers are in its sheet's order.
fn settle_plainly(edit offers: List<Offer>, budgets: [Dollars?], cash: [Int], year: Int) {
  while next_offer(offers, cash.size, year) is some(at) {
    Offer { stud, bull, amount, .. } = offers[at]
    won = offers.filter(offer => offer.outcome == :won)
    paid = won.filter(offer => offer.stud == stud).map(offer => offer.amount)
    offers[at].outcome = if won.any(offer => offer.bull == bull) {
      :outbid
    } else if paid.size == 3 {
      :limit_reached
    } else if budgets[stud] is some(budget) and paid.sum() + amount > budget {
      :over_budget
    } else if paid.sum() + amount > cash[stud] {
      :not_enough_cash
    } else {
      :won
    }
  }
}

fn next_offer(offers: [Offer], studs: Int, year: Int) -> Int? {
  waiting = offers.filter(offer => offer.outcome is none)
  largest = try waiting.map(offer => offer.amount - offer.asked).max()
  for step in 0..studs {
    found = offers.find_where(offer => {
      offer.outcome is none
        and offer.amount - offer.asked == largest
        and offer.stud == (year - 1 + step) % studs
    })

    if found is not none { return found }
  }

  none
}

// Few lots and round numbers make for many ties, and many bids that only just fit.
test "an auction ends as a plain one does, in whatever order its sheets came" (seed: u16) {
  var rng = random.new(seed), play = at_auction(studs: rng.between(1, 5))
  play.advance(rng.below(10))
  for edit lot in play.game.lots { lot.price = 500 * rng.between(1, 3) }
  for edit stud in play.game.studs { stud.cash = 500 * rng.below(15) }

  (year, cash) = (play.game.year, play.cash())
  var offers = List<Offer>(), budgets = List<Dollars?>()
  for stud in 0..cash.size {
    budgets.push(if rng.below(2) == 0 { none } else { 500 * rng.below(12) })
    for Lot { bull, price, .. } in play.game.lots_on_sale()[..7] {
      if rng.below(3) == 0 { continue }
      offers.push(Offer { stud, bull: Int(bull), amount: price + 500 * rng.below(3), asked: price })
    }
  }

  var arrivals = List.filled_by(cash.size, stud => stud)
  rng.shuffle(edit arrivals)
  rng.shuffle(edit offers)
  for stud in arrivals {
    own = offers.filter(offer => offer.stud == stud)
    play.bid(stud, own.map(offer => (offer.bull, offer.amount)), budgets[stud])
  }

  expect play.shows_no_demand()
  play.hammer()
  settle_plainly(edit offers, budgets, cash, year)
  for stud in arrivals {
    own = offers.filter(offer => offer.stud == stud)
    won = own.filter(offer => offer.outcome == :won)
    expect play.outcomes(stud, year) == own.filter_map(offer => offer.outcome)
    expect play.bulls_of(stud) == won.map(offer => offer.bull).sorted()
    expect play.cash()[stud] == cash[stud] - won.sum(offer => offer.amount)
  }

  for lot in play.game.lots_on_sale() {
    for_him = offers.filter(offer => offer.bull == Int(lot.bull))
    (bidders, top_bid, paid) = play.figures(Int(lot.bull))
    expect bidders == Set.of(for_him.map(offer => offer.stud)).size
    expect top_bid == for_him.map(offer => offer.amount).max()
    if paid is some(amount) {
      expect bidders >= 1 and top_bid is some(top) and top >= amount
    }
  }
}
