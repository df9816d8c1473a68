import ./sheets { Dollars }

const bo = 0
const cy = 1
const di = 2

// Year 1 of an auction game, in which bulls 8 to 11 ask $500, $1,000, $3,000 and $5,000.
fn at_auction(studs: Size = 3) -> Table {
  var play = enrolled(studs, sale: :auction)
  play.advance()
  for at, price in [500, 1000, 3000, 5000] { play.game.lots[at].price = price }
  play
}

// Each bid is a bull and an amount.
fn sheet_of(bids: [(Int, Int)], budget: Dollars? = none) -> Sheet {
  Sheet { budget, bids: bids.map(((bull, amount)) => Bid { bull: BullId(bull), amount }) }
}

fn Table.bid(edit self, stud: StudId, bids: [(Int, Int)], budget: Dollars? = none) {
  @game.bid(stud, sheet_of(bids, budget))
}

fn Table.cash(self) -> List<Int> { @game.studs.map(stud => stud.cash) }

fn Table.who_has_bid(self) -> List<Bool> {
  List.filled_by(@game.studs.size, stud => @game.has_bid(stud))
}

test "a sheet costs nothing, may be for more than the stud has, and replaces its last" {
  var play = at_auction()
  play.bid(bo, [(8, 2000)], budget: 3000)
  play.bid(cy, [(9, 10_000_000), (8, 500)])
  play.bid(bo, [])
  expect play.who_has_bid() == [true, true, false] and play.cash() == [50_000, 50_000, 50_000]
  expect play.game.sealed is some(box)
    and box.open() == [sheet_of([]), sheet_of([(9, 10_000_000), (8, 500)]), none]
  expect play.game.buy(di, BullId(each(10, 0))) fails :bidding_open
}

test "a refused sheet leaves the earlier one standing" {
  var play = at_auction()
  play.bid(bo, [(8, 600)])
  before = play.game
  expect play.bid(bo, [(9, 999)]) fails :bid_too_low
  expect play.bid(bo, [(9, 999), (0, 600)]) fails :not_on_sale
  expect play.game == before
}

test "bidding opens afresh in each year of an auction game, and never in a first-come one" {
  sale = each(SaleMethod.all)
  var play = enrolled(1, sale: sale)
  expect not play.game.is_bidding()
  expect play.bid(bo, []) fails :not_playing
  for year in 1..=10 {
    play.advance()
    expect play.game.is_bidding() == (sale is :auction) and not play.game.has_bid(bo)
    if sale is :auction {
      play.bid(bo, [])
      if year > 1 { expect play.bid(bo, [(8, 50_000)]) fails :not_on_sale }
    } else {
      expect play.bid(bo, [(0, 0)]) fails :bidding_closed
    }
  }

  play.advance()
  expect not play.game.is_bidding()
  expect play.bid(bo, []) fails :not_playing
}

// Whether a rule of changes.stet allows an edit, once Bo and Cy have bid for bull 8.
fn passes_in_auction(rule: fn(Game, Game) -> Bool, make_edit: fn(edit Game)) -> Bool {
  var play = at_auction()
  play.bid(bo, [(8, 2000)], budget: 1999)
  play.bid(cy, [(8, 1500)])
  var after = copy play.game
  make_edit(edit after)
  rule(play.game, after)
}

fn bo_may(make_edit: fn(edit Game)) -> Bool {
  passes_in_auction((before, after) => changes.is_move_by(bo, before, after), make_edit)
}

test "a trainee's change can't touch another's sheet, close the bidding or buy while it's open" {
  expect bo_may(game => game.bid(bo, sheet_of([])))
  expect not bo_may(game => game.bid(each(cy, di), sheet_of([])))
  expect not bo_may(game => game.sealed = none)
  expect not bo_may(game => game.sale = :first_come)
  expect not bo_may(game => game.owners[BullId(9)] = bo)
}
