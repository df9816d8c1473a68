// Selling a year's catalog by sealed bids.
part of game

pub fn Game.is_bidding(self) -> Bool { @sealed is not none }

// It's none until that year's hammer, or if the stud sent nothing.
pub fn Game.published_sheet(self, year: Year, stud: StudId) -> Sheet? {
  auction = try @auctions.first_where(auction => auction.year == year)
  auction.sheets[stud]
}

// Whether the stud has sent a sheet this year.
pub fn Game.has_bid(self, stud: StudId) -> Bool {
  if @sealed is some(box) { return box.has_sheet(stud) }
  @published_sheet(@year, stud) is not none
}

// What a lot's buyer paid: the winning bid, or else the asking price. It's none if he's unsold.
pub fn Game.paid_for(self, lot: Lot) -> Int? {
  buyer = try @owners.get(lot.bull)
  @winning_bid(buyer, lot) else lot.price
}

fn Game.winning_bid(self, stud: StudId, lot: Lot) -> Int? {
  sheet = try @published_sheet(lot.year, stud)
  (try sheet.bids.first_where(bid => bid.bull == lot.bull and bid.outcome == :won)).amount
}

// Replaces any sheet that the stud has sent this year.
pub fn Game.bid(edit self, stud: StudId, sheet: Sheet) {
  @check_playing()
  edit box = @sealed else fail Refusal.bidding_closed
  premiums = sheet.bids.map(bid => premium(bid, @lots, @year) else fail Refusal.not_on_sale)
  if premiums.any(premium => premium < 0) { fail Refusal.bid_too_low }
  box.put(stud, sheet)
}

// How far a bid is over the asking price. It's none if the bull isn't in that year's catalog.
fn premium(bid: Bid, lots: [Lot], year: Year) -> Int? {
  lot = try lots.last_where(lot => lot.bull == bid.bull and lot.year == year)
  bid.amount - lot.price
}

pub fn Game.hammer(edit self, year: Year) {
  @check_year(year)
  if not @is_bidding() { fail Refusal.bidding_closed }
  self = @settled()
}

// The game as it is once any open auction has been settled.
pub fn Game.settled(self) -> Game {
  box = @sealed else return self
  var game = copy self, opened = copy box.open()
  for Turn { stud, at, .. } in turns(opened, @lots, @year) {
    edit sheet = opened[stud] else panic("a turn is for a bid on a sheet")
    bid = sheet.bids[at]
    if bid.outcome is not none { panic("each bid has one turn") }

    outcome = outcome_of(bid, sheet, game.studs[stud].cash, game.owners.has(bid.bull))
    sheet.bids[at].outcome = outcome
    if outcome is :won {
      game.studs[stud].cash -= bid.amount
      game.owners[bid.bull] = stud
    }
  }

  game.sealed = none
  game.auctions.push(Auction { year: @year, sheets: opened })
  game
}

// `at` is the bid's position on its stud's sheet.
data Turn { stud: StudId, at: Size, premium: Int }

// The order in which the bids are taken. Each year, the next stud comes first among equal premiums.
fn turns(opened: [Sheet?], lots: [Lot], year: Year) -> List<Turn> {
  var all = List<Turn>()
  for stud, slot in opened {
    sheet = slot else continue
    for at, bid in sheet.bids {
      over = premium(bid, lots, year) else panic("a sheet names only its year's lots")
      all.push(Turn { stud, at, premium: over })
    }
  }

  all.sorted_by(turn => (-turn.premium, (turn.stud - (year - 1)).floor_mod(opened.size), turn.at))
}

// `sheet` has the outcomes of the stud's bids that have had their turns.
fn outcome_of(bid: Bid, sheet: Sheet, cash: Int, is_sold: Bool) -> Outcome {
  if is_sold { return :outbid }
  if sheet.wins() >= purchases_per_year { return :limit_reached }
  if sheet.budget is some(budget) and bid.amount > budget - sheet.spent() { return :over_budget }
  if bid.amount > cash { return :not_enough_cash }
  :won
}
