// Selling a year's catalog by sealed bids.
part of game

pub fn Game.is_bidding(self) -> Bool { @sealed is not none }

pub fn Game.has_bid(self, stud: StudId) -> Bool { @sealed is some(box) and box.has_sheet(stud) }

// Replaces any sheet that the stud has sent this year.
pub fn Game.bid(edit self, stud: StudId, sheet: Sheet) {
  @check_playing()
  edit box = @sealed else fail Refusal.bidding_closed
  premiums = sheet.bids.map(bid => premium(bid, @lots, @year) else fail Refusal.not_on_sale)
  if premiums.any(premium => premium < 0) { fail Refusal.bid_too_low }
  box.put(stud, sheet)
}

// How far a bid is over the asking price. It's none if the bull isn't in that year's catalog.
fn premium(bid: Bid, lots: [Lot], year: Year) -> Int? {
  lot = try lots.last_where(lot => lot.bull == bid.bull and lot.year == year)
  bid.amount - lot.price
}
