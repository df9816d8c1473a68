// Looking up what came of an auction. These read only the sheets that a hammer has published.
part of game

// It's none until that year's hammer.
fn Game.auction_in(self, year: Year) -> read Auction? {
  @auctions.first_where(auction => auction.year == year)
}

// It's none until that year's hammer, or if the stud sent nothing.
pub fn Game.published_sheet(self, year: Year, stud: StudId) -> Sheet? {
  (try @auction_in(year)).sheets[stud]
}

// What a lot's buyer paid: the winning bid, or else the asking price. It's none if he's unsold.
pub fn Game.paid_for(self, lot: Lot) -> Int? {
  buyer = try @owners.get(lot.bull)
  @winning_bid(buyer, lot) else lot.price
}

fn Game.winning_bid(self, stud: StudId, lot: Lot) -> Int? {
  sheet = try @published_sheet(lot.year, stud)
  (try sheet.bids.first_where(bid => bid.bull == lot.bull and bid.outcome == :won)).amount
}

// Whether the stud won the lot `than` at auction, and had bid a larger amount for this bull.
pub fn Game.bid_more_for(self, stud: StudId, bull: BullId, than: Lot) -> Bool {
  @winning_bid(stud, than) is some(paid)
    and @published_sheet(than.year, stud) is some(sheet)
    and sheet.bids.any(bid => bid.bull == bull and bid.amount > paid)
}

// How many studs bid for a lot, and the largest amount, whatever came of their bids.
pub data Demand { bidders: Int, top_bid: Int? }

// Only published sheets count. Until the hammer, either figure would give away what's sealed.
pub fn Game.demand_for(self, lot: Lot) -> Demand {
  spec published = @sheets_published_in(lot.year)

  // Each stud has one slot, so it counts once at most.
  claim result.bidders == published.count(slot => {
    slot is some(sheet) and sheet.bids.any(bid => bid.bull == lot.bull)
  })

  // The top bid is one that was made for him, and none was higher.
  claim if result.top_bid is some(top) { is_offered(published, lot.bull, top) }
  claim every amount: Int {
    if is_offered(published, lot.bull, amount) { result.top_bid is some(top) and top >= amount }
  }

  // A bull who was won never looks unwanted, or as if he sold for more than anyone bid.
  claim if @owners.get(lot.bull) is some(buyer) and is_won_by(buyer, lot.bull, published) {
    result.bidders >= 1
      and result.top_bid is some(top)
      and @paid_for(lot) is some(paid)
      and top >= paid
  }

  sheets: [Sheet?] = @auction_in(lot.year)?.sheets else []
  amounts = sheets.filter_map(slot => (try slot).top_bid_for(lot.bull))
  Demand { bidders: amounts.size, top_bid: amounts.max() }
}
