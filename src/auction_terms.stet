// The terms of the auction's claims. Nothing here is built.
part of game

// Each stud pays just its winning bids. There are three at most, and they're within its budget and
// its cash.
spec fn are_charged(before: [Stud], after: [Stud], opened: [Sheet?]) -> Bool {
  after.size == before.size and opened.size == before.size and every id, was in before {
    after[id].name == was.name and 0 <= after[id].cash and match opened[id] {
      some(sheet) => was.cash - after[id].cash == winning_total(sheet.bids)
        and sheet.bids.count(bid => bid.outcome == :won) <= 3
        and if sheet.budget is some(budget) { was.cash - after[id].cash <= budget }
      none => after[id].cash == was.cash
    }
  }
}

spec fn winning_total(bids: [Bid]) -> Int {
  bids.sum(bid => if bid.outcome == :won { Int(bid.amount) } else { 0 })
}

// A stud gains a bull if it has a winning bid for him, and only then. Nobody loses one.
spec fn are_handed_over(
  before: Map<BullId, StudId>,
  after: Map<BullId, StudId>,
  opened: [Sheet?],
) -> Bool {
  (every bull, owner in before { after.get(bull) == owner }) and every bull: BullId, stud: StudId {
    is_won_by(stud, bull, opened) == (after.get(bull) == stud and not before.has(bull))
  }
}

spec fn is_won_by(stud: StudId, bull: BullId, opened: [Sheet?]) -> Bool {
  opened.get(stud) is some(some(sheet))
    and any bid in sheet.bids { bid.bull == bull and bid.outcome == :won }
}

spec fn Game.sheets_published_in(self, year: Year) -> [Sheet?] {
  at = @auctions.find_where(auction => auction.year == year) else return []
  @auctions[at].sheets
}

spec fn is_offered(sheets: [Sheet?], bull: BullId, amount: Int) -> Bool {
  any slot in sheets {
    slot is some(sheet) and any bid in sheet.bids { bid.bull == bull and bid.amount == amount }
  }
}
