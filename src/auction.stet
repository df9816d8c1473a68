// Selling a year's catalog by sealed bids.
part of game

pub fn Game.is_bidding(self) -> Bool { @sealed is not none }

// It's none until that year's hammer, or if the stud sent nothing.
pub fn Game.published_sheet(self, year: Year, stud: StudId) -> Sheet? {
  auction = try @auctions.first_where(auction => auction.year == year)
  auction.sheets[stud]
}

// Whether the stud has sent a sheet this year.
pub fn Game.has_bid(self, stud: StudId) -> Bool {
  if @sealed is some(box) { return box.has_sheet(stud) }
  @published_sheet(@year, stud) is not none
}

// What a lot's buyer paid: the winning bid, or else the asking price. It's none if he's unsold.
pub fn Game.paid_for(self, lot: Lot) -> Int? {
  buyer = try @owners.get(lot.bull)
  @winning_bid(buyer, lot) else lot.price
}

fn Game.winning_bid(self, stud: StudId, lot: Lot) -> Int? {
  sheet = try @published_sheet(lot.year, stud)
  (try sheet.bids.first_where(bid => bid.bull == lot.bull and bid.outcome == :won)).amount
}

// Whether the stud won the lot `than` at auction, and had bid a larger amount for this bull.
pub fn Game.bid_more_for(self, stud: StudId, bull: BullId, than: Lot) -> Bool {
  @winning_bid(stud, than) is some(paid)
    and @published_sheet(than.year, stud) is some(sheet)
    and sheet.bids.any(bid => bid.bull == bull and bid.amount > paid)
}

// How many studs bid for a lot, and the largest amount, whatever came of their bids.
pub data Demand { bidders: Int, top_bid: Int? }

// Only published sheets count. Until the hammer, either figure would give away what's sealed.
pub fn Game.demand_for(self, lot: Lot) -> Demand {
  spec published = @sheets_published_in(lot.year)

  // Each stud has one slot, so it counts once at most.
  claim result.bidders == published.count(slot => {
    slot is some(sheet) and sheet.bids.any(bid => bid.bull == lot.bull)
  })

  // The top bid is one that was made for him, and none was higher.
  claim if result.top_bid is some(top) { is_offered(published, lot.bull, top) }
  claim every amount: Int {
    if is_offered(published, lot.bull, amount) { result.top_bid is some(top) and top >= amount }
  }

  // A bull who was won never looks unwanted, or as if he sold for more than anyone bid.
  claim if @owners.get(lot.bull) is some(buyer) and is_won_by(buyer, lot.bull, published) {
    result.bidders >= 1
      and result.top_bid is some(top)
      and @paid_for(lot) is some(paid)
      and top >= paid
  }

  sheets: [Sheet?] = @auctions.first_where(auction => auction.year == lot.year)?.sheets else []
  amounts = sheets.filter_map(slot => (try slot).top_bid_for(lot.bull))
  Demand { bidders: amounts.size, top_bid: amounts.max() }
}

spec fn Game.sheets_published_in(self, year: Year) -> [Sheet?] {
  at = @auctions.find_where(auction => auction.year == year) else return []
  @auctions[at].sheets
}

spec fn is_offered(sheets: [Sheet?], bull: BullId, amount: Int) -> Bool {
  any slot in sheets {
    slot is some(sheet) and any bid in sheet.bids { bid.bull == bull and bid.amount == amount }
  }
}

// Replaces any sheet that the stud has sent this year.
pub fn Game.bid(edit self, stud: StudId, sheet: Sheet) {
  require sheet.is_unsettled()
  claim if fails { identical(self, old self) } else { changes.is_move_by(stud, old self, self) }
  claim every book: Herdbook {
    if (old self).is_sound(book) { @is_sound(book) }
  }

  // Nothing of the sheet goes anywhere but in the box, so it costs nothing.
  claim identical(self, Game { ..old self, sealed: @sealed })
  claim if succeeds { @sealed is some(box) and box.open()[stud] == sheet }

  @check_playing()
  edit box = @sealed else fail Refusal.bidding_closed
  premiums = sheet.bids.map(bid => premium(bid, @lots, @year) else fail Refusal.not_on_sale)
  if premiums.any(premium => premium < 0) { fail Refusal.bid_too_low }
  box.put(stud, sheet)
}

// Nothing calls this. It proves that two studs' sheets leave the very same game whichever comes
// first, and whether or not they're refused. So no auction can depend on the order.
pub fn order_of_sheets_changes_nothing(
  game: Game,
  a: (StudId, Sheet),
  b: (StudId, Sheet),
) -> ProofOnly<Bool> fails nothing {
  claim result

  a_first = game.after_sending(a).after_sending(b)
  b_first = game.after_sending(b).after_sending(a)
  proof_only(a.0 == b.0 or identical(a_first, b_first))
}

fn Game.after_sending(self, sent: (StudId, Sheet)) -> Game {
  var game = copy self
  game.bid(sent.0, sent.1) catch _ {}
  game
}

// How far a bid is over the asking price. It's none if the bull isn't in that year's catalog.
fn premium(bid: Bid, lots: [Lot], year: Year) -> Int? {
  lot = try lots.last_where(lot => lot.bull == bid.bull and lot.year == year)
  bid.amount - lot.price
}

pub fn Game.hammer(edit self, year: Year) {
  claim if fails {
    identical(self, old self)
  } else {
    year == @year and identical(self, (old self).settled())
  }

  claim changes.is_instructors_step(old self, self)
  claim every book: Herdbook {
    if (old self).is_sound(book) { @is_sound(book) }
  }

  @check_year(year)
  if not @is_bidding() { fail Refusal.bidding_closed }
  self = @settled()
}

// The game as it is once any open auction has been settled.
pub fn Game.settled(self) -> Game {
  claim identical(result, Game {
    ..self,
    studs: result.studs,
    owners: result.owners,
    sealed: none,
    auctions: result.auctions,
  })

  claim changes.is_instructors_step(self, result)
  claim if @sealed is some(box) {
    result.auctions.last() is some(auction)
      and result.auctions == @auctions + [auction]
      and auction.year == @year
      and changes.are_as_sent(auction.sheets, box.open())
      and are_charged(@studs, result.studs, auction.sheets)
      and are_handed_over(@owners, result.owners, auction.sheets)
  } else {
    identical(result, self)
  }

  box = @sealed else return self
  var studs = copy @studs, owners = copy @owners, opened = copy box.open()
  for Turn { stud, at, .. } in turns(opened, @lots, @year) {
    invariant changes.are_as_sent(opened, box.open())
    invariant are_charged(@studs, studs, opened)
    invariant are_handed_over(@owners, owners, opened)

    edit sheet = opened[stud] else panic("a turn is for a bid on a sheet")
    bid = sheet.bids[at]
    if bid.outcome is not none { panic("each bid has one turn") }

    outcome = outcome_of(bid, sheet, studs[stud].cash, owners.has(bid.bull))
    sheet.bids[at].outcome = outcome
    if outcome is :won {
      studs[stud].cash -= bid.amount
      owners[bid.bull] = stud
    }
  }

  prove every bull, owner in owners { @owners.has(bull) or is_won_by(owner, bull, opened) }
  auctions = copy @auctions + [Auction { year: @year, sheets: opened }]
  Game { ..copy self, studs, owners, sealed: none, auctions }
}

// Each stud pays just its winning bids. There are three at most, and they're within its budget and
// its cash.
spec fn are_charged(before: [Stud], after: [Stud], opened: [Sheet?]) -> Bool {
  after.size == before.size and opened.size == before.size and every id, was in before {
    after[id].name == was.name and 0 <= after[id].cash and match opened[id] {
      some(sheet) => was.cash - after[id].cash == winning_total(sheet.bids)
        and sheet.bids.count(bid => bid.outcome == :won) <= 3
        and if sheet.budget is some(budget) { was.cash - after[id].cash <= budget }
      none => after[id].cash == was.cash
    }
  }
}

spec fn winning_total(bids: [Bid]) -> Int {
  bids.sum(bid => if bid.outcome == :won { Int(bid.amount) } else { 0 })
}

// A stud gains a bull if it has a winning bid for him, and only then. Nobody loses one.
spec fn are_handed_over(
  before: Map<BullId, StudId>,
  after: Map<BullId, StudId>,
  opened: [Sheet?],
) -> Bool {
  (every bull, owner in before { after.get(bull) == owner }) and every bull: BullId, stud: StudId {
    is_won_by(stud, bull, opened) == (after.get(bull) == stud and not before.has(bull))
  }
}

spec fn is_won_by(stud: StudId, bull: BullId, opened: [Sheet?]) -> Bool {
  opened.get(stud) is some(some(sheet))
    and any bid in sheet.bids { bid.bull == bull and bid.outcome == :won }
}

// `at` is the bid's position on its stud's sheet.
data Turn { stud: StudId, at: Size, premium: Int }

// The order in which the bids are taken. Each year, the next stud comes first among equal premiums.
fn turns(opened: [Sheet?], lots: [Lot], year: Year) -> List<Turn> {
  var all = List<Turn>()
  for stud, slot in opened {
    sheet = slot else continue
    for at, bid in sheet.bids {
      over = premium(bid, lots, year) else panic("a sheet names only its year's lots")
      all.push(Turn { stud, at, premium: over })
    }
  }

  all.sorted_by(turn => (-turn.premium, (turn.stud - (year - 1)).floor_mod(opened.size), turn.at))
}

// `sheet` has the outcomes of the stud's bids that have had their turns.
fn outcome_of(bid: Bid, sheet: Sheet, cash: Int, is_sold: Bool) -> Outcome {
  if is_sold { return :outbid }
  if sheet.wins() >= purchases_per_year { return :limit_reached }
  if sheet.budget is some(budget) and bid.amount > budget - sheet.spent() { return :over_budget }
  if bid.amount > cash { return :not_enough_cash }
  :won
}
