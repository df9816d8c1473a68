// Taking the studs' sealed sheets for a year's catalog. auction_hammer.stet settles them.
part of game

pub fn Game.is_bidding(self) -> Bool { @sealed is not none }

// Whether the stud has sent a sheet this year.
pub fn Game.has_bid(self, stud: StudId) -> Bool {
  if @sealed is some(box) { return box.has_sheet(stud) }
  @published_sheet(@year, stud) is not none
}

// Replaces any sheet that the stud has sent this year.
pub fn Game.bid(edit self, stud: StudId, sheet: Sheet) {
  proved require sheet.is_unsettled()
  claim if fails { identical(self, old self) } else { changes.is_move_by(stud, old self, self) }
  claim every book: Herdbook {
    if (old self).is_sound(book) { @is_sound(book) }
  }

  // Nothing of the sheet goes anywhere but in the box, so it costs nothing.
  claim identical(self, Game { ..old self, sealed: @sealed })
  claim if succeeds { @sealed is some(box) and box.open()[stud] == sheet }

  @check_playing()
  edit box = @sealed else fail Refusal.bidding_closed
  premiums = sheet.bids.map(bid => premium(bid, @lots, @year) else fail Refusal.not_on_sale)
  if premiums.any(premium => premium < 0) { fail Refusal.bid_too_low }
  box.put(stud, sheet)
}

// How far a bid is over the asking price. It's none if the bull isn't in that year's catalog.
fn premium(bid: Bid, lots: [Lot], year: Year) -> Int? {
  lot = try lots.last_where(lot => lot.bull == bid.bull and lot.year == year)
  bid.amount - lot.price
}

// Nothing calls this. It proves that two studs' sheets leave the very same game whichever comes
// first, and whether or not they're refused. So no auction can depend on the order.
pub fn order_of_sheets_changes_nothing(
  game: Game,
  a: (StudId, Sheet),
  b: (StudId, Sheet),
) -> ProofOnly<Bool> fails nothing {
  claim result

  a_first = game.after_sending(a).after_sending(b)
  b_first = game.after_sending(b).after_sending(a)
  proof_only(a.0 == b.0 or identical(a_first, b_first))
}

fn Game.after_sending(self, sent: (StudId, Sheet)) -> Game {
  require sent.1.is_unsettled()

  var game = copy self
  game.bid(sent.0, sent.1) catch _ {}
  game
}
