// Settling an auction: who wins each bull, and what they pay.
part of game

pub fn Game.hammer(edit self, year: Year) {
  claim if fails {
    identical(self, old self)
  } else {
    year == @year and identical(self, (old self).settled())
  }

  claim changes.is_instructors_step(old self, self)
  claim every book: Herdbook {
    if (old self).is_sound(book) { @is_sound(book) }
  }

  @check_year(year)
  if not @is_bidding() { fail Refusal.bidding_closed }
  self = @settled()
}

// The game as it is once any open auction has been settled.
pub fn Game.settled(self) -> Game {
  claim identical(result, Game {
    ..self,
    studs: result.studs,
    owners: result.owners,
    sealed: none,
    auctions: result.auctions,
  })

  claim changes.is_instructors_step(self, result)
  claim if @sealed is some(box) {
    result.auctions.last() is some(auction)
      and result.auctions == @auctions + [auction]
      and auction.year == @year
      and changes.are_as_sent(auction.sheets, box.open())
      and are_charged(@studs, result.studs, auction.sheets)
      and are_handed_over(@owners, result.owners, auction.sheets)
  } else {
    identical(result, self)
  }

  box = @sealed else return self
  var studs = copy @studs, owners = copy @owners, opened = copy box.open()
  for Turn { stud, at, .. } in turns(opened, @lots, @year) {
    invariant changes.are_as_sent(opened, box.open())
    invariant are_charged(@studs, studs, opened)
    invariant are_handed_over(@owners, owners, opened)

    edit sheet = opened[stud] else panic("a turn is for a bid on a sheet")
    bid = sheet.bids[at]
    if bid.outcome is not none { panic("each bid has one turn") }

    outcome = outcome_of(bid, sheet, studs[stud].cash, owners.has(bid.bull))
    sheet.bids[at].outcome = outcome
    if outcome is :won {
      studs[stud].cash -= bid.amount
      owners[bid.bull] = stud
    }
  }

  prove every bull, owner in owners { @owners.has(bull) or is_won_by(owner, bull, opened) }
  auctions = copy @auctions + [Auction { year: @year, sheets: opened }]
  Game { ..copy self, studs, owners, sealed: none, auctions }
}

// `at` is the bid's position on its stud's sheet.
data Turn { stud: StudId, at: Size, premium: Int }

// The order in which the bids are taken. Each year, the next stud comes first among equal premiums.
fn turns(opened: [Sheet?], lots: [Lot], year: Year) -> List<Turn> {
  var all = List<Turn>()
  for stud, slot in opened {
    sheet = slot else continue
    for at, bid in sheet.bids {
      over = premium(bid, lots, year) else panic("a sheet names only its year's lots")
      all.push(Turn { stud, at, premium: over })
    }
  }

  all.sorted_by(turn => (-turn.premium, (turn.stud - (year - 1)).floor_mod(opened.size), turn.at))
}

// `sheet` has the outcomes of the stud's bids that have had their turns.
fn outcome_of(bid: Bid, sheet: Sheet, cash: Int, is_sold: Bool) -> Outcome {
  if is_sold { return :outbid }
  if sheet.wins() >= purchases_per_year { return :limit_reached }
  if sheet.budget is some(budget) and bid.amount > budget - sheet.spent() { return :over_budget }
  if bid.amount > cash { return :not_enough_cash }
  :won
}
