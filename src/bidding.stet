// The routes of an auction: sending a sheet, the hammer, and seeing the sheets.
import json { Json }
import server/http { Request, Response, SignedIn }
import server/verbs { Verbs }
import ./access
import ./game { Game, StudId }
import ./herdbook { BullId, Year }
import ./sheets { Bid, Dollars, Outcome, Sheet }
import ./state { database, Seat }

pub fn add_routes(edit router: http.Router<Text>) {
  router.write("POST /games/:id/bids", send_sheet)
  router.read("GET /games/:id/bids", list_sheets)
  router.write("POST /games/:id/hammer", hammer)
}

data NewBid { bull: BullId, amount: Dollars }

type NewBids = List<NewBid>
  where Set.of(it.map(bid => bid.bull)).size == it.size, "can't name a bull twice"

data NewSheet is Json { bids: NewBids, budget: Dollars?, year: Year? }

data BidView { bull: BullId, amount: Int, outcome: Outcome? }
BidView is Json { writes_null = true }

data SheetView { stud: StudId, budget: Int?, bids: List<BidView> }
SheetView is Json { writes_null = true }

fn sheet_view(stud: StudId, sheet: Sheet) -> SheetView {
  bids = sheet.bids.map(bid => BidView { bull: bid.bull, amount: bid.amount, outcome: bid.outcome })
  SheetView { stud, budget: sheet.budget, bids }
}

fn send_sheet(caller: SignedIn<Text>, request: Request, id: Str, new: NewSheet) -> Response {
  access.make_move(request, caller, id, new.year, (game, stud, _) => {
    // It's made inside the move, so that the move's proof can see that no bid has an outcome yet.
    bids = new.bids.map(bid => Bid { bull: bid.bull, amount: bid.amount })
    sheet = Sheet { budget: new.budget, bids }
    game.bid(stud, sheet)
    http.json_of(201, sheet_view(stud, sheet))
  })
}

data SheetSearch is http.Query { year: Year? }
data SheetList is Json { year: Year, sheets: List<SheetView> }

fn sheet_list(game: Game, seat: Seat, year: Year) -> SheetList {
  var shown = List<SheetView>()
  for stud in 0..game.studs.size {
    if access.sheet_for(seat, game, year, stud) is some(sheet) {
      shown.push(sheet_view(stud, sheet))
    }
  }

  SheetList { year, sheets: shown }
}

fn list_sheets(
  caller: SignedIn<Text>,
  request: Request,
  id: Str,
  search: SheetSearch,
) -> SheetList {
  database.read(request, state => {
    viewer = access.viewer_for(state, caller, id)
    game = viewer.game(state)
    sheet_list(game, viewer.seat, search.year else game.year)
  })
}

data Hammer is Json { year: Year }

fn hammer(caller: SignedIn<Text>, request: Request, id: Str, wanted: Hammer) -> Response {
  database.write(request, caller, (state, tx) => {
    instructor = access.instructor_for(state, tx, id)
    var game = instructor.game(state)
    game.hammer(wanted.year) catch refusal { fail refusal.to_error() }
    instructor.save_game(edit state, game)
    http.json_of(200, sheet_list(game, instructor.seat, game.year))
  })
}
