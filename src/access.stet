// Who may do what. Handlers look inside rows only through these functions, and don't test the
// caller themselves.
import error
import server/http { Request, Response, SignedIn }
import server/private_rows { Private, Reader }
import server/saved_state { Tx }
import server/store
import ./game { Game, StudId }
import ./herdbook { Herdbook, Year }
import ./refusal { Refusal }
import ./sheets { Sheet }
import ./state { database, Seat, State }
import ./world { World }

// Someone who has a seat in a game.
pub check Viewer { reader: Reader, pub readonly seat: Seat }

// Anyone else gets 404, as if the game didn't exist.
pub fn viewer_for(state: State, caller: SignedIn<Text>, game_id: Str) -> Viewer {
  claim succeeds == state.seats.has((caller.id, game_id))
  claim if succeeds {
    state.seats.get((caller.id, result.reader.owner)) == result.seat
  }

  seated(state, caller.id, game_id)
}

// The same in a change, for the member whom `State.rules` will hold to account.
fn writer_for(state: State, tx: Tx, game_id: Str) -> Viewer {
  claim succeeds == state.seats.has((tx.user_id, game_id))
  claim if succeeds {
    state.seats.get((tx.user_id, result.reader.owner)) == result.seat
  }

  seated(state, tx.user_id, game_id)
}

fn seated(state: State, member_id: Str, game_id: Str) -> Viewer {
  seat = error.found(state.seats.get((member_id, game_id)))
  Viewer { reader: private_rows.read_as(game_id), seat }
}

pub fn instructor_for(state: State, tx: Tx, game_id: Str) -> Viewer {
  claim if succeeds { result.seat is :instructor }

  viewer = writer_for(state, tx, game_id)
  if viewer.seat is not :instructor {
    fail error.forbidden("only the instructor may do that", code: "instructor_only")
  }

  viewer
}

pub fn Viewer.game(self, state: State) -> Game { @row_in(state.games) }

pub fn Viewer.world(self, state: State) -> World { @row_in(state.worlds) }

pub fn Viewer.save_world(self, edit state: State, take world: World) {
  state.worlds.put(@reader.owner, Private(@reader.owner, world))
}

pub fn Viewer.save_game(self, edit state: State, take game: Game) {
  state.games.put(@reader.owner, Private(@reader.owner, game))
}

fn Viewer.row_in<T: Copy + Owned>(self, rows: store.Table<Text, Private<T>>) -> T {
  stored = rows.get(@reader.owner) else panic("a seat's game has all of its rows")
  stored.read(@reader) else panic("a row belongs to its game")
}

// A stud's sheet for a year, if it sent one and whoever has this seat may see it.
pub fn sheet_for(seat: Seat, game: Game, year: Year, stud: StudId) -> Sheet? {
  // While bidding is open, a sheet is shown only to its own stud.
  claim if game.is_bidding() and year == game.year and seat != :trainee(stud) { result is none }

  // Nor does asking for another year get anyone else a sheet that hasn't been published.
  claim result is none
    or seat == :trainee(stud)
    or any auction in game.auctions { auction.sheets.has(result) }

  if year == game.year and game.sealed is some(box) {
    return if seat == :trainee(stud) { box.open()[stud] } else { none }
  }

  game.published_sheet(year, stud)
}

// Gives `show` what everyone in a game may know.
pub fn read_game<R: Copy + Owned>(
  request: Request,
  caller: SignedIn<Text>,
  game_id: Str,
  show: pure fn(Game, Herdbook) -> R fails error.Error,
) -> R {
  database.read(request, state => show_game(state, caller, game_id, show))
}

pub fn show_game<R: Owned>(
  state: State,
  caller: SignedIn<Text>,
  game_id: Str,
  show: pure fn(Game, Herdbook) -> R fails error.Error,
) -> R {
  viewer = viewer_for(state, caller, game_id)
  show(viewer.game(state), viewer.world(state).herdbook)
}

// Has `move` act for the caller's own stud, and saves the game unless it's refused. `year` is the
// one that the move is meant for, if the trainee named one.
pub fn make_move(
  request: Request,
  caller: SignedIn<Text>,
  game_id: Str,
  year: Year?,
  move: pure fn(edit Game, StudId, Herdbook) -> Response fails Refusal,
) -> Response {
  database.write(request, caller, (state, tx) => apply_move(edit state, tx, game_id, year, move))
}

pub fn apply_move(
  edit state: State,
  tx: Tx,
  game_id: Str,
  year: Year?,
  move: pure fn(edit Game, StudId, Herdbook) -> Response fails Refusal,
) -> Response {
  // A move that names a year counts for that year or not at all. `State.rules` sees to it that
  // whatever a trainee adds to a game is dated in the game's own year.
  claim if succeeds and year is some(named) { (old state).game_at(game_id)?.year == named }
  claim if fails { identical(state, old state) }

  viewer = writer_for(state, tx, game_id)
  :trainee(stud) =
    viewer.seat else fail error.forbidden("the instructor has no stud", code: "trainees_only")

  var game = viewer.game(state)
  response = {
    game.check_year(year)
    move(edit game, stud, viewer.world(state).herdbook)
  } catch refusal {
    fail refusal.to_error()
  }

  viewer.save_game(edit state, game)
  response
}
