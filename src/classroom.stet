// The routes that set a game up, move it on, show where it stands and reveal its end.
import json { Json }
import random { Rng }
import server/http { Created, Reply, Request, Response, SignedIn }
import server/private_rows { Private }
import server/saved_state { Tx }
import server/verbs { Verbs }
import ./access
import ./changes
import ./debrief { Debrief }
import ./game { follows_from, Game, Name, Phase, SaleMethod, StudId }
import ./herdbook { Year }
import ./kinship { Coefficient }
import ./refusal { Refusal }
import ./state { database, Seat, State }
import ./world { World }

pub fn add_routes(edit router: http.Router<Text>) {
  router.write("POST /games", create)
  router.read("GET /games", list)
  router.read("GET /games/:id", show)
  router.write("DELETE /games/:id", delete)
  router.write("POST /games/:id/studs", enroll)
  router.write("POST /games/:id/advance", advance)
  router.write("POST /games/:id/reveal", reveal_truth)
  router.read("GET /games/:id/debrief", show_debrief)
}

data StudView is Json { id: StudId, name: Text, cash: Int, has_bid: Bool }

data GameView {
  id: Text,
  title: Text,
  kinship_limit: Coefficient,
  sale: SaleMethod,
  phase: Phase,
  year: Year,
  is_bidding: Bool,
  your_stud: StudId?,  // The instructor has none.
  studs: List<StudView>,
}

GameView is Json { writes_null = true }

fn stud_view(game: Game, id: StudId) -> StudView {
  StudView { id, name: game.studs[id].name, cash: game.studs[id].cash, has_bid: game.has_bid(id) }
}

fn stud_views(game: Game) -> List<StudView> {
  List.filled_by(game.studs.size, id => stud_view(game, id))
}

fn game_view(id: Str, game: Game, seat: Seat) -> GameView {
  GameView {
    id,
    title: game.title,
    kinship_limit: game.kinship_limit,
    sale: game.sale,
    phase: game.phase,
    year: game.year,
    is_bidding: game.is_bidding(),
    your_stud: if seat is :trainee(stud) { stud } else { none },
    studs: stud_views(game),
  }
}

data NewGame is Json { title: Name, kinship_limit: Coefficient, sale: SaleMethod? }

fn create(caller: SignedIn<Text>, request: Request, new: NewGame) -> Response {
  database.write(request, caller, (state, tx) => {
    id = tx.new_id()
    game = Game(new.title, new.kinship_limit, new.sale else :first_come)
    var rng = fresh_rng()
    state.seats.insert((tx.user_id, id), :instructor)
    state.games.insert(id, Private(id, game))
    state.worlds.insert(id, Private(id, World(edit rng)))
    Created(game_view(id, game, :instructor)).respond()
  })
}

type PageSize = Int where 1 <= it <= 200
data Wanted is http.Query { from: Text = "", limit: PageSize = 50 }
data GameList { games: List<GameView>, next: Text? }
GameList is Json { writes_null = true }

fn list(caller: SignedIn<Text>, request: Request, wanted: Wanted) -> GameList {
  database.read(request, state => {
    seats = state.seats.all().under(caller.id).reversed()
    page = seats.page(wanted.from, wanted.limit, ((_, id), seat) => {
      game_view(id, access.viewer_for(state, caller, id).game(state), seat)
    })

    GameList { games: page.items, next: page.next }
  })
}

fn show(caller: SignedIn<Text>, request: Request, id: Str) -> GameView {
  database.read(request, state => {
    viewer = access.viewer_for(state, caller, id)
    game_view(id, viewer.game(state), viewer.seat)
  })
}

fn delete(caller: SignedIn<Text>, request: Request, id: Str) -> Response {
  database.write(request, caller, (state, tx) => {
    _ = access.instructor_for(state, tx, id)
    state.remove_game(id)
    http.empty(204)
  })
}

// `trainee` is the name that they signed up with, and `name` is their stud's.
data NewStud is Json { trainee: Text, name: Name }

fn enroll(caller: SignedIn<Text>, request: Request, id: Str, new: NewStud) -> Response {
  database.write(request, caller, (state, tx) => {
    instructor = access.instructor_for(state, tx, id)
    trainee = tx.members.by_name(new.trainee) else fail Refusal.no_such_member.to_error()
    if state.seats.has((trainee.id, id)) { fail Refusal.already_enrolled.to_error() }

    var game = instructor.game(state)
    stud = game.add_stud(new.name) catch refusal { fail refusal.to_error() }
    state.seats.insert((trainee.id, id), :trainee(stud))
    instructor.save_game(edit state, game)
    Created(stud_view(game, stud)).respond()
  })
}

data Advance is Json { from_year: Year }

fn advance(caller: SignedIn<Text>, request: Request, id: Str, wanted: Advance) -> Response {
  database.write(request, caller, (state, tx) => {
    var rng = fresh_rng()
    move_on(edit state, tx, id, wanted.from_year, edit rng)
  })
}

pub fn move_on(edit state: State, tx: Tx, id: Str, from_year: Year, edit rng: Rng) -> Response {
  // The proofs in state.stet and secrecy.stet rest on these.
  claim if succeeds {
    (old state).game_at(id) is some(was)
      and (old state).herdbook_at(id) is some(before)
      and state.game_at(id) is some(now)
      and state.herdbook_at(id) is some(after)
      and was.settled() returns _
      and follows_from(was.settled(), now, before, after)
      and identical(result, http.json_of(200, game_view(id, now, :instructor)))
      and changes.is_instructors_step(was, now)
      and after.extends(before)
      and (not was.is_sound(before) or now.is_sound(after))
  }

  claim if succeeds { (old state).seats.row((tx.user_id, id)) == :instructor }
  claim identical(state.seats, old state.seats)
  claim state.games.differs_only_at(old state.games, id)
  claim state.worlds.differs_only_at(old state.worlds, id)

  instructor = access.instructor_for(state, tx, id)
  var game = instructor.game(state), world = instructor.world(state)

  // These steps tie the rows to the copies. Without them, the proof needs a long search.
  prove state.game_at(id) is some(was) and identical(was, game)
  prove state.herdbook_at(id) is some(before) and identical(before, world.herdbook)
  game.advance(from_year, edit world, edit rng) catch refusal { fail refusal.to_error() }
  instructor.save_game(edit state, game)
  spec book = world.herdbook
  instructor.save_world(edit state, world)
  prove state.game_at(id) is some(now) and identical(now, game)
  prove state.herdbook_at(id) is some(after) and identical(after, book)
  http.json_of(200, game_view(id, game, instructor.seat))
}

// No seed is kept or chosen, so nobody can replay a game to learn its true values.
fn fresh_rng() -> Rng { random.new(Random.bytes(8).load_le64(0)) }

fn reveal_truth(caller: SignedIn<Text>, request: Request, id: Str) -> Response {
  database.write(request, caller, (state, tx) => {
    instructor = access.instructor_for(state, tx, id)
    var game = instructor.game(state)
    game.reveal() catch refusal { fail refusal.to_error() }
    instructor.save_game(edit state, game)
    http.json_of(200, game_view(id, game, instructor.seat))
  })
}

fn show_debrief(caller: SignedIn<Text>, request: Request, id: Str) -> Debrief {
  database.read(request, state => debrief_for(state, caller, id))
}

pub fn debrief_for(state: State, caller: SignedIn<Text>, id: Str) -> Debrief {
  viewer = access.viewer_for(state, caller, id)
  debrief.of_game(viewer.game(state), viewer.world(state)) else fail Refusal.not_revealed.to_error()
}
