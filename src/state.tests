// These tests break each rule in `State.rules` on purpose, since the routes never do.
import random

// Ann runs the game "g", which is in its first year. Bo has the first of its two studs. She
// also runs "next", which has no studs yet.
fn with_games() -> State {
  var state = State {}
  add_game(edit state, "ann", "g")
  state.seats.put(("bo", "g"), :trainee(0))
  edit_game(edit state, game => for name in ["Bo's", "Di's"] { _ = game.add_stud(name) })
  advance(edit state)
  add_game(edit state, "ann", "next")
  state
}

// Gives "next" its first stud, and seats the member at `stud`.
fn enroll(edit state: State, member_id: Str, stud: StudId) {
  var game = copy inside(state.games.get("next") else panic("it exists"))
  _ = game.add_stud("New")
  state.games.put("next", Private("next", game))
  state.seats.put((member_id, "next"), :trainee(stud))
}

fn edit_game(edit state: State, make_edit: fn(edit Game)) {
  var game = copy inside(state.games.get("g") else panic("it exists"))
  make_edit(edit game)
  state.games.put("g", Private("g", game))
}

fn advance(edit state: State) {
  var world = copy inside(state.worlds.get("g") else panic("it exists")), rng = random.new(1)
  edit_game(edit state, game => game.advance(game.year, edit world, edit rng))
  state.worlds.put("g", Private("g", world))
}

fn buy(edit state: State, stud: StudId) {
  edit_game(edit state, game => { _ = game.buy(stud, game.lots[0].bull) })
}

fn add_founder(edit state: State) {
  var world = copy inside(state.worlds.get("g") else panic("it exists")), rng = random.new(1)
  _ = world.add_founder(edit rng)
  state.worlds.put("g", Private("g", world))
}

fn add_game(edit state: State, instructor: Str, id: Str) {
  state.seats.put((instructor, id), :instructor)
  state.games.put(id, Private(id, Game("Spring class", 0.0625)))
  add_world(edit state, id, 1)
}

fn add_world(edit state: State, id: Str, seed: Int) {
  var rng = random.new(seed)
  state.worlds.put(id, Private(id, World(edit rng)))
}

fn is_allowed(user_id: Str, make_edit: fn(edit State)) -> Bool {
  before = with_games()
  var after = copy before, tx = saved_state.fake_tx(user_id, Moment.epoch())
  make_edit(edit after)
  saved_state.run_rules(before, after, edit tx)
  tx.broken_rule is none
}

test "only its instructor decides who joins a game" {
  expect is_allowed("ann", state => enroll(edit state, "cy", 0))
  expect not is_allowed("cy", state => enroll(edit state, "cy", 0))
  expect is_allowed("bo", state => state.seats.remove(("bo", "g")))
  expect not is_allowed("bo", state => state.seats.put(("bo", "g"), :instructor))
  expect not is_allowed("cy", state => state.seats.put(("cy", "g"), :instructor))
  expect not is_allowed("cy", state => state.seats.remove(("bo", "g")))
}

test "a trainee is seated at a new stud, and no seat changes" {
  expect not is_allowed("ann", state => enroll(edit state, "cy", 1))
  expect not is_allowed("ann", state => state.seats.put(("cy", "g"), :trainee(each(0, 1, 2))))
  expect not is_allowed("ann", state => state.seats.put((each("ann", "bo"), "g"), :trainee(1)))
  expect not is_allowed("ann", state => state.seats.put(("bo", "g"), :instructor))
}

test "only its own people change a game, and only its instructor deletes it" {
  expect is_allowed("bo", state => buy(edit state, 0))
  expect not is_allowed("cy", state => buy(edit state, 0))
  expect is_allowed("ann", state => state.remove_game("g"))
  expect not is_allowed("bo", state => state.games.remove("g"))
}

test "a trainee moves only for their own stud, and the instructor only moves the game on" {
  expect not is_allowed("bo", state => buy(edit state, 1))
  expect not is_allowed("ann", state => buy(edit state, 0))
  expect is_allowed("ann", state => advance(edit state))
  expect not is_allowed("ann", state => for _ in 0..2 { advance(edit state) })

  replaced = Private("g", Game("Autumn class", 0.25))
  expect not is_allowed(each("ann", "bo"), state => state.games.put("g", replaced))
}

test "only its instructor changes a game's animals and records, and only by adding to them" {
  expect is_allowed("ann", state => add_founder(edit state))
  expect not is_allowed("bo", state => add_founder(edit state))
  expect not is_allowed("ann", state => add_world(edit state, "g", 2))
}

test "an instructor has at most 50 games" {
  expect is_allowed("cy", state => for i in 0..50 { add_game(edit state, "cy", "{i}") })
  expect not is_allowed("cy", state => for i in 0..51 { add_game(edit state, "cy", "{i}") })
}

test "a removed member's games and seats are deleted, and nobody else's are" {
  var state = with_games(), tx = saved_state.fake_tx("bo", Moment.epoch())
  add_game(edit state, "bo", "h")
  state.seats.put(("ann", "h"), :trainee(0))
  state.remove_member(edit tx, "bo")
  expect state.games.all().keys() == ["g", "next"] and state.worlds.all().keys() == ["g", "next"]
  expect state.seats.all().keys() == [("ann", "g"), ("ann", "next")]
}
