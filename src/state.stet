// The stored data, and the rules that every change to it follows.
import server/private_rows { Private }
import server/saved_state { Tx }
import server/store
import ./changes
import ./game { Game, StudId }
import ./herdbook { Herdbook }
import ./world { World }

// A member's place in a game.
pub type Seat = instructor | trainee(StudId)

pub data SeatIndexes { game: store.Index<Text>, instructor: store.Index<Text> }

pub SeatIndexes is store.Indexes<(Text, Text), Seat> {
  fn add_keys(edit self, key: (Text, Text), seat: Seat) {
    (member_id, game_id) = key
    @game.add(game_id)
    if seat is :instructor { @instructor.add(member_id) }
  }
}

// A seat's key is its member and its game. Any other row's key and owner are both its game's id.
pub type State {
  pub seats: store.Table<(Text, Text), Seat, store.InMemory, SeatIndexes> = store.Table(),
  pub games: store.Table<Text, Private<Game>> = store.Table(),

  // A world is large and changes once a year, so it's kept apart from the game's moves.
  pub worlds: store.Table<Text, Private<World>> = store.Table(),
}

pub State is store.Tables

pub const database = saved_state.Database<State>.new()

const max_games_per_instructor = 50

pub fn State.remove_game(edit self, game_id: Str) {
  claim @games.row(game_id) is none and @games.differs_only_at(old @games, game_id)
  claim @worlds.row(game_id) is none and @worlds.differs_only_at(old @worlds, game_id)
  claim every key: (Text, Text) {
    @seats.row(key) == if key.1 == game_id { none } else { (old @seats).row(key) }
  }

  // A new table won't compile until it's listed here.
  State { seats: _, games: _, worlds: _ } = self
  keys = @seats.all_with_key(it => it.game, game_id).keys()
  for done, key in keys {
    invariant every other: (Text, Text) {
      @seats.row(other) == if keys[..done].has(other) { none } else { (old @seats).row(other) }
    }

    @seats.remove(key)
  }

  @games.remove(game_id)
  @worlds.remove(game_id)
}

// Deletes the games that a removed member ran. Their studs stay in other people's games, since the
// estimates rest on those daughters too. The library calls this as that member.
pub fn State.remove_member(edit self, edit tx: Tx, _member_id: Str) {
  for (_, game_id) in @seats.all_with_key(it => it.instructor, tx.user_id).keys() {
    invariant lacks_only_games_of(tx.user_id, old self, self)

    @remove_game(game_id)
  }

  _ = @seats.remove_range(:under(tx.user_id))
}

// Nothing has changed, except that rows of the games that this member ran may be gone.
spec fn lacks_only_games_of(member_id: Text, before: State, after: State) -> Bool {
  (every id: Text {
    (identical(after.games.row(id), before.games.row(id))
        and identical(after.worlds.row(id), before.worlds.row(id)))
      or (before.seats.row((member_id, id)) == :instructor
        and after.games.row(id) is none
        and after.worlds.row(id) is none)
  })
    and every key: (Text, Text) {
      after.seats.row(key) == before.seats.row(key)
        or (before.seats.row((member_id, key.1)) == :instructor and after.seats.row(key) is none)
    }
}

pub State is saved_state.Stored {
  keeps_members = true

  fn rules(before: State, after: State, edit tx: Tx) {
    State { seats, games, worlds } = after  // A new table won't compile until it's listed here.
    user = tx.user_id

    seated_by_instructor = seats.all_changes(before.seats, ((member_id, game_id), _, seat) => {
      is_run_by(user, game_id, before, after) or (member_id == user and seat is none)
    })

    kept_seated_by_instructor =
      tx.keeps_rule("only its instructor decides who joins a game", seated_by_instructor)
    proved require kept_seated_by_instructor

    // The rules below go by the member's seat, so they'd mean little if seats could be swapped.
    seated_at_own_stud = seats.all_changes(before.seats, ((_, game_id), old_seat, new_seat) => {
      match (old_seat, new_seat) {
        (some(was), some(now)) => now == was
        (none, some(:trainee(stud))) =>
          before.stud_count(game_id) <= stud < after.stud_count(game_id)
        (none, some(:instructor)) | (_, none) => true
      }
    })

    kept_seated_at_own_stud =
      tx.keeps_rule("a trainee is seated at a new stud, and no seat changes", seated_at_own_stud)
    proved require kept_seated_at_own_stud

    changed_by_own_people = games.all_changes(before.games, (game_id, _, game) => {
      is_run_by(user, game_id, before, after)
        or (before.seats.has((user, game_id)) and game is not none)
    })

    kept_changed_by_own_people =
      tx.keeps_rule("only its own people change a game", changed_by_own_people)
    proved require kept_changed_by_own_people

    fairly_changed = games.all_changes(before.games, (game_id, old_row, new_row) => {
      (some(was), some(now)) = (old_row, new_row) else return true
      match before.seats.get((user, game_id)) {
        some(:trainee(stud)) => changes.is_move_by(stud, inside(was), inside(now))
        some(:instructor) => changes.is_instructors_step(inside(was), inside(now))
        none => false
      }
    })

    kept_fairly_changed = tx.keeps_rule(
      "a trainee moves only for their own stud, and the instructor only moves the game on",
      fairly_changed,
    )
    proved require kept_fairly_changed

    bred_by_instructor =
      worlds.all_changes(before.worlds, (game_id, _, _) => is_run_by(user, game_id, before, after))
    kept_bred_by_instructor =
      tx.keeps_rule("only its instructor changes a game's animals and records", bred_by_instructor)
    proved require kept_bred_by_instructor

    only_added_to = worlds.all_changes(before.worlds, (_, old_row, new_row) => {
      (some(was), some(now)) = (old_row, new_row) else return true
      inside(now).herdbook.extends(inside(was).herdbook)
    })

    kept_only_added_to = tx.keeps_rule("no pedigree or record is changed or removed", only_added_to)
    proved require kept_only_added_to

    tx.guard_rule(
      "an instructor has a limited number of games",
      seats.count_by(it => it.instructor, user) <= max_games_per_instructor,
      message: "You have too many games. Delete one first.",
    )

    // This isn't checked as the server runs. The `if` leaves out the tests that break a rule.
    if not tx.skips_proof {
      proved require if before.is_sound() { after.is_sound() }
    }
  }
}

// Every game has its world, and the two are as soundness.stet says.
spec fn State.is_sound(self) -> Bool {
  every id: Text {
    if @games.row(id) is some(game) {
      @worlds.row(id) is some(world) and inside(game).is_sound(inside(world).herdbook)
    }
  }
}

pub spec fn State.game_at(self, id: Str) -> Game? { inside(try @games.row(id)) }
pub spec fn State.herdbook_at(self, id: Str) -> Herdbook? { inside(try @worlds.row(id)).herdbook }

pub proof fn a_new_server_is_sound() { claim State {}.is_sound() }

// Whether the member was this game's instructor before a change, or creates the game in it.
fn is_run_by(member_id: Str, game_id: Str, before: State, after: State) -> Bool {
  key = (Text(member_id), Text(game_id))
  before.seats.get(key) is some(:instructor)
    or (not before.games.has(game_id) and after.seats.get(key) is some(:instructor))
}

fn State.stud_count(self, game_id: Str) -> Int {
  if @games.get(game_id) is some(row) { inside(row).studs.size } else { 0 }
}

// For the rules alone, which read every game's rows. main.stet stops a route from calling this.
fn inside<T>(row: Private<T>) -> read T {
  row.read(private_rows.read_as(row.owner)) else panic("a row's owner can read it")
}
