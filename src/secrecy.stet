// Proves that until a game is revealed, its replies are the same whatever its true values are, once
// its herdbook is the same. Nothing calls this code. Each function makes a request twice, with a
// game's world swapped for another in between, and compares the replies or refusals.
import error
import random { Rng }
import server/http { Response, SignedIn }
import server/private_rows { Private }
import server/saved_state { Tx }
import ./access
import ./classroom
import ./game { Game, StudId }
import ./herdbook { Herdbook, Year }
import ./refusal { Refusal }
import ./state { State }
import ./world { World }

// Covers any page that's made by `access.read_game`, of this game or another.
pub fn truth_changes_no_page<R: Copy + Owned>(
  state: State,
  secret: OtherTruth,
  caller: SignedIn<Text>,
  id: Str,
  show: pure fn(Game, Herdbook) -> R fails error.Error,
) -> ProofOnly<Bool> fails nothing {
  claim result

  other = secret.swapped_into(state) else return proof_only(true)
  first = outcome(() => access.show_game(state, caller, id, show))
  second = outcome(() => access.show_game(other, caller, id, show))
  proof_only(identical(first, second))
}

pub fn truth_changes_no_early_debrief(
  state: State,
  secret: OtherTruth,
  caller: SignedIn<Text>,
  id: Str,
) -> ProofOnly<Bool> fails nothing {
  claim result

  other = secret.swapped_into(state) else return proof_only(true)
  first = outcome(() => classroom.debrief_for(state, caller, id))
  second = outcome(() => classroom.debrief_for(other, caller, id))
  proof_only(identical(first, second))
}

// Covers any move that's made by `access.make_move`, and the game that it saves.
pub fn truth_changes_no_move(
  edit state: State,
  secret: OtherTruth,
  tx: Tx,
  id: Str,
  year: Year?,
  move: pure fn(edit Game, StudId, Herdbook) -> Response fails Refusal,
) -> ProofOnly<Bool> fails nothing {
  claim result

  var other = secret.swapped_into(state) else return proof_only(true)
  first = outcome(() => access.apply_move(edit state, tx, id, year, move))

  // allow(lost-edit): the copy is only compared
  second = outcome(() => access.apply_move(edit other, tx, id, year, move))
  proof_only(identical(first, second) and identical(state.games.row(id), other.games.row(id)))
}

// The true values and chance decide the new records, and reach the game only through those.
pub fn truth_changes_no_advance(
  edit state: State,
  secret: OtherTruth,
  tx: Tx,
  id: Str,
  from_year: Year,
  edit rng: Rng,
) -> ProofOnly<Bool> fails nothing {
  claim result

  var other = secret.swapped_into(state) else return proof_only(true)

  // Both runs start from the same game and herdbook, and only one game can follow from those.
  spec start = state
  prove identical(start.game_at(id), other.game_at(id))
    and identical(start.herdbook_at(id), other.herdbook_at(id))
  first = outcome(() => classroom.move_on(edit state, tx, id, from_year, edit rng))

  // allow(lost-edit): the copy is only compared
  second = outcome(() => classroom.move_on(edit other, tx, id, from_year, edit rng))
  prove (first is :replied(_)) == (second is :replied(_))
  proof if first is :replied(_)
      and start.game_at(id) is some(was)
      and was.settled() returns settled
      and start.herdbook_at(id) is some(before)
      and state.game_at(id) is some(a)
      and state.herdbook_at(id) is some(after_a)
      and other.game_at(id) is some(b)
      and other.herdbook_at(id) is some(after_b) {
    game.only_one_game_follows(settled, a, b, before, after_a, after_b)
  }

  prove state.herdbook_at(id) != other.herdbook_at(id) or state.game_at(id) == other.game_at(id)
  prove identical(first, second)

  proof_only(
    identical(first, second)
      and (state.herdbook_at(id) != other.herdbook_at(id) or state.game_at(id) == other.game_at(id))
  )
}

// Any world at all, to put in place of a game's own.
pub data OtherTruth { game_id: Text, world: World }

// Returns none if that game has been revealed, or if the herdbooks differ.
fn OtherTruth.swapped_into(self, state: State) -> State? {
  (game, world) = (try opened(state.games.get(@game_id)), try opened(state.worlds.get(@game_id)))
  if game.phase is :revealed or world.herdbook != @world.herdbook { return none }

  var other = copy state
  other.worlds.put(@game_id, Private(@game_id, @world))
  other
}

fn opened<T: Copy + Owned>(row: Private<T>?) -> T? {
  stored = try row
  stored.read(private_rows.read_as(stored.owner))
}

type Outcome<T> = replied(T) | refused(error.Error)

fn outcome<T>(reply: fn() -> T fails error.Error) -> Outcome<T> {
  :replied(reply() catch refusal { return :refused(refusal) })
}
