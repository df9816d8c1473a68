// The stored data, and the rules that every change to it follows.
import server/private_rows { Private }
import server/saved_state { Tx }
import server/store
import ./game { Game }

pub type State {
  pub games: store.Table<(Text, Text), Private<Game>> = store.Table(),  // by instructor and id
}

pub State is store.Tables

pub const database = saved_state.Database<State>.new()

// Deletes a removed member's games. The library calls it as that member.
pub fn State.remove_member(edit self, edit tx: Tx, _member_id: Str) {
  State { games: _ } = self  // A new table won't compile until it's listed here.
  _ = @games.remove_range(:under(tx.user_id))
}

pub State is saved_state.Stored {
  keeps_members = true

  fn rules(before: State, after: State, edit tx: Tx) {
    State { games } = after  // A new table won't compile until it's listed here.

    only_own_games = games.all_changes(before.games, ((owner, _), _, _) => owner == tx.user_id)
    tx.guard_rule("only its instructor can change a game", only_own_games)
  }
}
