// These tests break each rule in `State.rules` on purpose, since the routes never do.

// Returns whether the rules let `user_id` make this edit to a State in which Ann has one game.
fn is_allowed(user_id: Str, make_edit: fn(edit State)) -> Bool {
  var before = State {}
  before.games.put(("ann", "g"), Private("g", Game("Spring class", 0.0625)))
  var after = copy before, tx = saved_state.fake_tx(user_id, Moment.epoch())
  make_edit(edit after)
  saved_state.run_rules(before, after, edit tx)
  tx.broken_rule is none
}

test "only its instructor can change a game" {
  expect is_allowed("ann", state => state.games.remove(("ann", "g")))
  expect not is_allowed("bo", state => state.games.remove(("ann", "g")))
}
