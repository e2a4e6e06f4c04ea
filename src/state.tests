// These tests break each rule in `State.rules` on purpose. The mutations never do, so nothing else
// would notice if a rule were weakened or removed.

const host = Role.host.rank()

fn game_of(west_id: Str, east_id: Str) -> Game {
  Game { west_id, east_id, moved_at: Moment.epoch() }
}

// Returns whether the rules let `user_id` make this edit, in a State where Ann is playing Bo.
fn is_allowed(user_id: Str, role: Int = 0, make_edit: fn(edit State)) -> Bool {
  var before = State {}
  before.games.insert("1", game_of("ann", "bo"))
  var after = copy before, tx = saved_state.fake_tx(user_id, Moment.epoch(), role)
  make_edit(edit after)
  saved_state.run_rules(before, after, edit tx)
  tx.broken_rule is none
}

test "only a host can set someone else's name" {
  expect is_allowed("ann", current => current.names.put("ann", "Ann"))
  expect not is_allowed("bo", current => current.names.put("ann", "Ann"))
  expect is_allowed("bo", host, current => current.names.put("ann", "Ann"))
}

test "only a host pairs people" {
  expect is_allowed("hal", host, current => current.games.put("2", game_of("ann", "cy")))
  expect not is_allowed("ann", current => current.games.put("2", game_of("ann", "cy")))
}
