// These tests break each rule in `State.rules` and `State.invariants` on purpose. The mutations
// never do, so nothing else would notice if a rule were weakened or removed.
import ../share/position { moves_of, whole_game }
import ./saved_game { Ending }

const host = Role.host.rank()

fn game_of(west_id: Str, east_id: Str, script: Str = "") -> Game {
  Game { west_id, east_id, moves: moves_of(script), moved_at: Moment.epoch() }
}

fn note_in(game_id: Str, author: Side, text: NoteText = "Hello") -> Private<Note> {
  Private(game_id, Note { author, text, sent_at: Moment.epoch() })
}

// Returns whether the rules let `user_id` make this edit, in a State where Ann is playing Bo, and
// has finished a game with Di. Her game with Ed was called off. Since she last moved against them,
// Bo has started two rematches and Di one.
fn is_allowed(user_id: Str, role: Int = 0, make_edit: fn(edit State)) -> Bool {
  var before = State {}
  before.games.insert("1", game_of("ann", "bo", "A1 3<"))
  before.games.insert("over", game_of("ann", "di", whole_game))
  before.games.insert("off", Game { ..game_of("ann", "ed"), ending: :called_off })
  before.notes.insert(("1", 0), note_in("1", :west))
  before.requests.insert("cy", Moment.epoch())
  before.emails_off.insert("cy", Moment.epoch())
  before.unanswered_rematches.insert(("bo", "ann"), 2)
  before.unanswered_rematches.insert(("di", "ann"), 1)
  var after = copy before, tx = saved_state.fake_tx(user_id, Moment.epoch(), role)
  make_edit(edit after)
  saved_state.run_rules(before, after, edit tx)
  tx.broken_rule is none
}

test "only a host can set someone else's name" {
  expect is_allowed("ann", current => current.names.put("ann", "Ann"))
  expect not is_allowed("bo", current => current.names.put("ann", "Ann"))
  expect is_allowed("bo", host, current => current.names.put("ann", "Ann"))
}

test "only a host pairs people, but for a rematch" {
  expect is_allowed("hal", host, current => current.games.put("2", game_of("ann", "cy")))
  expect not is_allowed("ann", current => current.games.put("2", game_of("ann", "cy")))

  expect may_add_rematch(each("ann", "di"), "over", game_of("di", "ann"))
  expect not may_add_rematch("bo", "over", game_of("di", "ann"))
  expect not may_add_rematch("ann", "over", each(game_of("ann", "di"), game_of("cy", "ann")))
  expect not may_add_rematch("ann", "over", game_of("di", "cy"))
  expect not may_add_rematch("ann", "off", game_of("ed", "ann"))
  expect not may_add_rematch("ann", "none", game_of("di", "ann"))
}

// `count` is saved as how many rematches they've now started against that opponent.
fn may_add_rematch(user_id: Str, rematch_of: Text, game: Game, count: Size = 2) -> Bool {
  is_allowed(user_id, current => {
    current.games.put("2", Game { ..game, rematch_of })
    current.unanswered_rematches.put((user_id, game.opponent_of(user_id)), count)
  })
}

test "each rematch counts toward a limit of two" {
  expect may_add_rematch("ann", "over", game_of("di", "ann"), count: 1)
  expect not may_add_rematch("di", "over", game_of("di", "ann"), count: each(1, 3))
  uncounted = Game { ..game_of("di", "ann"), rematch_of: "over" }
  expect not is_allowed(each("ann", "di"), host, current => current.games.put("2", uncounted))
}

fn may_lift_limit(user_id: Str, player_id: Str, script: Str) -> Bool {
  is_allowed(user_id, host, current => {
    current.games.put("1", game_of("ann", "bo", script))
    current.unanswered_rematches.remove((player_id, "ann"))
  })
}

test "only the opponent's move lifts that limit" {
  expect may_lift_limit("ann", "bo", "A1 3< A2") and not may_lift_limit("ann", "di", "A1 3< A2")
  expect not may_lift_limit(each("ann", "bo", "hal"), "bo", "A1 3<")
  expect not is_allowed("bo", current => current.unanswered_rematches.put(("bo", "ann"), 1))
  expect not is_allowed("ann", current => current.unanswered_rematches.put(("di", "ann"), 2))
}

test "a game keeps its players, and its result" {
  expect not is_allowed("ann", host, current => current.games.remove(each("1", "over")))
  swapped = each(game_of("bo", "ann", "A1 3<"), game_of("ann", "cy", "A1 3<"))
  expect not is_allowed("ann", host, current => current.games.put("1", swapped))
  relinked = Game { ..game_of("ann", "bo", "A1 3<"), rematch_of: "over" }
  expect not is_allowed("ann", host, current => current.games.put("1", relinked))
  reopened = game_of("ann", "ed")
  expect not is_allowed("ann", host, current => current.games.put("off", reopened))
  redated = Game { ..game_of("ann", "di", whole_game), moved_at: Moment.epoch() + 1h }
  expect not is_allowed("ann", host, current => current.games.put("over", redated))
}

fn may_save_moves(user_id: Str, script: Str) -> Bool {
  is_allowed(user_id, host, current => current.games.put("1", game_of("ann", "bo", script)))
}

test "each move is legal, and made in turn" {
  expect may_save_moves("ann", "A1 3< A2")
  expect not may_save_moves(each("bo", "hal"), "A1 3< A2")
  (opened, answered) = (game_of("ann", "bo", "A1"), game_of("ann", "bo", "A1 D1"))
  expect moves_fairly(opened, answered, "bo") and not moves_fairly(opened, answered, "ann")
  expect not may_save_moves("ann", each("A1 3< 3>", "A1 3< A2 D1", "A1", "B1 3<", "B1 3< A2"))
  expect not is_allowed("cy", host, current => current.games.put("2", game_of("cy", "bo", "A1")))
}

test "the seven days are counted from the last move" {
  // The change is made at the epoch, as the last move was.
  other_time = Moment.epoch() + each(-1ms, 1ms)
  redated = Game { ..game_of("ann", "bo", each("A1 3<", "A1 3< A2")), moved_at: other_time }
  expect not is_allowed("ann", host, current => current.games.put("1", redated))

  (opened, answered) = (game_of("ann", "bo", "A1"), game_of("ann", "bo", "A1 D1"))
  expect keeps_time(opened, Game { ..answered, moved_at: other_time }, other_time)
  expect not keeps_time(opened, answered, other_time)
  expect not keeps_time(opened, Game { ..opened, moved_at: other_time }, other_time)
}

fn may_end(user_id: Str, role: Int, ending: Ending) -> Bool {
  is_allowed(user_id, role, current => _ =
    current.games.update("1", game => { game.ending = ending }))
}

test "nobody escapes a game, or resigns for another" {
  expect may_end("ann", 0, :resigned(:west)) and may_end("bo", 0, :resigned(:east))
  expect not may_end(each("bo", "hal"), host, :resigned(:west))
  expect not may_end(each("ann", "hal"), host, :resigned(:east))
  expect may_end("hal", host, :called_off) and not may_end("cy", 0, :called_off)
  expect not may_end(each("ann", "bo"), host, :called_off)

  forfeited = Game { ..game_of("hal", "cy"), ending: :resigned(:east) }
  expect not is_allowed("hal", host, current => current.games.put("2", forfeited))
}

fn may_decline(user_id: Str, script: Str, waited: Duration = 0s) -> Bool {
  game = game_of("ann", "bo", script)
  ends_fairly(game, Game { ..game, ending: :called_off }, user_id, true, game.moved_at + waited)
}

test "a player can decline until their own first move, even if they're a host" {
  expect may_decline("ann", "") and not may_decline("ann", "A1")
  expect may_decline("bo", each("", "A1")) and not may_decline("bo", "A1 D1")
}

test "a player who has moved can only call off a game whose other player is late with their first move" {
  expect may_decline("ann", "A1", waited: 168h) and not may_decline("ann", "A1", waited: 168h - 1ms)
  expect not may_decline(each("ann", "bo"), each("A1 D1", "A1 D1 A2"), waited: 168h)
}

fn may_resign(user_id: Str, side: Side, script: Str) -> Bool {
  game = game_of("ann", "bo", script)
  ends_fairly(game, Game { ..game, ending: :resigned(side) }, user_id, true, game.moved_at)
}

test "a player can only resign once they've moved, even if they're a host" {
  expect may_resign("ann", :west, "A1") and not may_resign("ann", :west, "")
  expect may_resign("bo", :east, "A1 D1") and not may_resign("bo", :east, each("", "A1"))
}

fn may_time_out(user_id: Str, side: Side, script: Str, waited: Duration = 168h) -> Bool {
  game = game_of("ann", "bo", script)
  ends_fairly(
    game,
    Game { ..game, ending: :timed_out(side) },
    user_id,
    true,
    game.moved_at + waited,
  )
}

test "nobody loses on time unless they've moved, are seven days late, and their opponent claims it" {
  (late, side, waiting, script) =
    each(("ann", Side.west, "bo", "A1 D1"), ("bo", Side.east, "ann", "A1 D1 A2"))
  expect may_time_out(waiting, side, script)
  expect not may_time_out(waiting, side, script, waited: 168h - 1ms)
  expect not may_time_out(late, side, script) and not may_time_out("hal", side, script)
  expect not may_time_out(late, side.other(), script)
  expect not may_time_out("bo", :west, "") and not may_time_out("ann", :east, "A1")
  expect not may_end("bo", host, :timed_out(:west))
}

test "only a game's players write notes, as themselves, and none is changed" {
  expect is_allowed("bo", current => current.notes.put(("1", 1), note_in("1", :east)))
  expect not is_allowed(
    each("ann", "hal"),
    host,
    current => current.notes.put(("1", 1), note_in("1", :east)),
  )
  expect not is_allowed("bo", current => current.notes.put(("1", 1), note_in("over", :east)))
  expect not is_allowed(
    "ann",
    current => current.notes.put(("1", 0), note_in("1", :west, text: "Bye")),
  )
  expect not is_allowed("ann", current => current.notes.remove(("1", 0)))
}

test "people only ask for a game for themselves" {
  expect is_allowed("bo", current => current.requests.put("bo", Moment.epoch()))
  expect not is_allowed("hal", host, current => current.requests.put("bo", Moment.epoch()))
  expect not is_allowed("bo", current => current.requests.remove("cy"))
  expect is_allowed("hal", host, current => current.requests.remove("cy"))
}

test "people only switch their own emails" {
  expect is_allowed("bo", current => current.emails_off.put("bo", Moment.epoch()))
  expect is_allowed("cy", current => current.emails_off.remove("cy"))
  expect not is_allowed("hal", host, current => current.emails_off.put("bo", Moment.epoch()))
  expect not is_allowed("hal", host, current => current.emails_off.remove("cy"))
}

// A start runs just `State.invariants`, from an empty State. A test can only run them after
// `State.rules`, which refuse any new game that has moves, so this asks what the invariant
// reported. test/start_check.stet starts the built server on the same games.
fn check_replay_at_start(script: Str, should_pass: Bool) {
  tested claim saved_state.Checks.keeps_rule(
    name: "every game can be replayed",
    holds: should_pass,
  ) called

  var saved = State {}, tx = saved_state.fake_tx("", Moment.epoch())
  saved.games.insert("1", game_of("ann", "bo", script))
  saved_state.run_rules(State {}, saved, edit tx)
}

test "every game can be replayed" {
  expect check_replay_at_start(each("D1", "A1 3< 3>"), should_pass: false) succeeds
  expect check_replay_at_start(each("A1", whole_game), should_pass: true) succeeds
}
