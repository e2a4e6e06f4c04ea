// The store's rules about games. They restate what the mutations do, and don't call them. Most are
// asked about each game that a change touches, with none for a game that didn't exist before it, or
// doesn't after.
import ./saved_game { Game }
import ./state { State }

// Only a host starts a game, unless it's a player's rematch of one that they've finished, with the
// banks swapped.
pub fn starts_fairly(
  old_game: Game?,
  new_game: Game?,
  user_id: Str,
  is_host: Bool,
  before: State,
) -> Bool {
  if old_game is not none or is_host { return true }
  game = new_game else return false
  last = before.games.get(game.rematch_of else return false) else return false
  last.has_result()
    and (last.west_id == user_id or last.east_id == user_id)
    and game.west_id == last.east_id
    and game.east_id == last.west_id
}

// No game is removed or given other players, and one that's over is left as it is. A rematch stays
// tied to the game before it, which could otherwise have a second.
pub fn keeps_record(old_game: Game?, new_game: Game?) -> Bool {
  before = old_game else return true
  after = new_game else return false
  if before.is_over() { return after == before }
  after.west_id == before.west_id
    and after.east_id == before.east_id
    and after.rematch_of == before.rematch_of
}

// A game begins with no moves. It gains one at a time, which is legal, and is made by the player
// whose turn it is.
pub fn moves_fairly(old_game: Game?, new_game: Game?, user_id: Str) -> Bool {
  after = new_game else return true
  before = old_game else return after.moves.is_empty()
  if after.moves == before.moves { return true }

  turn = before.moves.size
  after.moves.size == turn + 1
    and after.moves[..turn] == before.moves
    and user_id == (if turn % 2 == 0 { before.west_id } else { before.east_id })
    and before.position().foul(after.moves[turn]) is none
}

// Each move starts the next player's seven days, and nothing else does.
pub fn keeps_time(old_game: Game?, new_game: Game?, now: Moment) -> Bool {
  (some(before), some(after)) = (old_game, new_game) else return true
  after.is_over()
    or after.moved_at == (if after.moves.size == before.moves.size { before.moved_at } else { now })
}

// A player can call off a game until they've moved in it, and can only resign after that, for
// themselves. Once their opponent is late they can win on time, or call it off if the opponent
// never moved. Being a host changes none of that. Nobody else can end a game, but a host can call
// it off.
pub fn ends_fairly(
  old_game: Game?,
  new_game: Game?,
  user_id: Str,
  is_host: Bool,
  now: Moment,
) -> Bool {
  after = new_game else return true
  before = old_game else return after.ending is none
  if after.ending == before.ending { return true }

  turn = before.moves.size
  has_stalled = after.moves.size == turn and now >= before.moved_at + 168h
  match after.ending {
    some(:timed_out(:west)) =>
      user_id == after.east_id and has_stalled and turn >= 2 and turn % 2 == 0
    some(:timed_out(:east)) =>
      user_id == after.west_id and has_stalled and turn >= 2 and turn % 2 == 1
    some(:resigned(:west)) => user_id == after.west_id and after.moves.size >= 1
    some(:resigned(:east)) => user_id == after.east_id and after.moves.size >= 2
    some(:called_off) if user_id == after.west_id =>
      after.moves.is_empty() or (has_stalled and turn == 1)
    some(:called_off) if user_id == after.east_id => after.moves.size <= 1
    some(:called_off) => is_host
    none => false
  }
}

// Each rematch that someone starts raises their count against that opponent, to two at most.
pub fn counts_each_rematch(before: State, after: State, starter_id: Str) -> Bool {
  after.games.all_changes(before.games, (_, old_game, new_game) => {
    (none, some(game)) = (old_game, new_game) else return true
    key = (Text(starter_id), Text(game.opponent_of(starter_id)))
    old_count = before.unanswered_rematches.get(key) else 0
    new_count = after.unanswered_rematches.get(key) else 0
    game.rematch_of is none or old_count < new_count <= 2
  })
}

// A player can only raise their own counts. One is only removed by the opponent whom it's against,
// as they move in a game between the two.
pub fn keeps_rematch_counts(before: State, after: State, user_id: Str) -> Bool {
  after.unanswered_rematches.all_changes(
    before.unanswered_rematches,
    ((starter_id, opponent_id), old_count, new_count) => {
      if user_id == starter_id and (new_count else 0) >= (old_count else 0) { return true }
      user_id == opponent_id
        and new_count is none
        and moves_added_between(before, after, starter_id, opponent_id) > 0
    },
  )
}

fn moves_added_between(before: State, after: State, one_id: Str, other_id: Str) -> i128 {
  after.games.total_change(before.games, game => {
    is_theirs = game.side_of(one_id) is not none and game.opponent_of(one_id) == other_id
    if is_theirs { game.moves.size } else { 0 }
  })
}
