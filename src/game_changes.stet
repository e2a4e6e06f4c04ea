// How a saved game may change. `State.rules` asks these about each game that a change touches, with
// none for a game that didn't exist before it, or doesn't after.
import ./saved_game { Game }

// No game is removed or given other players, and one that's over is left as it is. A rematch stays
// tied to the game before it, which could otherwise have a second.
pub fn keeps_record(was: Game?, now: Game?) -> Bool {
  before = was else return true
  after = now else return false
  if before.is_over() { return after == before }
  after.west_id == before.west_id
    and after.east_id == before.east_id
    and after.rematch_of == before.rematch_of
}

// A game begins with no moves. It gains one at a time, which is legal, and is made by the player
// whose turn it is.
pub fn moves_fairly(was: Game?, now: Game?, user_id: Str) -> Bool {
  after = now else return true
  before = was else return after.moves.is_empty()
  if after.moves == before.moves { return true }

  turn = before.moves.size
  after.moves.size == turn + 1
    and after.moves[..turn] == before.moves
    and user_id == (if turn % 2 == 0 { before.west_id } else { before.east_id })
    and before.position().foul(after.moves[turn]) is none
}

pub fn is_move_between(was: Game?, now: Game?, one_id: Str, other_id: Str) -> Bool {
  (some(before), some(after)) = (was, now) else return false
  after.moves.size > before.moves.size
    and after.side_of(one_id) is not none
    and after.opponent_of(one_id) == other_id
}

// Each move starts the next player's seven days, and nothing else does.
pub fn keeps_time(was: Game?, now: Game?, time: Moment) -> Bool {
  (some(before), some(after)) = (was, now) else return true
  after.is_over()
    or after.moved_at
      == (if after.moves.size == before.moves.size { before.moved_at } else { time })
}

// A player can call off a game until they've moved in it, and can only resign after that, for
// themselves. Once their opponent is late they can win on time, or call it off if the opponent
// never moved. Being a host changes none of that. Nobody else can end a game, but a host can call
// it off.
pub fn ends_fairly(was: Game?, now: Game?, user_id: Str, is_host: Bool, time: Moment) -> Bool {
  after = now else return true
  before = was else return after.ending is none
  if after.ending == before.ending { return true }

  turn = before.moves.size
  has_stalled = after.moves.size == turn and time >= before.moved_at + 168h
  match after.ending {
    some(:timed_out(:west)) =>
      user_id == after.east_id and has_stalled and turn >= 2 and turn % 2 == 0
    some(:timed_out(:east)) =>
      user_id == after.west_id and has_stalled and turn >= 2 and turn % 2 == 1
    some(:resigned(:west)) => user_id == after.west_id and after.moves.size >= 1
    some(:resigned(:east)) => user_id == after.east_id and after.moves.size >= 2
    some(:called_off) if user_id == after.west_id =>
      after.moves.is_empty() or (has_stalled and turn == 1)
    some(:called_off) if user_id == after.east_id => after.moves.size <= 1
    some(:called_off) => is_host
    none => false
  }
}
