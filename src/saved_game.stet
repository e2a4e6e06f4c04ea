// A game, as the server saves it. The map and the coins aren't saved, so they can't disagree with
// the moves.
import ../share/grid { Side }
import ../share/position { Move, Position, mover, position_after, turn_count }
import ../share/rulebook
import ../share/status { Status }
import ../share/warning { Warning }

part saved_game/time_limit, saved_game/specs, saved_game/proofs

// What can end a game before its last move.
pub type Ending = resigned(Side) | called_off | timed_out(Side)

// While a game is going, `moved_at` is the time of its last move, or else of its start.
pub data Game {
  west_id: Text,
  east_id: Text,
  moves: List<Move> = [],
  ending: Ending? = none,
  rematch_of: Text? = none,
  moved_at: Moment,

  // Each move sets this. So a game that was drawn before farms broke ties stays drawn, and one that
  // was still going then is decided by them.
  farms_break_ties: Bool = false,
} where west_id != east_id

pub fn Game.player(self, side: Side) -> Str {
  if side is :west { @west_id } else { @east_id }
}

// Returns none for someone who isn't playing.
pub fn Game.side_of(self, user_id: Str) -> Side? {
  claim (result == some(:west)) == (user_id == @west_id)
  claim (result == some(:east)) == (user_id == @east_id)

  if user_id == @west_id { :west } else if user_id == @east_id { :east } else { none }
}

// This is for one of the game's players.
pub fn Game.opponent_of(self, user_id: Str) -> Str {
  from self

  claim if user_id == @west_id { result == @east_id }
  claim if user_id == @east_id { result == @west_id }

  if user_id == @west_id { @east_id } else { @west_id }
}

// The players' ids in a fixed order, whichever bank each is on.
pub fn Game.pair(self) -> (Text, Text) {
  if @west_id < @east_id { (@west_id, @east_id) } else { (@east_id, @west_id) }
}

pub fn Game.is_over(self) -> Bool {
  // The store's rules and the mutations both call this, so only a claim would notice a slip in it.
  claim result == not (@ending is none and @moves.size < 24)

  @ending is not none or @moves.size >= turn_count
}

pub fn Game.has_result(self) -> Bool {
  claim result
    == (@ending is some(:resigned(_) | :timed_out(_)) or (@ending is none and @moves.size >= 24))

  @is_over() and @ending != some(:called_off)
}

pub fn Game.has_moved(self, side: Side) -> Bool { position.has_moved(side, @moves.size) }

pub fn Game.position(self) -> Position { position_after(@moves) }

pub fn Game.status(self) -> Status {
  claim result == @outcome()

  match @ending {
    some(:resigned(side)) => :resigned(side)
    some(:timed_out(side)) => :timed_out(side)
    some(:called_off) => :called_off
    none => Status.of(@position(), @farms_break_ties)
  }
}
