// A game, as the server saves it. The map and the coins aren't saved, so they can't disagree with
// the moves.
import ../share/grid { Side }
import ../share/position { Move, Position, mover, position_after, turn_count }
import ../share/rulebook
import ../share/status { Status }
import ../share/warning { Warning }

// What can end a game before its last move.
pub type Ending = resigned(Side) | called_off | timed_out(Side)

const time_to_move = 168h

// While a game is going, `moved_at` is the time of its last move, or else of its start.
pub data Game {
  west_id: Text,
  east_id: Text,
  moves: List<Move> = [],
  ending: Ending? = none,
  rematch_of: Text? = none,
  moved_at: Moment,

  // Each move sets this. So a game that was drawn before farms broke ties stays drawn, and one that
  // was still going then is decided by them.
  farms_break_ties: Bool = false,
} where west_id != east_id

pub fn Game.player(self, side: Side) -> Str {
  if side is :west { @west_id } else { @east_id }
}

// Returns none for someone who isn't playing.
pub fn Game.side_of(self, user_id: Str) -> Side? {
  claim (result == some(:west)) == (user_id == @west_id)
  claim (result == some(:east)) == (user_id == @east_id)

  if user_id == @west_id { :west } else if user_id == @east_id { :east } else { none }
}

// This is for one of the game's players.
pub fn Game.opponent_of(self, user_id: Str) -> Str {
  from self

  claim if user_id == @west_id { result == @east_id }
  claim if user_id == @east_id { result == @west_id }

  if user_id == @west_id { @east_id } else { @west_id }
}

// The players' ids in a fixed order, whichever bank each is on.
pub fn Game.pair(self) -> (Text, Text) {
  if @west_id < @east_id { (@west_id, @east_id) } else { (@east_id, @west_id) }
}

pub fn Game.is_over(self) -> Bool {
  // The store's rules and the mutations both call this, so only a claim would notice a slip in it.
  claim result == not (@ending is none and @moves.size < 24)

  @ending is not none or @moves.size >= turn_count
}

pub fn Game.has_result(self) -> Bool {
  claim result
    == (@ending is some(:resigned(_) | :timed_out(_)) or (@ending is none and @moves.size >= 24))

  @is_over() and @ending != some(:called_off)
}

pub fn Game.has_moved(self, side: Side) -> Bool { position.has_moved(side, @moves.size) }

// When the seven days of the player to move run out. They're first counted from the first move.
pub fn Game.deadline(self) -> Moment? {
  if @is_over() or @moves.is_empty() { none } else { @moved_at + time_to_move }
}

pub fn Game.is_late(self, now: Moment) -> Bool { @deadline() is some(deadline) and now >= deadline }

// When the last of those days begins.
pub fn Game.last_day(self) -> Moment? { @deadline().map(_ => @moved_at + 144h) }

pub fn Game.has_reached_last_day(self, now: Moment) -> Bool {
  @last_day() is some(start) and now >= start
}

// A player's card and their emails both go by this.
pub fn Game.warning(self, side: Side, now: Moment) -> Warning? {
  spec user_id = if side == :west { @west_id } else { @east_id }
  claim (result is not none) == (@is_going() and @moves.size >= 1 and now >= @moved_at + 144h)
  claim if result is not none { (result == some(:last_day)) == (now < @moved_at + 168h) }

  // Nobody is offered what they would be refused, and nobody who is waiting is told that they're
  // late.
  claim (result == some(:may_claim_win)) == @may_be_claimed_by(user_id, now)
  claim (result == some(:may_call_off)) == (@moves.size == 1 and @has_kept_waiting(user_id, now))
  claim if result == some(:may_call_off) { @may_be_called_off_by(user_id, false, now) }

  if not @has_reached_last_day(now) { return none }
  if not @is_late(now) { return :last_day }
  if side == mover(@moves.size) { return :time_is_up }
  if @has_moved(side.other()) { :may_claim_win } else { :may_call_off }
}

pub fn Game.position(self) -> Position { position_after(@moves) }

pub fn Game.status(self) -> Status {
  claim result == @outcome()

  match @ending {
    some(:resigned(side)) => :resigned(side)
    some(:timed_out(side)) => :timed_out(side)
    some(:called_off) => :called_off
    none => Status.of(@position(), @farms_break_ties)
  }
}

// The claims about mutations use these, and not the methods that the mutations call.
pub spec fn Game.is_going(self) -> Bool { @ending is none and @moves.size < 24 }

pub spec fn Game.is_played_by(self, user_id: Str) -> Bool {
  user_id == @west_id or user_id == @east_id
}

pub spec fn Game.may_be_resigned_by(self, user_id: Str) -> Bool {
  @is_going()
    and ((user_id == @west_id and @moves.size >= 1) or (user_id == @east_id and @moves.size >= 2))
}

// Whether it has been this user's opponent's turn for seven days.
pub spec fn Game.has_kept_waiting(self, user_id: Str, now: Moment) -> Bool {
  @is_going()
    and user_id == (if @moves.size % 2 == 0 { @east_id } else { @west_id })
    and now >= @moved_at + 168h
}

pub spec fn Game.may_be_claimed_by(self, user_id: Str, now: Moment) -> Bool {
  @moves.size >= 2 and @has_kept_waiting(user_id, now)
}

// A player can decline until their first move, and Westmark can give up on an opponent who is late
// with theirs. A host can call off other people's games.
pub spec fn Game.may_be_called_off_by(self, user_id: Str, is_host: Bool, now: Moment) -> Bool {
  if not @is_going() { return false }
  if @moves.size == 1 and @has_kept_waiting(user_id, now) { return true }
  if user_id == @west_id { return @moves.size == 0 }
  if user_id == @east_id { @moves.size <= 1 } else { is_host }
}

// How a game should be said to stand, by the rulebook.
pub spec fn Game.outcome(self) -> Status {
  if @ending is some(:resigned(side)) { return :resigned(side) }
  if @ending is some(:timed_out(side)) { return :timed_out(side) }
  if @ending is some(:called_off) {
    :called_off
  } else {
    rulebook.outcome(@moves, @farms_break_ties)
  }
}

// Nobody loses unless they resigned, ran out of time, or played all twelve rounds and were paid
// less, or were paid the same and left with fewer farms.
pub proof fn nobody_is_robbed(game: Game, side: Side, opponent: Side) {
  require side != opponent and game.status().winner() == some(opponent)

  claim game.ending == some(:resigned(side))
    or game.ending == some(:timed_out(side))
    or (game.moves.size == 24
      and rulebook.coins(game.moves, side) < rulebook.coins(game.moves, opponent))
    or (game.moves.size == 24
      and game.farms_break_ties
      and rulebook.coins(game.moves, side) == rulebook.coins(game.moves, opponent)
      and rulebook.farms_in(game.moves, side) < rulebook.farms_in(game.moves, opponent))
}

// Farms never take a win away from the country that's richer after twelve rounds.
pub proof fn the_richer_country_wins(game: Game, side: Side, opponent: Side) {
  require rulebook.is_game(game.moves) and game.ending is none and game.moves.size == 24
  require rulebook.coins(game.moves, side) > rulebook.coins(game.moves, opponent)

  claim game.status() == :won(side) and game.status().winner() == some(side)
}

// A game that was drawn before farms broke ties is never given a winner.
pub proof fn an_earlier_draw_stands(game: Game) {
  require rulebook.is_game(game.moves)
    and game.ending is none
    and game.moves.size == 24
    and not game.farms_break_ties
  require rulebook.coins(game.moves, :west) == rulebook.coins(game.moves, :east)

  claim game.status() == :drawn and game.status().winner() is none
}

// Whoever has waited seven days for a move can get out without resigning, and with no host's help.
pub proof fn nobody_is_kept_waiting(game: Game, now: Moment) {
  require game.status() is :to_move(_) and now - game.moved_at >= 168h

  spec waiting_id = if game.status() == :to_move(:west) { game.east_id } else { game.west_id }
  claim game.may_be_claimed_by(waiting_id, now) or game.may_be_called_off_by(waiting_id, false, now)
}
