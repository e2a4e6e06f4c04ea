// The seven days that a player has for each move.
part of saved_game

const time_to_move = 168h
const time_until_last_day = 144h

// When the seven days of the player to move run out. They're first counted from the first move.
pub fn Game.deadline(self) -> Moment? {
  if @is_over() or @moves.is_empty() { none } else { @moved_at + time_to_move }
}

pub fn Game.is_late(self, now: Moment) -> Bool { @deadline() is some(deadline) and now >= deadline }

// When the last of those days begins.
pub fn Game.last_day(self) -> Moment? { @deadline().map(_ => @moved_at + time_until_last_day) }

pub fn Game.has_reached_last_day(self, now: Moment) -> Bool {
  @last_day() is some(start) and now >= start
}

// A player's card and their emails both go by this.
pub fn Game.warning(self, side: Side, now: Moment) -> Warning? {
  spec user_id = if side == :west { @west_id } else { @east_id }
  claim (result is not none) == (@is_going() and @moves.size >= 1 and now >= @moved_at + 144h)
  claim if result is not none { (result == some(:last_day)) == (now < @moved_at + 168h) }

  // Nobody is offered what they would be refused, and nobody who is waiting is told that they're
  // late.
  claim (result == some(:may_claim_win)) == @may_be_claimed_by(user_id, now)
  claim (result == some(:may_call_off)) == (@moves.size == 1 and @has_kept_waiting(user_id, now))
  claim if result == some(:may_call_off) { @may_be_called_off_by(user_id, false, now) }

  if not @has_reached_last_day(now) { return none }
  if not @is_late(now) { return :last_day }
  if side == mover(@moves.size) { return :time_is_up }
  if @has_moved(side.other()) { :may_claim_win } else { :may_call_off }
}
