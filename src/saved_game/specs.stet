// What the claims say about a game. These spell out their own numbers, and call none of the methods
// that the mutations use, so a slip in those can't hide.
part of saved_game

pub spec fn Game.is_going(self) -> Bool { @ending is none and @moves.size < 24 }

pub spec fn Game.is_played_by(self, user_id: Str) -> Bool {
  user_id == @west_id or user_id == @east_id
}

pub spec fn Game.may_be_resigned_by(self, user_id: Str) -> Bool {
  @is_going()
    and ((user_id == @west_id and @moves.size >= 1) or (user_id == @east_id and @moves.size >= 2))
}

// Whether it has been this user's opponent's turn for seven days.
pub spec fn Game.has_kept_waiting(self, user_id: Str, now: Moment) -> Bool {
  @is_going()
    and user_id == (if @moves.size % 2 == 0 { @east_id } else { @west_id })
    and now >= @moved_at + 168h
}

pub spec fn Game.may_be_claimed_by(self, user_id: Str, now: Moment) -> Bool {
  @moves.size >= 2 and @has_kept_waiting(user_id, now)
}

// A player can decline until their first move, and Westmark can give up on an opponent who is late
// with theirs. A host can call off other people's games.
pub spec fn Game.may_be_called_off_by(self, user_id: Str, is_host: Bool, now: Moment) -> Bool {
  if not @is_going() { return false }
  if @moves.size == 1 and @has_kept_waiting(user_id, now) { return true }
  if user_id == @west_id { return @moves.size == 0 }
  if user_id == @east_id { @moves.size <= 1 } else { is_host }
}

// How a game should be said to stand, by the rulebook.
pub spec fn Game.outcome(self) -> Status {
  if @ending is some(:resigned(side)) { return :resigned(side) }
  if @ending is some(:timed_out(side)) { return :timed_out(side) }
  if @ending is some(:called_off) {
    :called_off
  } else {
    rulebook.outcome(@moves, @farms_break_ties)
  }
}
