// What a player is told once the time for a move is running out.

pub table Warning | label: Str {
  last_day        | "Last day"
  time_is_up      | "Time is up"
  may_claim_win   | "You can claim the win"
  may_call_off    | "You can call it off"
}
