// A player can only start two rematches against someone until that person moves. That keeps them
// from piling up games, results and emails for someone who is away.
import calls
import ./saved_game { Game }
import ./state { State }

const most_unanswered = 2

// Counts a rematch of this game that one of its players is starting, or else refuses it.
pub fn count(edit db: State, game: Game, starter_id: Str) {
  key = count_key(game, starter_id)
  unanswered = db.unanswered_rematches.get(key) else 0
  if unanswered >= most_unanswered {
    fail calls.invalid(
      "You've started two rematches since this opponent last moved against you, so you can't start another until they move."
    )
  }

  db.unanswered_rematches.put(key, unanswered + 1)
}

// A move answers the rematches that the mover's opponent has started.
pub fn lift(edit db: State, game: Game, mover_id: Str) {
  db.unanswered_rematches.remove(count_key(game, game.opponent_of(mover_id)))
}

// The saved key is a plain pair, whose ids are easily swapped, so the code only builds it here.
fn count_key(game: Game, starter_id: Str) -> (Text, Text) {
  (starter_id, game.opponent_of(starter_id))
}
