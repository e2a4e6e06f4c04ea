// The ways to end a game before its twelfth round.
import calls { Seen }
import server/backend { Tx }
import ./access
import ./saved_game { Ending, Game }
import ./state { State }

export mutation resign(edit db: State, edit tx: Tx, id: Text) {
  side = access.own_side(db, tx.user_id, id)
  end(edit db, id, access.game(db, id), :resigned(side), tx.now)
}

// `turn` is how many moves had been made when the game seemed to have stalled.
export mutation call_off(edit db: State, edit tx: Tx, id: Text, turn: Seen<Int>) {
  game = access.game(db, id)
  if access.call_off_refusal(game, tx.user_id, tx.role) is some(reason) {
    fail calls.forbidden(reason)
  }

  turn.check_unchanged(game.moves.size, message: "Someone has just moved, so take another look.")
  end(edit db, id, game, :called_off, tx.now)
}

fn end(edit db: State, id: Str, game: Game, ending: Ending, now: Moment) {
  if game.is_over() { fail calls.invalid("This game is already over.") }
  db.games.put(id, Game { ..game, ending, moved_at: now })
}
