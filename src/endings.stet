// The ways to end a game before its twelfth round. access.stet says who may use each.
import calls { Seen }
import server/backend { Tx }
import ../share/grid { Side }
import ../share/position { mover }
import ./access
import ./roles { Role }
import ./saved_game { Ending, Game }
import ./state { State }

export mutation resign(edit db: State, edit tx: Tx, id: Text) {
  spec found = (old db).games.row(id)

  // A player who has moved can resign on either turn, and their opponent then wins.
  claim succeeds == (found is some(saved) and saved.may_be_resigned_by(tx.user_id))
  claim if succeeds and found is some(saved) {
    spec own_side = if tx.user_id == saved.west_id { Side.west } else { Side.east }
    db.has_only_saved(old db, id, Game { ..saved, ending: :resigned(own_side), moved_at: tx.now })
  }

  game = access.game(db, id)
  side = access.check_may_resign(game, tx.user_id)
  end(edit db, id, game, :resigned(side), tx.now)
}

// `turn` is how many moves had been made when the game seemed to have stalled.
export mutation call_off(edit db: State, edit tx: Tx, id: Text, turn: Seen<Int>) {
  spec found = (old db).games.row(id)

  claim succeeds
    == (found is some(saved)
      and saved.may_be_called_off_by(tx.user_id, tx.role >= Role.host.rank(), tx.now)
      and turn.value == saved.moves.size)
  claim if succeeds and found is some(saved) {
    db.has_only_saved(old db, id, Game { ..saved, ending: :called_off, moved_at: tx.now })
  }

  game = access.game(db, id)
  access.check_may_call_off(game, tx.user_id, tx.role, tx.now, turn)
  end(edit db, id, game, :called_off, tx.now)
}

// `turn` is how many moves the player had seen when their opponent seemed to be late.
export mutation claim_win(edit db: State, edit tx: Tx, id: Text, turn: Seen<Int>) {
  spec found = (old db).games.row(id)

  claim succeeds
    == (found is some(saved)
      and saved.may_be_claimed_by(tx.user_id, tx.now)
      and turn.value == saved.moves.size)
  claim if succeeds and found is some(saved) {
    spec late_side = if tx.user_id == saved.west_id { Side.east } else { Side.west }
    db.has_only_saved(old db, id, Game { ..saved, ending: :timed_out(late_side), moved_at: tx.now })
  }

  game = access.game(db, id)
  access.check_may_claim_win(game, tx.user_id, tx.now, turn)
  end(edit db, id, game, :timed_out(mover(game.moves.size)), tx.now)
}

fn end(edit db: State, id: Str, game: Game, ending: Ending, now: Moment) {
  db.games.put(id, Game { ..game, ending, moved_at: now })
}
