// A player who has finished a game can start one more against the same person, with no host.
import calls
import server/backend { Tx, User }
import ./access
import ./pairing
import ./rematch_limit
import ./saved_game { Game }
import ./state { State }

// Returns the id of the game's rematch, if it has one.
export query of(_user: User, db: State, id: Text) -> Text? { access.rematch_id(db, id) }

// Returns the new game's id. If both players ask, they get the same game.
export mutation start(edit db: State, edit tx: Tx, id: Text) -> Text {
  spec found = (old db).games.row(id)
  spec has_rematch = any other: Text { (old db).games.row(other)?.rematch_of == some(id) }
  spec starter_id = (old tx).user_id
  spec opponent_id = Text(found?.opponent_of(starter_id) else "")
  spec unanswered = (old db).unanswered_rematches.row((starter_id, opponent_id)) else 0

  // Either player can start one, whether the game was won, drawn, resigned or lost on time, unless
  // they've started two since their opponent last moved.
  claim succeeds
    == (found is some(game)
      and game.is_played_by(tx.user_id)
      and (has_rematch
        or (not game.is_going()
          and game.ending != some(:called_off)
          and unanswered < 2
          and pairing.may_meet(old db, old tx, game.east_id, game.west_id))))

  // A game has one rematch at most, which swaps the banks.
  claim if succeeds and has_rematch {
    identical(db, old db) and db.games.row(result)?.rematch_of == some(id)
  }

  claim if succeeds and not has_rematch and found is some(game) {
    not (old db).games.has(result)
      and db.has_only_saved_with_count(
        old db,
        result,
        Game { west_id: game.east_id, east_id: game.west_id, rematch_of: id, moved_at: tx.now },
        starter_id: starter_id,
        opponent_id: opponent_id,
        count: unanswered + 1,
      )
  }

  last = access.own_game(db, tx.user_id, id)
  if access.rematch_id(db, id) is some(started) { return started }
  if not last.has_result() {
    fail calls.invalid("Only a game that was finished can have a rematch.")
  }

  rematch_limit.count(edit db, last, tx.user_id)
  swapped = Game { west_id: last.east_id, east_id: last.west_id, rematch_of: id, moved_at: tx.now }
  pairing.begin(edit db, edit tx, swapped)
}
