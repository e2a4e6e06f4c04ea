// A player who has finished a game can start one more against the same person, with no host.
import calls
import server/backend { Tx, User }
import ./access
import ./pairing
import ./saved_game { Game }
import ./state { State }

// Returns the id of the game's rematch, if it has one.
export query of(_user: User, db: State, id: Text) -> Text? { access.rematch_id(db, id) }

// Returns the new game's id. If both players ask, they get the same game.
export mutation start(edit db: State, edit tx: Tx, id: Text) -> Text {
  last = access.own_game(db, tx.user_id, id)
  if access.rematch_id(db, id) is some(started) { return started }
  if not last.has_result() {
    fail calls.invalid("Only a game that was finished can have a rematch.")
  }

  swapped = Game { west_id: last.east_id, east_id: last.west_id, rematch_of: id, moved_at: tx.now }
  pairing.begin(edit db, edit tx, swapped)
}
