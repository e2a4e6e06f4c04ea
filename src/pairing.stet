// How a game begins: a host pairs two people.
import calls
import server/backend { Staff, Tx }
import ./account
import ./saved_game { Game }
import ./state { State }

// Returns the new game's id.
export mutation pair(
  _host: Staff,
  edit db: State,
  edit tx: Tx,
  west_id: Text,
  east_id: Text,
) -> Text {
  if west_id == east_id { fail calls.invalid("Choose two different people.") }
  check_can_play(db, tx, west_id)
  check_can_play(db, tx, east_id)

  game = Game { west_id, east_id, moved_at: tx.now }
  if db.games.find(it => it.pair_in_play, game.pair()) is not none {
    (west, east) = (account.name_of(db, west_id), account.name_of(db, east_id))
    fail calls.invalid("{west} and {east} already have a game going.")
  }

  id = tx.new_id()
  db.games.insert(id, game)
  id
}

// Keeps someone from waiting for an opponent who can't sign in.
fn check_can_play(db: State, tx: Tx, id: Str) {
  member = tx.members.get(id) else fail calls.invalid("Choose two people from the list.")
  name = account.name_of(db, id)
  if member.invited {
    fail calls.invalid("{name} hasn't accepted their invitation yet.")
  }

  if member.disabled { fail calls.invalid("{name}'s account has been disabled.") }
}
