// How a game begins: a host pairs two people.
import calls
import unicode
import server/backend { Staff, Tx }
import ./access
import ./account
import ./games { ShownGame }
import ./saved_game { Game }
import ./state { database, State }

// The address tells apart two people who have the same name. `asked_at` is for one who is waiting
// for a game.
pub data Candidate { key id: Text, name: Text, email: Text, asked_at: Moment? }

export query candidates(host: Staff) -> List<Candidate> {
  active = database.members().list().items.filter(member => not (member.invited or member.disabled))
  found = active.map(member => Candidate {
    id: member.id,
    name: account.name_of(database.state(), member.id),
    email: member.name,
    asked_at: access.asked_at(database.state(), host, member.id),
  })

  found.sorted_by(person => unicode.lower(person.name))
}

// The games that have waited longest for a move come first.
export query in_play(host: Staff, db: State) -> List<ShownGame> {
  games.all_shown(db, host.id, access.games_in_play(db, host)).sorted_by(game => game.moved_at)
}

// Returns the new game's id.
export mutation pair(
  _host: Staff,
  edit db: State,
  edit tx: Tx,
  west_id: Text,
  east_id: Text,
) -> Text {
  if west_id == east_id { fail calls.invalid("Choose two different people.") }
  db.requests.remove(west_id)
  db.requests.remove(east_id)
  begin(edit db, edit tx, Game { west_id, east_id, moved_at: tx.now })
}

// Saves a new game, and returns its id.
pub fn begin(edit db: State, edit tx: Tx, game: Game) -> Text {
  check_can_play(db, tx, game.west_id)
  check_can_play(db, tx, game.east_id)
  if db.games.find(it => it.pair_in_play, game.pair()) is not none {
    (west, east) = (account.name_of(db, game.west_id), account.name_of(db, game.east_id))
    fail calls.invalid("{west} and {east} already have a game going.")
  }

  id = tx.new_id()
  db.games.insert(id, game)
  id
}

// Keeps someone from waiting for an opponent who can't sign in.
fn check_can_play(db: State, tx: Tx, id: Str) {
  member = tx.members.get(id) else fail calls.invalid("Choose two people from the list.")
  name = account.name_of(db, id)
  if member.invited {
    fail calls.invalid("{name} hasn't accepted their invitation yet.")
  }

  if member.disabled { fail calls.invalid("{name}'s account has been disabled.") }
}
