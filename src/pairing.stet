// How a game begins: a host pairs two people.
import calls
import unicode
import server/backend { Staff, Tx }
import ./access
import ./account
import ./games { ShownGame }
import ./saved_game { Game }
import ./state { database, State }

// The address tells apart two people who have the same name. `asked_at` is for one who is waiting
// for a game.
pub data Candidate { key id: Text, name: Text, email: Text, asked_at: Moment? }

export query candidates(host: Staff) -> List<Candidate> {
  active = database.members().list().items.filter(member => not (member.invited or member.disabled))
  found = active.map(member => Candidate {
    id: member.id,
    name: account.name_of(database.state(), member.id),
    email: member.name,
    asked_at: access.asked_at(database.state(), host, member.id),
  })

  found.sorted_by(person => unicode.lower(person.name))
}

// The games that have waited longest for a move come first.
export query in_play(host: Staff, db: State) -> List<ShownGame> {
  games.all_shown(db, host.id, access.games_in_play(db, host)).sorted_by(game => game.moved_at)
}

// Returns the new game's id.
export mutation pair(
  _host: Staff,
  edit db: State,
  edit tx: Tx,
  west_id: Text,
  east_id: Text,
) -> Text {
  claim succeeds == (west_id != east_id and may_meet(old db, old tx, west_id, east_id))
  claim if succeeds {
    db.games.row(result) == some(Game { west_id, east_id, moved_at: tx.now })
      and not (old db).games.has(result)
      and db.games.differs_only_at((old db).games, result)
      and identical(db, State { ..old db, games: db.games, requests: db.requests })
  }

  // Their requests for a game end, and nobody else's does.
  claim if succeeds {
    every id: Text {
      db.requests.row(id)
        == (if id == west_id or id == east_id { none } else { (old db).requests.row(id) })
    }
  }

  if west_id == east_id { fail calls.invalid("Choose two different people.") }
  db.requests.remove(west_id)
  db.requests.remove(east_id)
  begin(edit db, edit tx, Game { west_id, east_id, moved_at: tx.now })
}

// Whether two people can both sign in, and have no game going with each other.
pub spec fn may_meet(db: State, tx: Tx, one_id: Text, other_id: Text) -> Bool {
  can_sign_in(tx, one_id) and can_sign_in(tx, other_id) and every id: Text {
    if db.games.row(id) is some(game) and game.is_going() {
      not (game.is_played_by(one_id) and game.is_played_by(other_id))
    }
  }
}

spec fn can_sign_in(tx: Tx, id: Text) -> Bool {
  tx.members.get(id) is some(member) and not member.invited and not member.disabled
}

// Saves a new game, and returns its id.
pub fn begin(edit db: State, edit tx: Tx, game: Game) -> Text {
  claim succeeds == may_meet(old db, old tx, game.west_id, game.east_id)
  claim if succeeds {
    not (old db).games.has(result) and db.has_only_saved(old db, result, game)
  }

  check_can_play(db, tx, game.west_id)
  check_can_play(db, tx, game.east_id)
  if db.games.find(it => it.pair_in_play, game.pair()) is not none {
    (west, east) = (account.name_of(db, game.west_id), account.name_of(db, game.east_id))
    fail calls.invalid("{west} and {east} already have a game going.")
  }

  id = tx.new_id()
  db.games.insert(id, game)
  id
}

// Keeps someone from waiting for an opponent who can't sign in.
fn check_can_play(db: State, tx: Tx, id: Str) {
  member = tx.members.get(id) else fail calls.invalid("Choose two people from the list.")
  name = account.name_of(db, id)
  if member.invited {
    fail calls.invalid("{name} hasn't accepted their invitation yet.")
  }

  if member.disabled { fail calls.invalid("{name}'s account has been disabled.") }
}
