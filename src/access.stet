// Who may see and do what. Queries and mutations get their rows from these functions, and don't
// test the user themselves.
import calls { Seen }
import server/backend { Staff, User }
import server/members { Member, Members }
import server/private_rows
import ../share/grid { Side }
import ../share/position { mover }
import ./roles { Role }
import ./saved_game { Game }
import ./state { Note, State }

pub fn is_host(user: User) -> Bool { user.role >= Role.host.rank() }

// Everyone who is signed in may watch any game.
pub fn game(db: State, id: Str) -> Game {
  db.games.get(id) else fail calls.not_found("There's no such game.")
}

// Returns the game if this user is playing in it.
pub fn own_game(db: State, user_id: Str, id: Str) -> Game {
  claim if succeeds { user_id == result.west_id or user_id == result.east_id }

  found = game(db, id)
  _ = side_in(found, user_id)
  found
}

pub fn own_side(db: State, user_id: Str, id: Str) -> Side { side_in(game(db, id), user_id) }

fn side_in(found: Game, user_id: Str) -> Side {
  found.side_of(user_id) else fail calls.forbidden("You aren't playing in this game.")
}

const already_over = "This game is already over."
const moved_on = "Someone has just moved, so take another look."

// This and the next two checks are all that decide who may end a game early. This one returns
// the side that resigns.
pub fn check_may_resign(found: Game, user_id: Str) -> Side {
  side = side_in(found, user_id)
  if found.is_over() { fail calls.invalid(already_over) }

  // Otherwise they could resign one rematch after another, before their opponent could decline any.
  if not found.has_moved(side) {
    fail calls.invalid("You haven't moved in this game yet, so decline it instead.")
  }

  side
}

// `turn` is tested after who is asking, since another look wouldn't help someone who has no right
// to call the game off.
pub fn check_may_call_off(found: Game, user_id: Str, role: Int, now: Moment, turn: Seen<Int>) {
  if found.side_of(user_id) is some(side) {
    is_never_taken_up = not found.has_moved(:east) and found.is_late(now)
    if found.has_moved(side) and not is_never_taken_up {
      fail calls.forbidden("You've moved in this game, so finish it or resign.")
    }
  } else if role < Role.host.rank() {
    fail calls.forbidden("Only a host can call off other people's games.")
  }

  turn.check_unchanged(found.moves.size, message: moved_on)
  if found.is_over() { fail calls.invalid(already_over) }
}

// Here `turn` is tested first. A late move passes the turn to whoever is claiming, and they should
// hear of that move, and not just that there's no win to claim.
pub fn check_may_claim_win(found: Game, user_id: Str, now: Moment, turn: Seen<Int>) {
  turn.check_unchanged(found.moves.size, message: moved_on)
  side = side_in(found, user_id)
  if found.is_over() { fail calls.forbidden(already_over) }
  if side == mover(found.moves.size) {
    fail calls.forbidden("It's your move, so there's no win to claim.")
  }

  if not found.has_moved(side.other()) {
    fail calls.forbidden("Your opponent hasn't taken up this game.")
  }

  if not found.is_late(now) {
    fail calls.forbidden("Your opponent hasn't run out of time.")
  }
}

// These two say whether those checks would pass, for someone who has seen every move.
pub fn may_call_off(found: Game, user: User, now: Moment) -> Bool {
  check_may_call_off(found, user.id, user.role, now, Seen.of(found.moves.size)) catch _ {
    return false
  }

  true
}

pub fn may_claim_win(found: Game, user: User, now: Moment) -> Bool {
  check_may_claim_win(found, user.id, now, Seen.of(found.moves.size)) catch _ { return false }
  true
}

pub fn own_games(db: State, user: User) -> List<(Text, Game)> {
  db.games.all_with_key(it => it.player, user.id).to_list()
}

pub fn own_games_in_play(db: State, user_id: Str) -> List<(Text, Game)> {
  db.games.all_with_key(it => it.player_in_play, user_id).to_list()
}

// The games that other people have moved in most recently.
pub fn others_games(db: State, user: User, most: Int) -> List<(Text, Game)> {
  var found = List<(Text, Game)>()
  for row in db.games.all_by(it => it.moved_at).reversed() {
    if found.size == most { break }
    other = row.value()
    if other.side_of(user.id) is none and other.ending != some(:called_off) {
      found.push((row.key(), other))
    }
  }

  found
}

pub fn games_in_play(db: State, _host: Staff) -> List<(Text, Game)> {
  db.games.all_by(it => it.pair_in_play).to_list()
}

pub fn games_with_results(db: State) -> List<Game> {
  db.games.all().values().filter(found => found.has_result())
}

pub fn rematch_id(db: State, id: Str) -> Text? {
  db.games.find(it => it.rematch_of, id).map(((found, _)) => found)
}

pub fn has_asked(db: State, user: User) -> Bool { db.requests.has(user.id) }

pub fn asked_at(db: State, _host: Staff, user_id: Str) -> Moment? { db.requests.get(user_id) }

pub fn has_emails_on(db: State, user_id: Str) -> Bool { not db.emails_off.has(user_id) }

// Returns their account if they may be emailed about their games.
pub fn reader(db: State, accounts: Members, user_id: Str) -> Member? {
  member = try accounts.get(user_id)
  if member.disabled or not has_emails_on(db, user_id) { none } else { member }
}

// This is the only way for a query to look inside a note.
pub fn notes(db: State, user_id: Str, game_id: Str) -> List<Note> {
  claim before private_rows.read_as(owner) {
    db.games.row(owner) is some(found) and (user_id == found.west_id or user_id == found.east_id)
  }

  _ = own_game(db, user_id, game_id)
  reader = private_rows.read_as(game_id)
  db.notes.all()
    .under(game_id)
    .values()
    .filter_map(stored => stored.read(reader).map(note => copy note))
}
