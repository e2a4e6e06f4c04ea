// Proves that a game's notes make no difference to any email, or to what anyone but its players is
// told, even an admin. Nothing calls this code. Add a case to `Query` for each new query that takes
// `db`.
import server/backend { Now, Staff, User }
import server/members { Members }
import server/private_rows { Private }
import ./account
import ./email_switch
import ./emails { Email }
import ./game_mail
import ./games { ShownGame }
import ./lobby { Lobby }
import ./notes
import ./pairing
import ./rematches
import ./requests
import ./standings { Standing }
import ./state { Note, State }

pub type Query =
  | me
  | my_name
  | has_emails_on
  | game(id: Text)
  | may_call_off(id: Text, now: Now)
  | time_limit(id: Text, now: Now)
  | lobby(most_finished: Size)
  | warnings(now: Now)
  | notes(game_id: Text)
  | in_play
  | rematch_of(id: Text)
  | has_asked
  | standings

type Reply =
  | me(account.Me?)
  | text(Text?)
  | yes_or_no(Bool)
  | games(List<ShownGame>)
  | time_limit(games.TimeLimit?)
  | lobby(Lobby)
  | warnings(List<lobby.GameWarning>)
  | notes(List<notes.Note>)
  | standings(List<Standing>)

fn reply_to(db: State, user: User, host: Staff, query: Query) -> Reply {
  match query {
    :me => :me(account.me(user, db))
    :my_name => :text(account.my_name(user, db))
    :has_emails_on => :yes_or_no(email_switch.is_on(user, db))
    :game(id) => :games([games.one(user, db, id)])
    :may_call_off(id, now) => :yes_or_no(games.may_call_off(user, now, db, id))
    :time_limit(id, now) => :time_limit(games.time_limit(user, now, db, id))
    :lobby(most_finished) => :lobby(lobby.list(user, db, most_finished))
    :warnings(now) => :warnings(lobby.warnings(user, now, db))
    :notes(game_id) => :notes(notes.list(user, db, game_id))
    :in_play => :games(pairing.in_play(host, db))
    :rematch_of(id) => :text(rematches.of(user, db, id))
    :has_asked => :yes_or_no(requests.has_asked(user, db))
    :standings => :standings(standings.list(user, db))
  }
}

// A refusal could give a note away too, so those are compared as well.
type Outcome<E> = replied(Reply) | refused(E)

fn outcome<E>(ask: fn() -> Reply fails E) -> Outcome<E> {
  :replied(ask() catch refusal { return :refused(refusal) })
}

// This doesn't ask access.stet, or a mistake there would change the rule along with the code.
fn is_playing(db: State, user: User, game_id: Str) -> Bool {
  db.games.get(game_id) is some(game) and (user.id == game.west_id or user.id == game.east_id)
}

// Adding, changing or removing a note in someone else's game changes no reply.
pub fn a_note_changes_no_reply(
  edit db: State,
  user: User,
  host: Staff,
  query: Query,
  game_id: Text,
  number: Int,
  other_note: Private<Note>?,
) -> ProofOnly<Bool> fails nothing {
  claim result

  if is_playing(db, user, game_id) { return proof_only(true) }

  // A proof can't compare two walks of a table that has changed. So this leaves out the list of
  // the user's own notes, which `access.notes` is proved to read as just that game's player.
  if query is :notes(asked_id) and is_playing(db, user, asked_id) { return proof_only(true) }

  before = outcome(() => reply_to(db, user, host, query))
  if other_note is some(note) {
    db.notes.put((game_id, number), note)
  } else {
    db.notes.remove((game_id, number))
  }

  after = outcome(() => reply_to(db, user, host, query))
  proof_only(identical(before, after))
}

// Adding, changing or removing any note changes neither who gets an email nor what it says.
pub fn a_note_changes_no_email(
  edit db: State,
  accounts: Members,
  email: Email,
  now: Moment,
  site_url: Href,
  key: (Text, Int),
  other_note: Private<Note>?,
) -> ProofOnly<Bool> fails nothing {
  claim result

  reader = game_mail.recipient(db, accounts, email, now)
  letter = game_mail.letter_for(db, email, now, site_url)
  if other_note is some(note) { db.notes.put(key, note) } else { db.notes.remove(key) }
  proof_only(
    identical(reader, game_mail.recipient(db, accounts, email, now))
      and identical(letter, game_mail.letter_for(db, email, now, site_url)),
  )
}
