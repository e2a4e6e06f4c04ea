// Sends the emails in the outbox.
import error
import smtp
import server/jobs { Queue }
import server/mail
import server/members { Member, Members }
import server/saved_state
import ../share/seats { Seats }
import ./access
import ./account
import ./emails { Email }
import ./letters { Letter }
import ./mail_settings
import ./outbox { Outbox }
import ./state { database, State }

// Runs until the server stops. An outage of three days has to be outlasted, so this allows a
// fourth.
pub fn send_all() {
  Outbox {}.run_calls(database, :one_peer, send, options: jobs.Options { give_up: :after(96h) })
}

// If this fails, it's called again later. Bad settings fail it too, so that the outbox of a server
// that has none doesn't grow for ever.
fn send(job: jobs.Job<Email>) {
  // What leaves is what has just been prepared, and it goes to that one address.
  claim before mail.try_send_smtp_if(_, _, sent) {
    last prepare(job.value, _) returned some((to, written))
      and sent.to.size == 1
      and sent.to[0].address == to
      and sent.cc.is_empty()
      and sent.bcc.is_empty()
      and sent.subject == written.subject
      and sent.text == written.text
  }

  // So no answer from the relay can change a game.
  claim never uses saved_state.Database.change

  mailer = mail_settings.mailer()
  (address, letter) = prepare(job.value, mailer.site_url) else {
    // If the clock has been set back since this fell due, it isn't stale, but early.
    if Clock.now() < job.added_at { fail jobs.again_in(30s) }
    return
  }

  message = mailer.message(address, letter.subject, letter.text)

  // The key lets a mailbox hide a second copy. A slow relay may leave time for a move, so this
  // asks again at the last moment.
  jobs.require_sent(mail.try_send_smtp_if(mailer.relay, job.idempotency_key, message, () => {
    prepare(job.value, mailer.site_url) is not none
  }))
}

// Returns none if the email shouldn't be sent now.
fn prepare(email: Email, site_url: Href) -> (smtp.Address, Letter)? {
  claim if succeeds and result is some((to, letter)) {
    last recipient(_, _, email, _) returned some(member)
      and smtp.Address.parse_international(member.name) == some(to)
      and last letter_for(_, email, _, _) returned letter
  }

  (db, now) = (database.state(), Clock.now())
  reader = try recipient(db, database.members(), email, now)
  address = smtp.Address.parse_international(reader.name)
    else fail jobs.give_up(error.other("a player's address can't be mailed"))

  (address, letter_for(db, email, now, site_url))
}

pub fn recipient(db: State, accounts: Members, email: Email, now: Moment) -> Member? {
  claim if db.games.row(email.game_id) is some(saved) {
    spec player_id = if email.reader == :west { saved.west_id } else { saved.east_id }
    spec is_wanted = email.turn == saved.moves.size
      and emails.is_true(email.kind, saved, email.reader, now)
      and not db.emails_off.has(player_id)
      and accounts.get(player_id)?.disabled == false
    result == (if is_wanted { accounts.get(player_id) } else { none })
  } else {
    result is none
  }

  game = try db.games.get(email.game_id)
  if not email.is_current(game, now) { return none }
  access.reader(db, accounts, game.player(email.reader))
}

pub fn letter_for(db: State, email: Email, now: Moment, site_url: Href) -> Letter {
  game = db.games.get(email.game_id) else panic("no game is removed")
  (west, east) = (account.name_of(db, game.west_id), account.name_of(db, game.east_id))
  letters.write(email, game, Seats(west, east, email.reader), now, site_url)
}
