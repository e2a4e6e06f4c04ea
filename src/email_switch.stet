// Each player's switch for the emails about their games.
import server/backend { Tx, User }
import ./access
import ./outbox
import ./state { State }

export query is_on(user: User, db: State) -> Bool { access.has_emails_on(db, user.id) }

export mutation set(edit db: State, edit tx: Tx, is_on: Bool) {
  claim succeeds and db.emails_off.has((old tx).user_id) == not is_on
  claim identical(db, State { ..old db, emails_off: db.emails_off, reminders: db.reminders })

  if is_on {
    outbox.catch_up(edit db, edit tx, copy tx.user_id)
    db.emails_off.remove(tx.user_id)
  } else {
    db.emails_off.put(tx.user_id, tx.now)
    outbox.drop_unsent(edit tx, copy tx.user_id)
  }
}
