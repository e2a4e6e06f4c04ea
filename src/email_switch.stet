// Each player's switch for the emails about their games.
import server/backend { Tx, User }
import ./access
import ./outbox
import ./state { State }

export query is_on(user: User, db: State) -> Bool { access.has_emails_on(db, user.id) }

export mutation set(edit db: State, edit tx: Tx, is_on: Bool) {
  if is_on {
    outbox.catch_up(edit db, edit tx, copy tx.user_id)
    db.emails_off.remove(tx.user_id)
  } else {
    db.emails_off.put(tx.user_id, tx.now)
    outbox.drop_unsent(edit tx, copy tx.user_id)
  }
}
