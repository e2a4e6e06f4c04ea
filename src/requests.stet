// A player can ask for a game, so that the hosts know who is waiting to be paired.
import server/backend { Tx, User }
import ./access
import ./state { State }

export query has_asked(user: User, db: State) -> Bool { access.has_asked(db, user) }

export mutation set_asking(edit db: State, edit tx: Tx, is_asking: Bool) {
  // Asking again doesn't lose them their place in the line.
  spec asked_at = (old db).requests.row((old tx).user_id) else (old tx).now
  claim succeeds and db.requests.row(tx.user_id) == (if is_asking { some(asked_at) } else { none })
  claim db.requests.differs_only_at((old db).requests, tx.user_id)
    and identical(db, State { ..old db, requests: db.requests })

  if not is_asking {
    db.requests.remove(tx.user_id)
  } else if not db.requests.has(tx.user_id) {
    db.requests.insert(tx.user_id, tx.now)
  }
}
