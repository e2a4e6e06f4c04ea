// Saves each email about a game as it falls due. game_mail.stet sends them.
import server/jobs
import server/rules
import server/saved_state { Tx }
import ../share/grid { Side }
import ./access
import ./emails { Email }
import ./saved_game { Game }
import ./state { database, Reminder, State }

// A job's owner is the person whom it's for.
pub data Outbox {}

pub Outbox is jobs.Queue {
  name = "game emails"
  Value = Email
}

// This is part of every change, so no way of starting, moving in or ending a game can leave it out.
pub fn follow_games(before: State, edit after: State, edit tx: Tx) {
  claim identical(after, State { ..old after, reminders: after.reminders })

  for (id, game) in changed_games(before, after) {
    if not game.is_over() {
      after.reminders.put(id, first_reminder(game))
      continue
    }

    after.reminders.remove(id)
    for reader in Side.all {
      if game.player(reader) != tx.user_id { post(after, edit tx, id, game, reader) }
    }
  }
}

// `all_changes` is how the store lets us visit just the rows that a change touched, and not every
// game. It's meant for rules, and stops at the first false, so this always answers true.
fn changed_games(before: State, after: State) -> List<(Text, Game)> {
  var found = List<(Text, Game)>()
  _ = after.games.all_changes(before.games, (id, _, new_game) => {
    if new_game is some(game) { found.push((id, game)) }
    true
  })

  found
}

// Gives earlier games their reminders, and then runs until the server stops.
pub fn remind_when_due() {
  database.change(rules.no_caller(), (edit db, edit _) => {
    for (id, game) in db.games.all_by(it => it.pair_in_play).to_list() { adopt(edit db, id, game) }
  })

  jobs.when_due(database, db => db.reminders.times(it => it.due), remind)
}

// A game that was saved by a release without emails has no reminder.
fn adopt(edit db: State, id: Str, game: Game) {
  claim identical(db, State { ..old db, reminders: db.reminders })

  if not db.reminders.has(id) { db.reminders.put(id, first_reminder(game)) }
}

fn first_reminder(game: Game) -> Reminder { Reminder { due_at: emails.first_due_at(game) } }

// If this runs late, as after the server has been down, it skips to the turn's latest emails.
fn remind(edit db: State, edit tx: Tx, id: Str) {
  claim identical(db, State { ..old db, reminders: db.reminders })

  due_at = db.reminders.get(id)?.due_at else return
  if tx.now < due_at { return }

  game = db.games.get(id) else panic("no game is removed")
  for reader in Side.all { post(db, edit tx, id, game, reader) }
  db.reminders.put(id, Reminder { due_at: emails.next_due_at(game, tx.now) })
}

// Call this before someone's emails come back on. What has fallen due to them is then passed over,
// even if its reminder is running late.
pub fn catch_up(edit db: State, edit tx: Tx, user_id: Str) {
  claim identical(db, State { ..old db, reminders: db.reminders })

  for (id, game) in access.own_games_in_play(db, user_id) {
    adopt(edit db, id, game)
    remind(edit db, edit tx, id)
  }
}

pub fn drop_unsent(edit tx: Tx, user_id: Str) { Outbox {}.remove_for(edit tx, user_id) }

fn post(db: State, edit tx: Tx, game_id: Str, game: Game, reader: Side) {
  if access.reader(db, tx.members, game.player(reader)) is none { return }
  kind = emails.latest(game, reader, tx.now) else return
  Outbox {}.add(edit tx, game.player(reader), Email {
    game_id,
    turn: game.moves.size,
    reader,
    kind,
  })
}
