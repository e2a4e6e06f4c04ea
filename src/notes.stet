// The notes that a game's two players pass across the river. Nobody else can read them.
import calls
import server/backend { Tx, User }
import server/private_rows { Private }
import ../share/grid { Side }
import ../share/note_room { most_notes_each, no_room_left }
import ./access
import ./state { State }

pub type NoteText = state.NoteText

pub data Note { key number: Int, author: Side, text: Text, sent_at: Moment }

// The oldest comes first.
export query list(user: User, db: State, game_id: Text) -> List<Note> {
  claim succeeds == (db.games.row(game_id) is some(game) and game.is_played_by(user.id))

  // The refusal is only about the game, so it can't tell anyone about its notes.
  claim if access.own_game(db, user.id, game_id) fails refusal {
    fails calls.CallError(e) and identical(e, refusal)
  }

  var found = List<Note>()
  for number, note in access.notes(db, user.id, game_id) {
    found.push(Note { number, author: note.author, text: note.text, sent_at: note.sent_at })
  }

  found
}

export mutation send(edit db: State, edit tx: Tx, game_id: Text, text: NoteText) {
  spec found = (old db).games.row(game_id)
  spec sent = (old db).notes.count_in(:under(game_id))
  spec side = if found?.west_id == some((old tx).user_id) { Side.west } else { Side.east }
  spec own = (old db).notes.count_by(it => it.author, (game_id, Int(side)))

  // It doesn't matter whose turn it is, or whether the game is over.
  claim succeeds == (found is some(game) and game.is_played_by(tx.user_id) and own < 250)
  claim if succeeds {
    db.notes.row((game_id, sent))
        == some(Private(game_id, state.Note { author: side, text, sent_at: tx.now }))
      and db.notes.differs_only_at((old db).notes, (game_id, sent))
      and identical(db, State { ..old db, notes: db.notes })
  }

  // The note counts toward nobody else's 250.
  claim every key: (Text, Int) {
    if key != (game_id, Int(side)) {
      db.notes.count_by(it => it.author, key) == (old db).notes.count_by(it => it.author, key)
    }
  }

  author = access.own_side(db, tx.user_id, game_id)
  if db.notes.count_by(it => it.author, (game_id, Int(author))) >= most_notes_each {
    fail calls.invalid(no_room_left)
  }

  number = db.notes.count_under(game_id)
  db.notes.insert((game_id, number), Private(game_id, state.Note { author, text, sent_at: tx.now }))
}

// Proves that a note which would have been accepted still is after someone else has sent one.
// Nothing calls this code.
pub fn nobody_takes_anothers_room(
  edit db: State,
  edit tx: Tx,
  edit rivals_tx: Tx,
  game_id: Text,
  text: NoteText,
  rivals_game_id: Text,
  rivals_text: NoteText,
) -> ProofOnly<Bool> fails nothing {
  claim result

  if rivals_tx.user_id == tx.user_id { return proof_only(true) }
  var undisturbed = copy db

  // allow(lost-edit): this only asks whether it would be accepted.
  send(edit undisturbed, edit tx, game_id, text) catch _ { return proof_only(true) }
  send(edit db, edit rivals_tx, rivals_game_id, rivals_text) catch _ { return proof_only(true) }
  send(edit db, edit tx, game_id, text) catch _ { return proof_only(false) }
  proof_only(true)
}
