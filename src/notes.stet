// The notes that a game's two players pass across the river. Nobody else can read them.
import calls
import server/backend { Tx, User }
import server/private_rows { Private }
import ../share/grid { Side }
import ./access
import ./state { State }

pub type NoteText = state.NoteText

pub data Note { key number: Int, author: Side, text: Text, sent_at: Moment }

// Every note is sent to the page each time, so a game can't have any number of them.
const most_notes = 500

// The oldest comes first.
export query list(user: User, db: State, game_id: Text) -> List<Note> {
  var found = List<Note>()
  for number, note in access.notes(db, user.id, game_id) {
    found.push(Note { number, author: note.author, text: note.text, sent_at: note.sent_at })
  }

  found
}

export mutation send(edit db: State, edit tx: Tx, game_id: Text, text: NoteText) {
  author = access.own_side(db, tx.user_id, game_id)
  number = db.notes.count_under(game_id)
  if number >= most_notes { fail calls.invalid("This game has no room for more notes.") }
  db.notes.insert((game_id, number), Private(game_id, state.Note { author, text, sent_at: tx.now }))
}
