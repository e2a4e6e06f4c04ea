// The notes between a game's two players.
import icons { Icon }
import widgets/relative_time { RelativeTime }
import ../../share/note_room { most_notes_each, no_room_left }
import ../../share/seats { Seats }
import ../../src/notes

pub view NotesPanel(game_id: Text, seats: Seats) {
  live passed = Server.notes.list(game_id)
  live own_count = (@passed else []).count(note => seats.mine == note.author)

  <section aria-labelledby="notes">
    <h2 id="notes">"Notes across the river " <small>"Only the two of you see these."</small></h2>
    <div class="thread" role="log" aria-labelledby="notes">
      <div class="notes">
        for note in (@passed else []) {
          <div class="note {note.author.name}" class.mine={seats.mine == note.author}>
            <p>{note.text}</p>
            <small class="has-name">
              <bdi>{seats.who(note.author)}</bdi> ", "
              <RelativeTime at={note.sent_at} is_past={true}/>
            </small>
          </div>
        }
      </div>
    </div>
    if @own_count >= most_notes_each {
      <p class="muted" role="status">{no_room_left}</p>
    } else {
      <form
        class="row"
        on.submit={
          await Server.notes.send(game_id, form)
          form.reset()
        }
      >
        <div>
          <input
            name="text"
            aria-label="Your note"
            placeholder="Offer a treaty, or gloat"
            autocomplete="off"
            required
          />
        </div>
        <button class="icon" aria-label="Send the note"><Icon name={icons.send}/></button>
      </form>
    }
  </section>
}
