// Where a host pairs people. For anyone else the query is refused, and they get the error page.
import avatar { Avatar }
import icons { Icon }
import widgets/relative_time { RelativeTime }
import widgets/toasts
import ../../share/grid { Side }
import ../../src/pairing { Candidate }
import ./game_card { GameCards }
import ./layout { Shell }
import ./map { Emblem }

view HostScreen() at "/host" in Shell {
  live candidates = await Server.pairing.candidates()
  live in_play = await Server.pairing.in_play()
  var west_id = ""
  var east_id = ""

  live waiting = @candidates
    .filter(it => it.asked_at is not none)
    .sorted_by(it => it.asked_at else Moment.epoch())

  // Puts someone on the first bank that's free, or else on the second.
  fn seat(id: Text) {
    if @west_id.is_empty() { @west_id = id } else { @east_id = id }
  }

  <title>"Pair players"</title>
  <header>
    <hgroup>
      <h1>"Pair players"</h1>
      <p>
        "Put two friends on opposite banks. If someone's missing, "
        <a href="/people">"invite them"</a>
        "."
      </p>
    </hgroup>
  </header>
  <form
    class="card pairing"
    on.submit={
      _ = await Server.pairing.pair(@west_id, @east_id)
      (@west_id, @east_id) = ("", "")
      toasts.show("The game has begun.", kind: :success)
    }
  >
    <Bank side={:west} candidates={@candidates} chosen_id={edit @west_id}/>
    <button
      type="button"
      class="icon swap"
      aria-label="Swap banks"
      on.click={(@west_id, @east_id) = (@east_id, @west_id)}
    >
      <Icon name={icons.arrow_left_right}/>
    </button>
    <Bank side={:east} candidates={@candidates} chosen_id={edit @east_id}/>
    <footer><button class="primary">"Start the game"</button></footer>
  </form>

  if not @waiting.is_empty() {
    <section>
      <h2>"Waiting for a game"</h2>
      <ul class="list">
        for person in @waiting {
          is_seated = person.id == @west_id or person.id == @east_id
          <WaitingRow person={person} is_seated={is_seated} on.seat={seat(person.id)}/>
        }
      </ul>
    </section>
  }

  <section>
    <h2>"Games in play"</h2>
    if @in_play.is_empty() {
      <p class="empty">"Nobody is playing at the moment."</p>
    } else {
      <p class="muted">"The ones that have waited longest for a move come first."</p>
      <GameCards listed={@in_play}/>
    }
  </section>
}

view WaitingRow(person: Candidate, is_seated: Bool, on.seat) {
  <li>
    <Avatar name={person.name}/>
    <div>
      <span class="name">{person.name}</span>
      if person.asked_at is some(asked_at) {
        <small>"Asked " <RelativeTime at={asked_at} is_past={true}/></small>
      }
    </div>
    <button aria-label="Choose {person.name}" disabled={is_seated} on.click={on.seat()}>
      if is_seated { "Chosen" } else { "Choose" }
    </button>
  </li>
}

view Bank(side: Side, candidates: List<Candidate>, edit chosen_id: Text) {
  <div class="bank {side.name}">
    <Emblem side={side}/>
    <label>
      if side is :west { "{side.country}, who moves first" } else { {side.country} }
      <select value={edit @chosen_id} required>
        <option value="">"Choose someone"</option>
        for person in candidates {
          <option value={person.id}>"{person.name} ({person.email})"</option>
        }
      </select>
    </label>
  </div>
}
