// Where a host pairs people. For anyone else the query is refused, and they get the error page.
import icons { Icon }
import widgets/toasts
import ../../share/grid { Side }
import ../../src/pairing { Candidate }
import ./game_card { GameCards }
import ./layout { Shell }
import ./map { Emblem }

view HostScreen() at "/host" in Shell {
  live candidates = await Server.pairing.candidates()
  live in_play = await Server.pairing.in_play()
  var west_id = ""
  var east_id = ""

  <title>"Pair players"</title>
  <header>
    <hgroup>
      <h1>"Pair players"</h1>
      <p>
        "Put two friends on opposite banks. If someone's missing, "
        <a href="/people">"invite them"</a>
        "."
      </p>
    </hgroup>
  </header>
  <form
    class="card pairing"
    on.submit={
      _ = await Server.pairing.pair(@west_id, @east_id)
      (@west_id, @east_id) = ("", "")
      toasts.show("The game has begun.", kind: :success)
    }
  >
    <Bank side={:west} candidates={@candidates} chosen_id={edit @west_id}/>
    <button
      type="button"
      class="icon swap"
      aria-label="Swap banks"
      on.click={(@west_id, @east_id) = (@east_id, @west_id)}
    >
      <Icon name={icons.arrow_left_right}/>
    </button>
    <Bank side={:east} candidates={@candidates} chosen_id={edit @east_id}/>
    <footer><button class="primary">"Start the game"</button></footer>
  </form>

  <section>
    <h2>"Games in play"</h2>
    if @in_play.is_empty() {
      <p class="empty">"Nobody is playing at the moment."</p>
    } else {
      <p class="muted">"The ones that have waited longest for a move come first."</p>
      <GameCards listed={@in_play}/>
    }
  </section>
}

view Bank(side: Side, candidates: List<Candidate>, edit chosen_id: Text) {
  <div class="bank {side.name}">
    <Emblem side={side}/>
    <label>
      if side is :west { "{side.country}, who moves first" } else { {side.country} }
      <select value={edit @chosen_id} required>
        <option value="">"Choose someone"</option>
        for person in candidates {
          <option value={person.id}>"{person.name} ({person.email})"</option>
        }
      </select>
    </label>
  </div>
}
