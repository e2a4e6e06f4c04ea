// What's beside the map: whose move it is, or what the move that they've chosen would do.
import ../../share/grid { Side }
import ../../share/position { Move, Position, round_count }
import ../../share/status { Status }
import ./narration
import ./seats { Seats }

pub view TurnSummary(seats: Seats, status: Status, now: Position, previous: Position?) {
  <header>
    <h2>{seats.headline(status)}</h2>
    <span class="round">"Round {now.round()} of {round_count}"</span>
  </header>
  if now.last_move is some(move) and previous is some(before) {
    <p class="news">
      {([narration.report(seats, before.turn, move)] + narration.effects(seats, before, now)).join(
        " "
      )}
    </p>
  }
  if seats.is_my_move(status) {
    <p class="muted">"Pick a square to build on, or an arrow to shift that row of the river."</p>
  }
}

// Nothing is sent until the player has seen what their move does.
pub view Proposal(seats: Seats, now: Position, move: Move, on.confirm, on.cancel) {
  <header><h2>"{narration.command(move)}?"</h2></header>
  if now.foul(move) is some(foul) {
    <p class="danger">{foul.reason}</p>
    <footer><button on.click={on.cancel()}>"Choose again"</button></footer>
  } else {
    <Forecast seats={seats} before={now} after={now.after(move)}/>
    <footer>
      <button class="primary" autofocus on.click={await on.confirm()}>"Make this move"</button>
      <button on.click={on.cancel()}>"Choose again"</button>
    </footer>
  }
}

view Forecast(seats: Seats, before: Position, after: Position) {
  live effects = narration.effects(seats, before, after)

  if not @effects.is_empty() { <p class="news">{@effects.join(" ")}</p> }
  <ul class="forecast">
    for side in Side.all {
      (was, will_be) = (before.harvest().of(side), after.harvest().of(side))
      <li class={side.name}>
        "{seats.whose(side)} harvest "
        <strong>
          if was == will_be { "stays {was}" } else { "{was} → {will_be}" }
        </strong>
      </li>
    }
  </ul>
}
