// What's beside the map: how the game stands, what a chosen move would do, or an earlier move.
import icons { Icon }
import ../../share/grid { Side }
import ../../share/narration
import ../../share/position { Position, round_count }
import ../../share/seats { Seats }
import ../../share/status { Status }
import ./choice { Choice }

pub view TurnSummary(seats: Seats, status: Status, now: Position, previous: Position?, on.replay) {
  <header>
    <h2>
      if status is :won(_) | :won_on_farms(_) { <Icon name={icons.trophy}/> }
      {seats.headline(status)}
    </h2>
    <span class="round">"Round {now.round()} of {round_count}"</span>
  </header>
  match status {
    :to_move(_) => if previous is some(before) {
      <p class="news">{narration.news(seats, before, now)}</p>
    }
    :won(side) => {
      margin = now.coins.of(side) - now.coins.of(side.other())
      <p>"{side.country} is richer by {margin.with_noun("coin", "coins")}."</p>
    }
    :won_on_farms(side) => <p>{narration.tiebreak(now, side)}</p>
    :drawn => <p>"The two countries are exactly as rich as each other."</p>
    :resigned(side) | :timed_out(side) => <p>"{seats.who(side.other())} won."</p>
    :called_off => <p>"This game doesn't count for anyone."</p>
  }
  if seats.is_my_move(status) {
    <p class="muted">"Pick a square to build on, or an arrow to shift that row of the river."</p>
  }
  if status.is_over() and now.turn > 0 {
    <footer>
      <button on.click={on.replay()}><Icon name={icons.play}/>"Replay the game"</button>
    </footer>
  }
}

// `on.view` is given how many moves to show, or none for the game as it is now.
pub view LookingBack(
  seats: Seats,
  shown: Position,
  previous: Position?,
  move_count: Int,
  on.view: Int?,
) {
  <header>
    <h2>"Looking back"</h2>
    <span class="round">"Move {shown.turn} of {move_count}"</span>
  </header>
  <p class="news">
    if previous is some(before) {
      {narration.news(seats, before, shown)}
    } else {
      "The river starts straight."
    }
  </p>
  <footer>
    <button
      class="icon"
      aria-label="Earlier move"
      disabled={shown.turn == 0}
      on.click={on.view(shown.turn - 1)}
    >
      <Icon name={icons.step_back}/>
    </button>
    <button
      class="icon"
      aria-label="Later move"
      disabled={shown.turn == move_count}
      on.click={on.view(shown.turn + 1)}
    >
      <Icon name={icons.step_forward}/>
    </button>
    <button autofocus on.click={on.view(none)}>"Back to now"</button>
  </footer>
}

// Nothing is sent until the player has seen what their move does.
pub view Proposal(seats: Seats, now: Position, choice: Choice, on.confirm, on.cancel) {
  <header>
    <h2>
      {narration.command(choice.move)} if not choice.is_held() { "?" }
    </h2>
  </header>
  if now.foul(choice.move) is some(foul) {
    <p class="danger">{foul.reason}</p>
    <footer><button on.click={on.cancel()}>"Choose again"</button></footer>
  } else {
    <Forecast seats={seats} before={now} after={now.after(choice.move)}/>
    match choice.stage {
      :picked => <Answers label="Make this move" on.confirm={on.confirm()} on.cancel={on.cancel()}/>
      :on_its_way => <footer><span class="status primary">"This move is being sent."</span></footer>
      :given_up => {
        <p class="danger">"This move may not have arrived."</p>
        <Answers label="Try again" on.confirm={on.confirm()} on.cancel={on.cancel()}/>
      }
    }
  }
}

view Answers(label: Str, on.confirm, on.cancel) {
  <footer>
    <button class="primary" autofocus on.click={on.confirm()}>{label}</button>
    <button on.click={on.cancel()}>"Choose again"</button>
  </footer>
}

view Forecast(seats: Seats, before: Position, after: Position) {
  live effects = narration.effects(seats, before, after)

  if not @effects.is_empty() { <p class="news">{@effects.join(" ")}</p> }
  <ul class="forecast">
    for side in Side.all {
      (was, will_be) = (before.harvest().of(side), after.harvest().of(side))
      <li class="has-name {side.name}">
        "{seats.whose(side)} harvest "
        <strong>
          if was == will_be { "stays {was}" } else { "{was} → {will_be}" }
        </strong>
      </li>
    }
  </ul>
}
