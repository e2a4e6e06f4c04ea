// What has happened in a game so far. `positions` has the start, and then one for each move.
import ../../share/farms { Coins }
import ../../share/grid { Side }
import ../../share/narration
import ../../share/position { Move, Position, mover, round_count }
import ../../share/seats { Seats }

pub fn positions_of(moves: [Move]) -> List<Position> {
  var positions: List<Position> = [Position()]
  for turn, move in moves { positions.push(positions[turn].after(move)) }
  positions
}

// What each finished round has paid.
fn harvests_of(positions: [Position]) -> List<Coins> {
  positions.filter(it => it.turn > 0 and it.turn % 2 == 0).map(it => it.harvest())
}

pub view HarvestChart(seats: Seats, positions: List<Position>) {
  live harvests = harvests_of(positions)

  // The scale starts at a typical harvest, so that the first ones look as small as they are.
  live tallest = max(24, @harvests.map(paid => max(paid.west, paid.east)).max() else 0)

  <section aria-labelledby="harvests">
    <h2 id="harvests">"Harvests"</h2>
    <ol class="chart">
      for round in 0..round_count {
        <li>
          <div class="bars">
            if @harvests.get(round) is some(paid) {
              for side in Side.all {
                coins = paid.of(side)
                <span
                  class="bar {side.name}"
                  style.height="{100 * coins / @tallest}%"
                  role="img"
                  aria-label="{seats.whose(side)} harvest was {coins}"
                >
                  <b>"{coins}"</b>
                </span>
              }
            }
          </div>
          <span class="round">"{round + 1}"</span>
        </li>
      }
    </ol>
  </section>
}

// Lists the moves, newest first. `on.view` is given how many had been made after the chosen one.
pub view Chronicle(
  seats: Seats,
  positions: List<Position>,
  viewed: Int?,
  can_view: Bool,
  on.view: Int,
) {
  <section aria-labelledby="moves">
    <h2 id="moves">"Moves"</h2>
    if positions.size == 1 { <p class="muted">"Nobody has moved yet."</p> }
    <ol class="moves">
      for after in positions[1..].reversed() key after.turn {
        before = positions[after.turn - 1]
        <li>
          <button
            class="plain {mover(before.turn).name}"
            aria-current={if viewed == after.turn { "step" }}
            disabled={not can_view}
            on.click={on.view(after.turn)}
          >
            <span class="round">"{before.round()}"</span>
            <span class="story has-name">{narration.news(seats, before, after)}</span>
          </button>
        </li>
      }
    </ol>
  </section>
}
