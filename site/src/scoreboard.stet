// Each country's coins, and what its next harvest would be.
import ../../share/grid { Side }
import ../../share/position { Position }
import ../../share/seats { Seats }
import ../../share/status { Status }
import ./map { Emblem }

pub view Scoreboard(seats: Seats, position: Position, status: Status) {
  <div class="scoreboard">
    for side in Side.all {
      <section
        class="country {side.name}"
        class.active={status.side() == side}
        aria-label={side.country}
      >
        <header>
          <Emblem side={side}/>
          <div>
            <h2>{seats.name(side)}</h2>
            <small>
              {side.country} if seats.mine == side { " · you" }
            </small>
          </div>
        </header>
        <p class="coins">
          coins = position.coins.of(side)
          <strong>"{coins}"</strong>
          if coins == 1 { " coin" } else { " coins" }
        </p>
        if not status.is_over() {
          <p class="income">"+{position.harvest().of(side)} a round"</p>
        }
      </section>
    }
  </div>
}
