// A game laid out to be played or watched: the map, with the scores beside it.
import ../../share/position { Move, replay, round_count }
import ../../share/status { Status }
import ./map { MapPicture }
import ./scoreboard { Scoreboard }
import ./seats { Seats }

pub view GameTable(seats: Seats, moves: List<Move>, status: Status) {
  live now = replay(moves) else panic("a game has only legal moves")
  live previous = replay(moves[..max(moves.size - 1, 0)])
  live active = match status {
    :to_move(side) | :won(side) => some(side)
    else => none
  }

  <div class="game">
    <div class="scores"><Scoreboard seats={seats} position={@now} active={@active}/></div>
    <div class="land"><MapPicture position={@now} previous={@previous}/></div>
    <div class="turn">
      <h2>{seats.headline(status)}</h2>
      <p>"Round {min(@now.turn / 2 + 1, round_count)} of {round_count}"</p>
    </div>
  </div>
}
