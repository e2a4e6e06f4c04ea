// A game laid out to be played or watched: the map, with the scores beside it.
import ../../share/position { Move, position_after }
import ../../share/status { Status }
import ./board { BoardButtons }
import ./map { MapPicture }
import ./scoreboard { Scoreboard }
import ./seats { Seats }
import ./turn_panel { Proposal, TurnSummary }

// A move, and the turn that it was chosen for.
pub data Choice { turn: Int, move: Move }

pub view GameTable(seats: Seats, moves: List<Move>, status: Status, on.move: Choice) {
  var choice: Choice? = none

  live now = position_after(moves)
  live previous = if moves.is_empty() {
    none
  } else {
    some(position_after(moves[..moves.size - 1]))
  }

  live can_move = seats.is_my_move(status)

  // A choice lapses when the game moves on, as it may from another device.
  live chosen = if @can_move and @choice?.turn == moves.size { @choice?.move } else { none }
  live preview = if @chosen is some(move) and @now.foul(move) is none {
    some(@now.after(move))
  } else {
    none
  }

  fn choose(move: Move) {
    @choice = if @chosen == move { none } else { some(Choice { turn: moves.size, move }) }
  }

  <div class="game" on.keydown.escape={@choice = none}>
    <Scoreboard seats={seats} position={@now} status={status}/>
    <div class="board">
      <MapPicture
        position={@preview else @now}
        previous={if @preview is none { @previous } else { some(@now) }}
      />
      <BoardButtons
        seats={seats}
        position={@now}
        can_move={@can_move}
        chosen={@chosen}
        on.choose={choose(value)}
      />
    </div>
    <div
      class="turn card"
      class.mine={@can_move}
      class.asking={@chosen is not none}
      aria-live="polite"
      tabindex="-1"
    >
      if @chosen is some(move) {
        <Proposal
          key={move}
          seats={seats}
          now={@now}
          move={move}
          on.confirm={await on.move(Choice { turn: moves.size, move })}
          on.cancel={@choice = none}
        />
      } else {
        <TurnSummary seats={seats} status={status} now={@now} previous={@previous}/>
      }
    </div>
  </div>
}
