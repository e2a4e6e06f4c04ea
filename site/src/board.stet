// The buttons that lie over the map: one on each square, and an arrow at each end of each row.
import icons { Icon }
import ../../share/grid { Row, Side, Square, column_count, row_count }
import ../../share/narration
import ../../share/position { Move, Position }
import ../../share/river { Shift }
import ../../share/seats { Seats }

// A move that isn't allowed can still be chosen, so that the player can be told why.
pub view BoardButtons(
  seats: Seats,
  position: Position,
  can_move: Bool,
  chosen: Move?,
  on.choose: Move,
) {
  <div class="buttons" role="group" aria-label="The map">
    for row in 0..row_count {
      for move in moves_in(row) key move {
        <button
          class={if move is :build(_) { "square" } else { "arrow" }}
          class.allowed={can_move and position.foul(move) is none}
          class.latest={move is :build(_) and position.last_move == move}
          aria-label={label(seats, position, move)}
          aria-pressed={if can_move { chosen == move }}
          disabled={not can_move}
          on.click={on.choose(move)}
        >
          match move {
            :build(_) => <Icon name={icons.plus}/>
            :shift(shift) => <Arrow shift={shift}/>
          }
        </button>
      }
    }
  </div>
}

view Arrow(shift: Shift) {
  if shift.toward is :west { <Icon name={icons.chevron_left}/> }
  "{shift.row + 1}"
  if shift.toward is :east { <Icon name={icons.chevron_right}/> }
}

// From left to right.
fn moves_in(row: Row) -> List<Move> {
  var moves: List<Move> = [:shift(Shift { row, toward: :west })]
  for column in 0..column_count { moves.push(:build(Square { row, column })) }
  moves.push(:shift(Shift { row, toward: :east }))
  moves
}

fn label(seats: Seats, position: Position, move: Move) -> Text {
  if move is :build(square) {
    narration.describe(seats, position, square)
  } else {
    narration.command(move)
  }
}
