// Short games whose last move shows one of the rules. They're played by the real rules, so a
// picture can't show something that couldn't happen.
import ../../share/grid { Column, Row, Side, Square }
import ../../share/position { Move, position_after }
import ../../share/river { Shift }
import ./map { MapPicture }

fn build(row: Row, column: Column) -> Move { :build(Square { row, column }) }
fn shift(row: Row, toward: Side) -> Move { :shift(Shift { row, toward }) }

pub const building: List<Move> = [build(1, 0), build(3, 3), build(3, 1), build(0, 2)]
pub const stranding: List<Move> = building + [shift(0, :east)]
pub const flooding: List<Move> = stranding + [shift(3, :west)]

pub const midgame: List<Move> = stranding + [
  build(2, 2), build(4, 1), shift(4, :west), build(2, 0), build(1, 3), shift(1, :east),
  shift(3, :west),
]

pub view Example(moves: List<Move>) {
  <MapPicture
    position={position_after(moves)}
    previous={position_after(moves[..moves.size - 1])}
    is_thumbnail={true}
  />
}
