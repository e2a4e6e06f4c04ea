// The river, which is the border. It runs between squares, so each square is in one country.
import json { Json }
import ./grid { Row, Side, Square, column_count, row_count }

// Where the river runs in one row, as the number of squares to its west.
pub type Course = Int where 0 <= it <= column_count

pub data Shift { row: Row, toward: Side }
pub Shift is Json

pub fn Shift.reversed(self) -> Shift { Shift { row: @row, toward: @toward.other() } }

pub type River { pub readonly courses: [Course; row_count] }
  // Neighboring rows stay within one column of each other.
  claim every row in 1..row_count { -1 <= @courses[row] - @courses[row - 1] <= 1 }

// The river starts straight down the middle.
pub fn River.new() -> River { River { courses: [column_count / 2; row_count] } }

pub fn River.side_of(self, square: Square) -> Side {
  claim (result == :west) == (square.column + 1 <= @courses[square.row])

  if square.column < @courses[square.row] { :west } else { :east }
}

// Marsh has the river on three sides. The third takes no test, since a square with the other
// country above and below it is always next to the river in its own row.
pub fn River.is_marsh(self, square: Square) -> Bool {
  claim result == (@wet_edges(square) == 3)

  Square { row, column } = square
  if row == 0 or row == row_count - 1 { return false }
  side = @side_of(square)
  @side_of(Square { row: row - 1, column }) != side
    and @side_of(Square { row: row + 1, column }) != side
}

// How many of a square's four edges the river runs along.
spec fn River.wet_edges(self, square: Square) -> Int {
  spec row = square.row
  spec column = square.column
  spec is_west = column < @courses[row]
  spec left = @courses[row] == column
  spec right = @courses[row] == column + 1
  spec top = row > 0 and (column < @courses[row - 1]) != is_west
  spec bottom = row < row_count - 1 and (column < @courses[row + 1]) != is_west
  [left, right, top, bottom].count(is_wet => is_wet)
}

// What can stop a row from shifting.
pub type Snag = off_the_map | too_sharp

pub fn River.snag(self, shift: Shift) -> Snag? {
  course = @course_after(shift)
  if not (0 <= course <= column_count) { return :off_the_map }
  if shift.row > 0 and (course - @courses[shift.row - 1]).abs() > 1 { return :too_sharp }
  if shift.row < row_count - 1 and (course - @courses[shift.row + 1]).abs() > 1 {
    return :too_sharp
  }

  none
}

fn River.course_after(self, shift: Shift) -> Int {
  @courses[shift.row] + (if shift.toward is :east { 1 } else { -1 })
}

pub fn River.shift(edit self, shift: Shift) {
  require @snag(shift) is none

  // One row moves by one square, and the others stay.
  claim every row in 0..row_count {
    @courses[row] - (old @courses)[row]
      == (if row != shift.row { 0 } else if shift.toward == :west { -1 } else { 1 })
  }

  @courses[shift.row] = @course_after(shift)
}
