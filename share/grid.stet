// The map's squares, and the two countries that share them.
import json { Json }

pub const row_count = 5
pub const column_count = 4

pub type Row = Int where 0 <= it < row_count
pub type Column = Int where 0 <= it < column_count

// A side is both a bank of the river and the country on it.
pub table Side | country: Str {
  west         | "Westmark"
  east         | "Eastmere"
}

pub Side is Json

pub table Side.other(self) -> Side {
  :west => :east
  :east => :west
}

pub data Square { row: Row, column: Column }
pub Square is Json

// Players call the top left square A1, and the bottom right one D5.
pub fn Square.name(self) -> Text { "{"ABCD"[@column..@column + 1]}{@row + 1}" }

// In reading order.
pub const squares: List<Square> = list_squares()

fn list_squares() -> List<Square> {
  var found = List<Square>()
  for row in 0..row_count {
    for column in 0..column_count { found.push(Square { row, column }) }
  }

  found
}
