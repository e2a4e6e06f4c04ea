import ./grid { squares }

pub fn square(name: Str) -> Square {
  squares.first_where(it => it.name() == name) else panic("there's no such square")
}

// Rows are numbered from 1 here, as players number them.
pub fn shift_of(number: Int, toward: Side) -> Shift { Shift { row: number - 1, toward } }

fn river_after(shifts: [(Int, Side)]) -> River {
  var river = River()
  for (number, toward) in shifts { river.shift(shift_of(number, toward)) }
  river
}

fn names_where(is_wanted: fn(Square) -> Bool) -> Text {
  squares.filter(it => is_wanted(it)).map(it => it.name()).join(" ")
}

test "each country starts with two columns, and there's no marsh" {
  river = River()
  expect names_where(it => river.side_of(it) == :west) == "A1 B1 A2 B2 A3 B3 A4 B4 A5 B5"
  expect names_where(it => river.is_marsh(it)) == ""
}

test "a shift hands one square to the other country" {
  river = river_after([(1, :east), (5, :west)])
  expect names_where(it => river.side_of(it) == :west) == "A1 B1 C1 A2 B2 A3 B3 A4 B4 A5"
}

test "a row can't get two columns from the row above or below it" {
  expect river_after([(1, :east)]).snag(shift_of(1, :east)) == some(:too_sharp)
  expect river_after([(5, :west)]).snag(shift_of(5, :west)) == some(:too_sharp)
  expect river_after([(3, :east)]).snag(shift_of(each(2, 4), :west)) == some(:too_sharp)
  expect river_after([(3, :east)]).snag(shift_of(each(1, 5), :west)) is none
}

test "the river can reach the edge of the map, but can't leave it" {
  toward = each(Side.west, Side.east)
  river = river_after([(1, toward), (2, toward), (1, toward)])
  expect river.snag(shift_of(1, toward)) == some(:off_the_map)
}

fn marsh_after(shifts: [(Int, Side)]) -> Text {
  river = river_after(shifts)
  names_where(it => river.is_marsh(it))
}

test "a tight bend makes marsh, which dries out when the bend opens" {
  expect marsh_after([(3, :east)]) == "C3"
  expect marsh_after([(3, :east), (2, :east)]) == ""
  expect marsh_after([(1, :west), (3, :west)]) == "B2 B3"
}
