// The rules as the brief words them, for a whole list of moves. None of this is built. It calls
// none of the code that plays the game, and spells out its own numbers, so a slip there can't hide.
import ./farms { Farm }
import ./grid { Side, Square }
import ./position { Move }
import ./status { Status }

// How many squares lie west of the river in a row, once these moves have been made.
pub spec fn course(moves: [Move], row: Int) -> Int {
  last = moves.last() else return 2
  earlier = course(moves[..moves.size - 1], row)
  if last is :shift(shift) and shift.row == row { earlier + step(shift.toward) } else { earlier }
}

spec fn step(toward: Side) -> Int {
  if toward == :west { -1 } else { 1 }
}

spec fn country(moves: [Move], row: Int, column: Int) -> Side {
  if column < course(moves, row) { :west } else { :east }
}

// Marsh has the river on three sides: above it, below it, and to its left or its right.
pub spec fn is_marsh(moves: [Move], square: Square) -> Bool {
  spec row = square.row
  spec column = square.column
  0 < row < 4
    and country(moves, row - 1, column) != country(moves, row, column)
    and country(moves, row + 1, column) != country(moves, row, column)
    and (course(moves, row) == column or course(moves, row) == column + 1)
}

// The farms that are standing, oldest first.
pub spec fn farms(moves: [Move]) -> [Farm] {
  last = moves.last() else return []
  earlier = farms(moves[..moves.size - 1])
  match last {
    :build(square) => earlier + [Farm { square, builder: side_to_move(moves.size - 1) }]
    :shift(_) => earlier.filter(farm => not is_marsh(moves, farm.square))
  }
}

pub spec fn side_to_move(turn: Int) -> Side {
  if turn % 2 == 0 { :west } else { :east }
}

// A farm at home pays its builder 3. One abroad pays its builder 1, and its new country 2.
pub spec fn pay(moves: [Move], farm: Farm, side: Side) -> Int {
  is_at_home = country(moves, farm.square.row, farm.square.column) == farm.builder
  if is_at_home {
    if side == farm.builder { 3 } else { 0 }
  } else {
    if side == farm.builder { 1 } else { 2 }
  }
}

// All that a country has been paid: a harvest after each round, under the border as it was then.
pub spec fn coins(moves: [Move], side: Side) -> Int {
  if moves.is_empty() { return 0 }
  earlier = coins(moves[..moves.size - 1], side)
  if moves.size % 2 == 1 { return earlier }
  earlier + farms(moves).sum(farm => pay(moves, farm, side))
}

// Whether `move` may come after these moves.
pub spec fn allows(moves: [Move], move: Move) -> Bool {
  if moves.size >= 24 { return false }
  match move {
    :build(square) => country(moves, square.row, square.column) == side_to_move(moves.size)
      and (every farm in farms(moves) { farm.square != square })
      and not is_marsh(moves, square)
    :shift(shift) => {
      moved = course(moves, shift.row) + step(shift.toward)
      0 <= moved <= 4
        and (shift.row == 0 or -1 <= moved - course(moves, shift.row - 1) <= 1)
        and (shift.row == 4 or -1 <= moved - course(moves, shift.row + 1) <= 1)
        and not (moves.last() is some(:shift(last))
          and last.row == shift.row
          and last.toward != shift.toward)
    }
  }
}

// Whether each move was allowed when it was made.
pub spec fn is_game(moves: [Move]) -> Bool {
  every turn in 0..moves.size { allows(moves[..turn], moves[turn]) }
}

// How many of the standing farms are on a country's side of the river, whoever built them.
pub spec fn farms_in(moves: [Move], side: Side) -> Int {
  farms(moves).count(farm => country(moves, farm.square.row, farm.square.column) == side)
}

// The richer country wins after twelve rounds. Between equal coins, the one with more farms does,
// unless the game was finished before farms broke ties.
pub spec fn outcome(moves: [Move], farms_break_ties: Bool) -> Status {
  if moves.size < 24 { return :to_move(side_to_move(moves.size)) }
  lead = coins(moves, :west) - coins(moves, :east)
  if lead > 0 { return :won(:west) }
  if lead < 0 { return :won(:east) }

  farm_lead = farms_in(moves, :west) - farms_in(moves, :east)
  if farms_break_ties and farm_lead > 0 { return :won_on_farms(:west) }
  if farms_break_ties and farm_lead < 0 { :won_on_farms(:east) } else { :drawn }
}
