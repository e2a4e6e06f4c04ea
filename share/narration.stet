// Puts moves and squares into words.
import ./farms { Farm }
import ./grid { Side, Square }
import ./position { Move, Position, mover }
import ./seats { Seats }

pub fn command(move: Move) -> Text {
  match move {
    :build(square) => "Build a farm on {square.name()}"
    :shift(shift) => "Shift row {shift.row + 1} {shift.toward.name}"
  }
}

// Tells of the move that led from one position to the next.
pub fn news(seats: Seats, before: Position, after: Position) -> Text {
  move = after.last_move else panic("only the first position has no last move")
  ([report(seats, before.turn, move)] + effects(seats, before, after)).join(" ")
}

fn report(seats: Seats, turn: Int, move: Move) -> Text {
  who = seats.who(mover(turn))
  match move {
    :build(square) => "{who} built a farm on {square.name()}."
    :shift(shift) => "{who} shifted row {shift.row + 1} {shift.toward.name}."
  }
}

// A sentence for each farm that a move washes away or puts in another country.
pub fn effects(seats: Seats, before: Position, after: Position) -> List<Text> {
  before.farms.filter_map(farm => {
    "{seats.whose(farm.builder)} farm on {farm.square.name()} {try fate(farm, before, after)}."
  })
}

fn fate(farm: Farm, before: Position, after: Position) -> Text? {
  if not after.farms.has(farm) { return "is washed away" }
  match (farm.is_abroad(before.river), farm.is_abroad(after.river)) {
    (false, true) => "is stranded in {farm.builder.other().country}"
    (true, false) => "comes home"
    else => none
  }
}

// Gives the numbers behind a win on farms.
pub fn tiebreak(last: Position, winner: Side) -> Text {
  coins = last.coins.of(winner).with_noun("coin", "coins")
  (more, fewer) = (last.farms_in(winner), last.farms_in(winner.other()))
  "Each country has {coins}, and {winner.country} has {more.with_noun("farm", "farms")} to {fewer}."
}

// What the picture shows in a square, for someone who can't see it.
pub fn describe(seats: Seats, position: Position, square: Square) -> Text {
  place = "{square.name()} in {position.river.side_of(square).country}"
  if position.farm_at(square) is some(farm) { return "{place}: {seats.whose(farm.builder)} farm" }
  if position.river.is_marsh(square) { "{place}: marsh" } else { "{place}: empty" }
}
