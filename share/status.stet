// How a game stands.
import ./grid { Side }
import ./position { Position, mover }

pub type Status = to_move(Side) | won(Side) | drawn | resigned(Side) | timed_out(Side) | called_off

// How a game stands if nobody has ended it early.
pub fn Status.of(position: Position) -> Status {
  spec coins = position.coins
  claim (result is :to_move(_)) == (position.turn < 24)
  claim if position.turn == 24 {
    (result == :won(:west)) == (coins.west > coins.east)
      and (result == :won(:east)) == (coins.east > coins.west)
      and (result == :drawn) == (coins.east == coins.west)
  }

  if not position.is_over() { return :to_move(mover(position.turn)) }
  if position.coins.richer() is some(side) { :won(side) } else { :drawn }
}

pub fn Status.is_over(self) -> Bool { self is not :to_move(_) }

pub fn Status.winner(self) -> Side? {
  claim (result == some(:west)) == (self is :won(:west) | :resigned(:east) | :timed_out(:east))
  claim (result == some(:east)) == (self is :won(:east) | :resigned(:west) | :timed_out(:west))

  match self {
    :won(side) => side
    :resigned(side) | :timed_out(side) => side.other()
    else => none
  }
}

// The side whose move it is, or that has won.
pub fn Status.side(self) -> Side? {
  if self is :to_move(side) { side } else { @winner() }
}
