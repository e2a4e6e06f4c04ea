// How a game stands.
import ./grid { Side }
import ./position { Position, mover }

pub type Status =
  | to_move(Side)
  | won(Side)
  | won_on_farms(Side)
  | drawn
  | resigned(Side)
  | timed_out(Side)
  | called_off

// How a game stands if nobody has ended it early. Farms didn't always break ties, and a game that
// was drawn then stays drawn.
pub fn Status.of(position: Position, farms_break_ties: Bool) -> Status {
  spec coins = position.coins
  spec farm_lead = if farms_break_ties {
    position.farms_in(:west) - position.farms_in(:east)
  } else {
    0
  }

  claim (result is :to_move(_)) == (position.turn < 24)
  claim if position.turn == 24 {
    (result == :won(:west)) == (coins.west > coins.east)
      and (result == :won(:east)) == (coins.east > coins.west)
      and (result == :won_on_farms(:west)) == (coins.east == coins.west and farm_lead > 0)
      and (result == :won_on_farms(:east)) == (coins.east == coins.west and farm_lead < 0)
      and (result == :drawn) == (coins.east == coins.west and farm_lead == 0)
  }

  if not position.is_over() { return :to_move(mover(position.turn)) }
  if position.coins.richer() is some(side) { return :won(side) }
  if not farms_break_ties { return :drawn }

  (west, east) = (position.farms_in(:west), position.farms_in(:east))
  if west == east { return :drawn }
  :won_on_farms(if west > east { :west } else { :east })
}

pub fn Status.is_over(self) -> Bool { self is not :to_move(_) }

pub fn Status.winner(self) -> Side? {
  claim (result == some(:west))
    == (self is :won(:west) | :won_on_farms(:west) | :resigned(:east) | :timed_out(:east))
  claim (result == some(:east))
    == (self is :won(:east) | :won_on_farms(:east) | :resigned(:west) | :timed_out(:west))

  match self {
    :won(side) | :won_on_farms(side) => side
    :resigned(side) | :timed_out(side) => side.other()
    else => none
  }
}

// The side whose move it is, or that has won.
pub fn Status.side(self) -> Side? {
  if self is :to_move(side) { side } else { @winner() }
}
