// Farms, and what they pay.
import ./grid { Side, Square }
import ./river { River }

pub data Farm { square: Square, builder: Side }

pub fn Farm.is_abroad(self, river: River) -> Bool { river.side_of(@square) != @builder }

// What one farm pays `side` at a harvest.
pub fn Farm.pay(self, river: River, side: Side) -> Int {
  spec country = river.side_of(@square)
  claim if side == @builder {
    result == (if country == side { 3 } else { 1 })
  }

  claim if side != @builder {
    result == (if country == side { 2 } else { 0 })
  }

  share(is_builder: side == @builder, is_abroad: @is_abroad(river))
}

table share(is_builder: Bool, is_abroad: Bool) -> Int {
  true  | false => 3
  true  | true  => 1
  false | true  => 2
  false | false => 0
}

pub data Coins { west: Int = 0, east: Int = 0 }

pub fn Coins.of(self, side: Side) -> Int {
  if side is :west { @west } else { @east }
}

// Returns none if they're level.
pub fn Coins.richer(self) -> Side? {
  claim (result == some(:west)) == (@west > @east)
  claim (result == some(:east)) == (@east > @west)

  if @west == @east { none } else if @west > @east { :west } else { :east }
}

pub fn harvest(farms: [Farm], river: River) -> Coins {
  claim result.west == farms.sum(farm => farm.pay(river, :west))
  claim result.east == farms.sum(farm => farm.pay(river, :east))

  // The border only divides a harvest, and never makes a coin or loses one.
  claim result.west >= 0 and result.east >= 0 and result.west + result.east == 3 * farms.size

  var paid = Coins {}
  for farm in farms {
    paid.west += farm.pay(river, :west)
    paid.east += farm.pay(river, :east)
  }

  paid
}
