// The seats of a game that the server has sent.
import ../../share/seats { Seats }
import ../../src/games { ShownGame }

pub fn seats_of(game: ShownGame) -> Seats { Seats(game.west, game.east, game.my_side) }
