// Who is playing each side, and how to speak of them to the person who is looking.
import ../../share/grid { Side }
import ../../share/status { Status }
import ../../src/games { ShownGame }

// `mine` is none for a spectator.
pub data Seats { west: Text, east: Text, mine: Side? }

pub fn Seats.of(game: ShownGame) -> Seats {
  Seats { west: game.west, east: game.east, mine: game.my_side }
}

pub fn Seats.name(self, side: Side) -> Str {
  if side is :west { @west } else { @east }
}

// These two begin a sentence.
pub fn Seats.who(self, side: Side) -> Text {
  if @mine == side { "You" } else { @name(side) }
}

pub fn Seats.whose(self, side: Side) -> Text {
  if @mine == side { "Your" } else { "{@name(side)}'s" }
}

pub fn Seats.is_my_move(self, status: Status) -> Bool { status is :to_move(side) and @mine == side }

pub fn Seats.headline(self, status: Status) -> Text {
  match status {
    :to_move(side) => "{@whose(side)} move"
    :won(side) => "{@who(side)} won"
    :drawn => "A draw"
    :resigned(side) => "{@who(side)} resigned"
    :called_off => "Called off"
  }
}
