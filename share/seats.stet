// Who is playing each side, and how to speak of them to the person who is looking.
import ./grid { Side }
import ./names
import ./status { Status }

// `mine` is none for a spectator.
pub type Seats { west: Text, east: Text, pub readonly mine: Side?, are_names_clear: Bool }

pub fn Seats.new(west: Str, east: Str, mine: Side?) -> Seats {
  words: List<Text> = [west, east, "You", Side.west.country, Side.east.country]
  Seats { west, east, mine, are_names_clear: names.are_distinct(words) }
}

pub fn Seats.name(self, side: Side) -> Str {
  if side is :west { @west } else { @east }
}

// These two begin a sentence.
pub fn Seats.who(self, side: Side) -> Text {
  if @mine == side { "You" } else { @clear_name(side) }
}

pub fn Seats.whose(self, side: Side) -> Text {
  if @mine == side { "Your" } else { "{@clear_name(side)}'s" }
}

// If a player's name could be taken for someone else, the countries' names stand in for both.
fn Seats.clear_name(self, side: Side) -> Str {
  if @are_names_clear { @name(side) } else { side.country }
}

pub fn Seats.is_my_move(self, status: Status) -> Bool { status is :to_move(side) and @mine == side }

pub fn Seats.headline(self, status: Status) -> Text {
  match status {
    :to_move(side) => "{@whose(side)} move"
    :won(side) => "{@who(side)} won"
    :won_on_farms(side) => "{@who(side)} won on farms"
    :drawn => "A draw"
    :resigned(side) => "{@who(side)} resigned"
    :timed_out(side) => "{@who(side)} ran out of time"
    :called_off => "Called off"
  }
}
