test "someone who has lost isn't told that they won, whatever their opponent is called" {
  seats = Seats { west: each("You", "Sam"), east: "Sam", mine: :east }
  expect seats.headline(:won(:west)) == "Westmark won"
}

const awkward_names: List<Text> = ["Ann", "Sam", " sam", "You", "YOU ", "Westmark", "Eastmere"]

// Whom a reader takes a sentence to be about. The page's own words come before a player's name.
fn reading_of(seats: Seats, subject: Str) -> List<Side> {
  if is_same(subject, "You") { return Side.all.filter(side => seats.mine == side) }
  countries = Side.all.filter(side => is_same(subject, side.country))
  if countries.is_empty() {
    Side.all.filter(side => is_same(subject, seats.name(side)))
  } else {
    countries
  }
}

fn is_same(one: Str, other: Str) -> Bool { one.trim().equals_no_case_ascii(other.trim()) }

test "whatever the players are called, a sentence about one can't be taken to mean the other" (
  mine: Side?,
  side: Side,
) {
  for west in awkward_names {
    for east in awkward_names {
      seats = Seats { west, east, mine }
      expect reading_of(seats, seats.who(side)) == [side]
      expect seats.whose(side) == (if mine == side { "Your" } else { "{seats.who(side)}'s" })
    }
  }
}
