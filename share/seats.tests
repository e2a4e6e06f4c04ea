import unicode

test "someone who has lost isn't told that they won, whatever their opponent is called" {
  seats = Seats(each("You", "Sam"), "Sam", :east)
  expect seats.headline(:won(:west)) == "Westmark won"
}

// Each row is one name, however it's typed, and no two rows are the same name. The first three are
// the page's own words.
const spellings: List<List<Text>> = [
  ["You", "YOU", "you", "YOU "],
  ["Westmark", "WESTMARK", "West Mark"],
  ["Eastmere", "eastmere"],
  ["Ann"],
  ["Sam", " sam"],
  ["Ann Lee", "ann  lee", "AnnLee"],
  ["Ann Lea"],
  ["Zoe", "ZOE"],
  ["Zo\u{eb}", "Zoe\u{308}", "ZO\u{cb}", "ZOE\u{308}"],
  ["Zo\u{e9}", "Zoe\u{301}"],
  ["Vi\u{1ec7}t", "Vie\u{323}\u{302}t", "VIE\u{302}\u{323}T"],
  ["Ольга", "ОЛЬГА"],
  ["Οδυσσεύς", "ΟΔΥΣΣΕΎΣ"],
  ["Strauß", "STRAUSS"],
  ["Sıla", "SILA"],
  ["İpek", "ipek", "I\u{307}PEK"],
  ["李明"],
  ["李朋"],
  ["\u{bbfc}", "\u{1106}\u{1175}\u{11ab}"],
]

fn is_same(one: Str, other: Str) -> Bool { spellings.any(row => row.has(one) and row.has(other)) }

// Whom a reader takes a sentence to be about. The page's own words come before a player's name.
fn reading_of(seats: Seats, subject: Str) -> List<Side> {
  if is_same(subject, "You") { return Side.all.filter(side => seats.mine == side) }
  countries = Side.all.filter(side => is_same(subject, side.country))
  if countries.is_empty() {
    Side.all.filter(side => is_same(subject, seats.name(side)))
  } else {
    countries
  }
}

test "whatever the players are called, a sentence about one can't be taken to mean the other" (
  mine: Side?,
  side: Side,
) {
  all_names = spellings.flat_map(row => copy row)
  for west in all_names {
    for east in all_names {
      seats = Seats(west, east, mine)
      expect reading_of(seats, seats.who(side)) == [side]
      expect seats.whose(side) == (if mine == side { "Your" } else { "{seats.who(side)}'s" })
    }
  }
}

const blanks: List<Text> = [
  "",
  " ",
  "\u{a0}",
  "\u{ad}",
  "\u{34f}",
  "\u{2003}",
  "\u{200b}",
  "\u{200d}",
  "\u{2060}",
  "\u{2800}",
  "\u{3000}",
  "\u{3164}",
  "\u{fe0f}",
  "\u{feff}",
  "\u{fff9}",
  "\u{e0041}",
]

fn with_blanks(name: Str, picks: [u8; 4]) -> Text {
  var typed = copy blanks[picks[3] % blanks.size], count = 0
  for character in name.chars {
    typed.add("{character}{blanks[picks[count % 3] % blanks.size]}")
    count += 1
  }

  typed
}

fn are_called_by_country(west: Text, east: Text) -> Bool {
  seats = Seats(west, east, none)
  called = [seats.who(:west), seats.who(:east)]
  expect called == ["Westmark", "Eastmere"] or called == [west, east]
  called == ["Westmark", "Eastmere"]
}

test "the countries stand in just when a name is the other's or the page's, however it's typed" (
  west_picks: [u8; 4],
  east_picks: [u8; 4],
) {
  for i, wests in spellings {
    for j, easts in spellings {
      for west in wests {
        for east in easts {
          expect are_called_by_country(with_blanks(west, west_picks), with_blanks(east, east_picks))
            == (i == j or i < 3 or j < 3)
        }
      }
    }
  }
}

test "no capital, space or invisible character in Unicode tells two names apart" {
  for code in 0..=0x10ffff {
    character = Char.of(u32(code)) else continue
    if character.is_space() or unicode.is_default_ignorable(character) {
      expect are_called_by_country("Bo", "B{character}o")
    }

    if unicode.is_upper(character) or unicode.is_lower(character) {
      name = "B{character}"
      expect are_called_by_country(name, unicode.upper(name))
      expect are_called_by_country(name, unicode.lower(name))
    }
  }
}
