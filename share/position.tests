import ./river { shift_of, square }

// Reads a move such as "B3", which builds there, or "3>", which shifts row 3 east.
pub fn move_of(word: Str) -> Move {
  number = word[..1].to_int() else return :build(square(word))
  :shift(shift_of(number, if word.ends_with(">") { :east } else { :west }))
}

pub fn moves_of(script: Str) -> List<Move> { script.words().list().map(word => move_of(word)) }

pub fn position_of(script: Str) -> Position { position_after(moves_of(script)) }

// A whole game, with its harvests worked out by hand.
//
//     Round  Moves  What happens                          Westmark  Eastmere
//     1      B1 C3                                        3         3
//     2      A1 1<  B1 is stranded in Eastmere            4         5
//     3      3> D1  C3 is washed away                     4         5
//     4      1> D2  B1 comes home                         6         6
//     5      A2 D3                                        9         9
//     6      A3 D4                                        12        12
//     7      A4 D5                                        15        15
//     8      A5 C5                                        18        18
//     9      5> C1  C5 is stranded in Westmark            20        19
//     10     B2 C2                                        23        22
//     11     2> 4>  C2 is stranded too                    25        20
//     12     C3 3<  C2 and C3 are both washed away        23        19
pub const whole_game = "B1 C3 A1 1< 3> D1 1> D2 A2 D3 A3 D4 A4 D5 A5 C5 5> C1 B2 C2 2> 4> C3 3<"

// Each fills their own bank, and is paid 3 + 6 + … + 30 = 165. In each of the last two rounds they
// trade a farm at the top for one at the bottom, and back, so each is paid 30 twice more.
pub const drawn_game = "A1 D1 A2 D2 A3 D3 A4 D4 A5 D5 B1 C1 B2 C2 B3 C3 B4 C4 B5 C5 1> 5< 1< 5>"

const eight_even_rounds = "A1 D1 A2 D2 A3 D3 A4 D4 A5 D5 B1 C1 B2 C2 B3 C3"

// Each has 213 coins. Westmark has 11 farms to 8, though Eastmere built 10 of them.
pub const west_on_farms = "{eight_even_rounds} 2> C5 5< B5 3> C4 C2 5>"

// Each has 219 coins, and Eastmere has 12 farms to 8.
pub const east_on_farms = "{eight_even_rounds} B5 5> C5 1< B4 2< 3< C4"

// Each has 213 coins, and had 9 farms until the last move washed away Westmark's on B2.
pub const east_by_a_flood = "{eight_even_rounds} 1> C5 2> C4 5> 2< 1< 2<"

// Westmark has 209 coins to 208, though Eastmere has 10 farms to 8.
pub const west_by_a_coin = "{eight_even_rounds} 1> 5< 1< 5> B5 1< B4 2<"

// Splits a game into its first `count` moves and the rest.
pub fn cut_after(script: Str, count: Int) -> (Text, Text) {
  words = script.words().list()
  (words[..count].join(" "), words[count..].join(" "))
}

pub fn cut_last_move(script: Str) -> (Text, Text) { cut_after(script, turn_count - 1) }

fn foul_after(script: Str, word: Str) -> Foul? { position_of(script).foul(move_of(word)) }

test "a farm goes on an empty, dry square of one's own side" {
  expect foul_after("", "B1") is none and foul_after("B1", "C1") is none
  expect foul_after("", "C1") == some(:foreign_land)
  expect foul_after("B1", "B2") == some(:foreign_land)
  expect foul_after("B1 C1", "B1") == some(:taken)
  expect foul_after("B1 1< A1", "B1") == some(:taken)
  expect foul_after("3> D1", "C3") == some(:marsh)
  expect foul_after("1> D1", "C1") is none
}

test "a shift can't be reversed at once, but can be later" {
  expect foul_after("3>", "3<") == some(:reversal)
  expect foul_after("A1 3<", "3>") == some(:reversal)
  expect foul_after("3>", "1<") is none
  expect foul_after("3> D1", "3<") is none and foul_after("3> D1 A1", "3<") is none
}

test "a shift can't tear the river or take it off the map" {
  expect foul_after("3>", "3>") == some(:too_sharp)
  expect foul_after("1> 2> 1>", "1>") == some(:off_the_map)
}

test "a harvest comes after both have moved, under the border as it is then" {
  expect position_of("B1").coins == Coins { west: 0, east: 0 }
  expect position_of("B1 D1").coins == Coins { west: 3, east: 3 }
  expect position_of("B1 1<").coins == Coins { west: 1, east: 2 }
  expect position_of("B3 3<").coins == Coins { west: 0, east: 0 }
}

test "a shift washes away a farm in the next row, if it closes a bend there" {
  position = position_of("B2 1< B3 3<")
  expect position.farms.is_empty() and position.coins == Coins { west: 3, east: 0 }
}

test "a whole game pays what was worked out by hand, and then is over" {
  position = position_of(whole_game)
  expect position.coins == Coins { west: 162, east: 153 }
  expect position.is_over() and position.legal_moves().is_empty()
  expect position.foul(move_of("B5")) == some(:game_over)
}

fn farm_counts(script: Str) -> List<Int> {
  Side.all.map(side => position_of(script).farms_in(side))
}

test "a farm counts for the country that it's in, whoever built it" {
  expect farm_counts("") == [0, 0] and farm_counts("B1") == [1, 0]
  expect farm_counts("B1 1<") == [0, 1]
  expect farm_counts(west_on_farms) == [11, 8] and farm_counts(east_on_farms) == [8, 12]
  expect position_of(west_on_farms).farms.count(farm => farm.builder is :east) == 10
  expect farm_counts(drawn_game) == [10, 10] and farm_counts(west_by_a_coin) == [8, 10]
}

test "a farm that's washed away counts for nobody" {
  expect farm_counts(cut_last_move(east_by_a_flood).0) == [9, 9]
  expect farm_counts(east_by_a_flood) == [8, 9]
}

test "a list of moves with a foul in it isn't a game" { expect replay(moves_of("3> 3<")) is none }

test "any game goes on for twelve rounds" (choices: [u8; 24]) {
  var position = Position()
  for choice in choices {
    moves = position.legal_moves()
    position = position.after(moves[Int(choice) % moves.size])
  }

  expect position.is_over()
}

test "the moves that are offered are just the legal ones" (choices: [u8; 24], move: Move) {
  var position = Position()
  for choice in choices {
    moves = position.legal_moves()
    expect moves.count(offered => offered == move)
      == (if position.foul(move) is none { 1 } else { 0 })
    position = position.after(moves[Int(choice) % moves.size])
  }
}
