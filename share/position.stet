// The rules of play. The server judges every move with these, and the page previews it.
import json { Json }
import ./farms { Coins, Farm }
import ./grid { Side, Square, row_count, squares }
import ./river { River, Shift }
import ./rulebook

pub const round_count = 12
pub const turn_count = 2 * round_count

pub type Move = build(Square) | shift(Shift)
pub Move is Json

// Why a move isn't allowed.
pub table Foul | reason: Str {
  game_over    | "The game is over."
  foreign_land | "You can only build on your own side of the river."
  taken        | "There's already a farm there."
  marsh        | "That square is marsh: the river is on three sides of it."
  off_the_map  | "The river can't leave the map."
  too_sharp    | "Neighboring rows of the river have to stay within one column of each other."
  reversal     | "You can't reverse the shift that your opponent just made."
}

// Turns are counted from 0, and Westmark moves first in each round.
pub fn mover(turn: Int) -> Side {
  if turn % 2 == 0 { :west } else { :east }
}

// Whether this side has made one of the first `turn` moves.
pub fn has_moved(side: Side, turn: Int) -> Bool {
  turn > (if side is :west { 0 } else { 1 })
}

// Everything about a game at one moment. `turn` is how many moves have been made.
pub type Position {
  pub readonly river: River,
  pub readonly farms: List<Farm>,
  pub readonly coins: Coins,
  pub readonly turn: Int,
  pub readonly last_move: Move?,
}
  claim 0 <= @turn <= turn_count
  // A turn adds one farm at most, and a farm pays 3 in all, so the coins can't overflow.
  claim @farms.size <= @turn
  claim @coins.west >= 0 and @coins.east >= 0 and @coins.west + @coins.east <= 72 * @turn
  // No farm stands in marsh, or shares its square with another.
  claim every farm in @farms { not @river.is_marsh(farm.square) }
  claim every later in 0..@farms.size {
    every earlier in 0..later { @farms[earlier].square != @farms[later].square }
  }

pub fn Position.new() -> Position {
  Position { river: River(), farms: [], coins: Coins {}, turn: 0, last_move: none }
}

pub fn Position.is_over(self) -> Bool { @turn == turn_count }

// The round that's being played, counting from 1. It stays at the last once the game is over.
pub fn Position.round(self) -> Int { min(@turn / 2 + 1, round_count) }

pub fn Position.farm_at(self, square: Square) -> Farm? {
  @farms.first_where(farm => farm.square == square)
}

// How many farms stand in a country, whoever built them.
pub fn Position.farms_in(self, side: Side) -> Int {
  @farms.count(farm => @river.side_of(farm.square) == side)
}

// What a harvest would pay under the border as it is now.
pub fn Position.harvest(self) -> Coins { farms.harvest(@farms, @river) }

// Returns none if the player whose turn it is may make this move.
pub fn Position.foul(self, move: Move) -> Foul? {
  claim (result is none) == (@turn < 24 and @is_legal(move))

  if @is_over() { return :game_over }
  match move {
    :build(square) => @building_foul(square)
    :shift(shift) => @shifting_foul(shift)
  }
}

fn Position.building_foul(self, square: Square) -> Foul? {
  if @river.side_of(square) != mover(@turn) { return :foreign_land }
  if @farm_at(square) is not none { return :taken }
  if @river.is_marsh(square) { return :marsh }
  none
}

fn Position.shifting_foul(self, shift: Shift) -> Foul? {
  if @last_move == some(:shift(shift.reversed())) { return :reversal }
  match @river.snag(shift) {
    some(:off_the_map) => :off_the_map
    some(:too_sharp) => :too_sharp
    none => none
  }
}

// The rules once more, as the brief words them, so that a slip in the code above can't hide.
spec fn Position.is_legal(self, move: Move) -> Bool {
  match move {
    :build(square) => (square.column < @river.courses[square.row]) == (@turn % 2 == 0)
      and (every farm in @farms { farm.square != square })
      and not @river.is_marsh(square)
    :shift(shift) => {
      spec course = @river.courses[shift.row] + (if shift.toward == :west { -1 } else { 1 })
      0 <= course <= 4
        and (every row in 0..row_count {
          if row == shift.row - 1 or row == shift.row + 1 {
            -1 <= course - @river.courses[row] <= 1
          }
        })
        and not (@last_move is some(:shift(last))
          and last.row == shift.row
          and last.toward != shift.toward)
    }
  }
}

// Makes a move, and pays the harvest if that ends a round.
pub fn Position.after(self, move: Move) -> Position {
  require @foul(move) is none

  claim never panics
  claim result.turn == @turn + 1 and result.last_move == some(move)

  // Building adds one farm, and shifting only removes those that it leaves in marsh.
  claim if move is :build(square) {
    result.river == @river and result.farms == @farms + [Farm { square, builder: mover(@turn) }]
  }

  claim if move is :shift(shift) {
    result.farms == @farms.filter(farm => not result.river.is_marsh(farm.square))
      and every row in 0..row_count {
        result.river.courses[row] - @river.courses[row]
          == (if row != shift.row { 0 } else if shift.toward == :west { -1 } else { 1 })
      }
  }

  // A harvest is paid after each second move, under the border as that move leaves it.
  claim if result.turn % 2 == 1 {
    result.coins == @coins
  } else {
    result.coins.west == @coins.west + result.harvest().west
      and result.coins.east == @coins.east + result.harvest().east
  }

  // Nobody loses coins that they've been paid.
  claim result.coins.west >= @coins.west and result.coins.east >= @coins.east

  var river = @river, standing = copy @farms, coins = @coins
  match move {
    :build(square) => standing.push(Farm { square, builder: mover(@turn) })
    :shift(shift) => {
      river.shift(shift)
      standing.retain(farm => not river.is_marsh(farm.square))
    }
  }

  if mover(@turn) is :east {
    paid = farms.harvest(standing, river)
    coins = Coins { west: coins.west + paid.west, east: coins.east + paid.east }
  }

  Position { river, farms: standing, coins, turn: @turn + 1, last_move: move }
}

pub fn Position.legal_moves(self) -> List<Move> {
  var moves = List<Move>()
  for row in 0..row_count {
    for toward in Side.all { moves.push(:shift(Shift { row, toward })) }
  }

  for square in squares { moves.push(:build(square)) }
  moves.filter(move => @foul(move) is none)
}

// Nobody can pass, so a player with no move would be stuck for good. Some shift is always allowed.
pub proof fn nobody_is_stuck(position: Position) {
  claim position.is_over() or any row in 0..row_count {
    position.foul(:shift(Shift { row, toward: :west })) is none
      or position.foul(:shift(Shift { row, toward: :east })) is none
  }
}

// No reply to a shift puts the river back where it was.
pub proof fn a_shift_is_not_undone(start: Position, shift: Shift, reply: Move) {
  require start.foul(:shift(shift)) is none and start.after(:shift(shift)).foul(reply) is none

  claim start.after(:shift(shift)).after(reply).river != start.river
}

// Whether this is where the rulebook says that these moves lead.
pub spec fn Position.follows_from(self, moves: [Move]) -> Bool {
  @turn == moves.size
    and @last_move == moves.last()
    and (every row in 0..5 { @river.courses[row] == rulebook.course(moves, row) })
    and @farms == rulebook.farms(moves)
    and @coins.west == rulebook.coins(moves, :west)
    and @coins.east == rulebook.coins(moves, :east)
}

// The code and the rulebook agree on the last of these moves, if they did on those before it.
proof fn keeps_to_the_rulebook(position: Position, moves: [Move]) {
  require moves.size > 0 and position.follows_from(moves[..moves.size - 1])

  spec move = moves[moves.size - 1]
  claim (position.foul(move) is none) == rulebook.allows(moves[..moves.size - 1], move)
  claim if position.foul(move) is none { position.after(move).follows_from(moves) }

  if position.foul(move) is not none { return }
  next = position.after(move)
  prove every row in 0..5 { next.river.courses[row] == rulebook.course(moves, row) }
  prove next.farms == rulebook.farms(moves)
  prove next.harvest().west == next.farms.sum(farm => rulebook.pay(moves, farm, :west))
  prove next.harvest().east == next.farms.sum(farm => rulebook.pay(moves, farm, :east))
}

// Returns none if any of the moves isn't allowed.
pub fn replay(moves: [Move]) -> Position? {
  claim never panics
  claim (result is not none) == rulebook.is_game(moves)
  claim if result is some(last) { last.follows_from(moves) }

  var position = Position()
  for turn, move in moves {
    // The code and the rulebook agree on the moves so far.
    invariant position.follows_from(moves[..turn]) and rulebook.is_game(moves[..turn])

    proof keeps_to_the_rulebook(position, moves[..turn + 1])
    if position.foul(move) is not none { return none }
    position = position.after(move)
  }

  position
}

// For moves that have already been judged, such as a saved game's.
pub fn position_after(moves: [Move]) -> Position {
  claim rulebook.is_game(moves) and result.follows_from(moves)

  replay(moves) else panic("a game has only legal moves")
}
