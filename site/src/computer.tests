import ../../share/grid { Side }
import ../../share/position { move_of, position_of }

test "it takes a farm that's there for the taking" (seed: u64) {
  expect choose_move(position_of("B1"), each(Level.gentle, Level.steady), seed) == move_of("1<")
}

test "it doesn't build where the next shift would take its farm" (seed: u64) {
  position = position_of("A3")
  expect choose_move(position, :steady, seed) != move_of(each("C1", "C5"))
}

// This tries every line to its end, with nothing cut short.
fn plain_search(position: Position, depth: Int) -> Int {
  if depth == 0 or position.is_over() { return final_lead(position) }
  position.legal_moves().map(move => -plain_search(position.after(move), depth - 1)).max()
    else never
}

test "cutting the search short doesn't change what it finds" {
  position = position_of(each("", "B1 C3 A1", "B1 C3 A1 1< 3> D1 1> D2 A2 D3"))
  expect search(position, 3, -unbeatable, unbeatable) == plain_search(position, 3)
}

test "Cunning beats Gentle from either bank" {
  set_time_limit(2m)
  cunning_side = each(Side.west, Side.east)
  var position = Position()
  while not position.is_over() {
    level = if mover(position.turn) == cunning_side { Level.cunning } else { Level.gentle }
    position = position.after(choose_move(position, level, u64(position.turn)))
  }

  expect position.coins.richer() == cunning_side
}
