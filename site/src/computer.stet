// An opponent to practice against, which tries every line of play for a few moves.
import json { Json }
import random
import ../../share/position { Move, Position, mover, round_count }

// `depth` is how many moves it looks at, counting its own.
pub table Level | label: Str | depth: Int {
  gentle        | "Gentle"   | 1
  steady        | "Steady"   | 2
  cunning       | "Cunning"  | 4
}

pub Level is Json

// More than any lead that a game can have.
const unbeatable = 1_000_000

// `seed` picks among moves that look equally good, so that no two games need be the same.
pub fn choose_move(position: Position, level: Level, seed: u64) -> Move {
  var moves = position.legal_moves(), rng = random.new(seed)
  rng.shuffle(edit moves)

  var best_move = moves.first() else panic("the game is over"), best = -unbeatable
  for move in moves {
    value = -search(position.after(move), level.depth - 1, -unbeatable, -best)
    if value > best { (best_move, best) = (move, value) }
  }

  best_move
}

// Returns the lead that the player to move can count on. They can already get `floor` another way,
// and their opponent can hold them to `ceiling`, so anything beyond those needn't be exact.
fn search(position: Position, depth: Int, floor: Int, ceiling: Int) -> Int {
  if depth == 0 or position.is_over() { return final_lead(position) }

  var best = floor
  for move in position.legal_moves() {
    best = max(best, -search(position.after(move), depth - 1, -ceiling, -best))
    if best >= ceiling { break }
  }

  best
}

// How far ahead the player to move would finish, if the map stayed as it is.
fn final_lead(position: Position) -> Int {
  (side, harvest) = (mover(position.turn), position.harvest())
  harvests_left = round_count - position.turn / 2
  lead = position.coins.of(side) - position.coins.of(side.other())
  lead + harvests_left * (harvest.of(side) - harvest.of(side.other()))
}
