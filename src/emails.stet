// The emails about a game, and when each is due.
import json { Json }
import ../share/grid { Side }
import ../share/position { mover }
import ./saved_game { Game }

pub table EmailKind | title: Str {
  your_move         | "Your move"
  last_day          | "Last day"
  time_is_up        | "Time is up"
  game_over         | "Game over"
}

pub EmailKind is Json

// An email that's waiting to be sent. It has no words or address, since those are looked up for
// each try. `turn` is how many moves had been made when it fell due.
pub data Email { game_id: Text, turn: Int, reader: Side, kind: EmailKind }
pub Email is Json { is_saved = true }

// So that people who are playing live aren't pestered.
const grace = 15m

pub fn first_due_at(game: Game) -> Moment { game.moved_at + grace }

// When the next email about this turn falls due, if any is still to come.
pub fn next_due_at(game: Game, now: Moment) -> Moment? {
  // No email falls due before then, so none is missed.
  claim every later: Moment, reader: Side {
    if now <= later and not (result is some(next) and next <= later) {
      latest(game, reader, later) == latest(game, reader, now)
    }
  }

  claim if result is some(next) { next > now }

  times = [some(first_due_at(game)), game.last_day(), game.deadline()]
  times.filter_map(time => time).first_where(time => time > now)
}

// The latest email to have fallen due to this player, about the game as it is. No other may go.
pub fn latest(game: Game, reader: Side, now: Moment) -> EmailKind? {
  claim every kind: EmailKind { (result == some(kind)) == is_true(kind, game, reader, now) }

  if game.is_over() { return :game_over }
  if game.is_late(now) { return :time_is_up }
  if reader != mover(game.moves.size) { return none }
  if game.has_reached_last_day(now) { return :last_day }
  if now >= first_due_at(game) { :your_move } else { none }
}

pub fn Email.is_current(self, game: Game, now: Moment) -> Bool {
  @turn == game.moves.size and latest(game, @reader, now) == @kind
}

// Whether such an email would be true and timely, in the words of NOTES.md.
pub spec fn is_true(kind: EmailKind, game: Game, reader: Side, now: Moment) -> Bool {
  spec is_to_move = game.is_going() and (reader == :west) == (game.moves.size % 2 == 0)
  spec has_deadline = game.is_going() and game.moves.size >= 1
  match kind {
    :your_move => is_to_move
      and now >= game.moved_at + 15m
      and not (has_deadline and now >= game.moved_at + 144h)
    :last_day => is_to_move and has_deadline and game.moved_at + 144h <= now < game.moved_at + 168h
    :time_is_up => has_deadline and now >= game.moved_at + 168h
    :game_over => not game.is_going()
  }
}
