// Proves that no game ends in a way that would wrong a player, or leaves one waiting for good.
part of saved_game

// Nobody loses unless they resigned, ran out of time, or played all twelve rounds and were paid
// less, or were paid the same and left with fewer farms.
pub proof fn nobody_is_robbed(game: Game, side: Side, opponent: Side) {
  require side != opponent and game.status().winner() == some(opponent)

  claim game.ending == some(:resigned(side))
    or game.ending == some(:timed_out(side))
    or (game.moves.size == 24
      and rulebook.coins(game.moves, side) < rulebook.coins(game.moves, opponent))
    or (game.moves.size == 24
      and game.farms_break_ties
      and rulebook.coins(game.moves, side) == rulebook.coins(game.moves, opponent)
      and rulebook.farms_in(game.moves, side) < rulebook.farms_in(game.moves, opponent))
}

// Farms never take a win away from the country that's richer after twelve rounds.
pub proof fn the_richer_country_wins(game: Game, side: Side, opponent: Side) {
  require rulebook.is_game(game.moves) and game.ending is none and game.moves.size == 24
  require rulebook.coins(game.moves, side) > rulebook.coins(game.moves, opponent)

  claim game.status() == :won(side) and game.status().winner() == some(side)
}

// A game that was drawn before farms broke ties is never given a winner.
pub proof fn an_earlier_draw_stands(game: Game) {
  require rulebook.is_game(game.moves)
    and game.ending is none
    and game.moves.size == 24
    and not game.farms_break_ties
  require rulebook.coins(game.moves, :west) == rulebook.coins(game.moves, :east)

  claim game.status() == :drawn and game.status().winner() is none
}

// Whoever has waited seven days for a move can get out without resigning, and with no host's help.
pub proof fn nobody_is_kept_waiting(game: Game, now: Moment) {
  require game.status() is :to_move(_) and now - game.moved_at >= 168h

  spec waiting_id = if game.status() == :to_move(:west) { game.east_id } else { game.west_id }
  claim game.may_be_claimed_by(waiting_id, now) or game.may_be_called_off_by(waiting_id, false, now)
}
