// Watching a game, and moving in it.
import calls
import server/backend { Now, Tx, User }
import ../share/grid { Side }
import ../share/position { Move, mover }
import ../share/rulebook
import ../share/status { Status }
import ./access
import ./account
import ./rematch_limit
import ./roles { Role }
import ./saved_game { Game }
import ./state { State }

// The page works out the map and the coins from `moves`. `my_side` is none for a spectator.
pub data ShownGame {
  key id: Text,
  west: Text,
  east: Text,
  my_side: Side?,
  moves: List<Move>,
  status: Status,
  moved_at: Moment,
}

fn shown(db: State, user_id: Str, id: Str, game: Game) -> ShownGame {
  ShownGame {
    id,
    west: account.name_of(db, game.west_id),
    east: account.name_of(db, game.east_id),
    my_side: game.side_of(user_id),
    moves: game.moves,
    status: game.status(),
    moved_at: game.moved_at,
  }
}

pub fn all_shown(db: State, user_id: Str, found: [(Text, Game)]) -> List<ShownGame> {
  found.map(((id, game)) => shown(db, user_id, id, game))
}

export query may_call_off(user: User, now: Now, db: State, id: Text) -> Bool {
  // The page offers the button just when pressing it would work.
  claim succeeds == db.games.has(id)
  claim if succeeds {
    db.games.row(id) is some(saved)
      and result == saved.may_be_called_off_by(user.id, user.role >= Role.host.rank(), now)
  }

  access.may_call_off(access.game(db, id), user, now)
}

// The seven days that `side` has for their move.
pub data TimeLimit { side: Side, runs_out_at: Moment, has_run_out: Bool, may_claim_win: Bool }

// Returns none for a spectator, before the first move, and once the game is over.
export query time_limit(user: User, now: Now, db: State, id: Text) -> TimeLimit? {
  claim succeeds == db.games.has(id)
  claim if succeeds and db.games.row(id) is some(saved) {
    (result is not none)
      == (saved.is_played_by(user.id) and saved.is_going() and saved.moves.size >= 1)
  }

  claim if succeeds and result is some(limit) and db.games.row(id) is some(saved) {
    limit.side == rulebook.side_to_move(saved.moves.size)
      and limit.runs_out_at == saved.moved_at + 168h
      and limit.has_run_out == (now >= limit.runs_out_at)
      and limit.may_claim_win == saved.may_be_claimed_by(user.id, now)
  }

  game = access.game(db, id)
  if game.side_of(user.id) is none { return none }
  TimeLimit {
    side: mover(game.moves.size),
    runs_out_at: try game.deadline(),
    has_run_out: game.is_late(now),
    may_claim_win: access.may_claim_win(game, user, now),
  }
}

export query one(user: User, db: State, id: Text) -> ShownGame {
  claim succeeds == db.games.has(id)
  claim if succeeds {
    db.games.row(id) is some(game)
      and result.moves == game.moves
      and result.status == game.outcome()
      and (result.my_side == some(:west)) == (user.id == game.west_id)
      and (result.my_side == some(:east)) == (user.id == game.east_id)
  }

  shown(db, user.id, id, access.game(db, id))
}

// `turn` is how many moves the player had seen when they chose this one.
export mutation make_move(edit db: State, edit tx: Tx, id: Text, turn: Int, move: Move) {
  spec found = (old db).games.row(id)

  // The store's rules would all hold if every move were refused, so this claims just when one is
  // accepted, and that it's the move which is saved.
  claim succeeds
    == (found is some(saved)
      and saved.is_going()
      and turn == saved.moves.size
      and tx.user_id == (if turn % 2 == 0 { saved.west_id } else { saved.east_id })
      and rulebook.allows(saved.moves, move))

  // The opponent's count of rematches goes too, so that they can start two more.
  claim if succeeds and found is some(saved) {
    db.games.row(id) is some(next)
      and next.moves == saved.moves + [move]
      and db.has_only_saved_with_count(
        old db,
        id,
        Game { ..saved, moves: next.moves, moved_at: tx.now, farms_break_ties: true },
        starter_id: Text(saved.opponent_of(tx.user_id)),
        opponent_id: tx.user_id,
        count: none,
      )
  }

  var game = access.own_game(db, tx.user_id, id)
  check_move(db, game, tx.user_id, turn, move)
  game.moves.push(move)
  game.moved_at = tx.now
  game.farms_break_ties = true
  rematch_limit.lift(edit db, game, tx.user_id)
  db.games.put(id, game)
}

fn check_move(db: State, game: Game, user_id: Str, turn: Int, move: Move) {
  claim succeeds
    == (not game.is_over()
      and turn == game.moves.size
      and user_id == (if turn % 2 == 0 { game.west_id } else { game.east_id })
      and rulebook.allows(game.moves, move))

  if game.is_over() { fail calls.invalid("This game is over.") }
  if turn != game.moves.size {
    fail calls.invalid("The game has moved on since you chose that. Take another look at the map.")
  }

  mover_id = game.player(mover(turn))
  if user_id != mover_id {
    fail calls.invalid("It's {account.name_of(db, mover_id)}'s turn.")
  }

  if game.position().foul(move) is some(foul) { fail calls.invalid(foul.reason) }
}
