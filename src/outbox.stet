// Saves each email about a game as it falls due. game_mail.stet sends them.
import server/jobs
import server/saved_state { Tx }
import ../share/grid { Side }
import ./emails { Email }
import ./saved_game { Game }
import ./state { State }

// A job's owner is the person whom it's for.
pub data Outbox {}

pub Outbox is jobs.Queue {
  name = "game emails"
  Value = Email
}

// This is part of every change, so no way of ending a game can leave its email out.
pub fn follow_games(before: State, edit after: State, edit tx: Tx) {
  for (id, game) in changed_games(before, after) {
    if not game.is_over() { continue }
    for reader in Side.all {
      if game.player(reader) != tx.user_id {
        post(edit tx, game, Email { game_id: id, turn: game.moves.size, reader, kind: :game_over })
      }
    }
  }
}

fn changed_games(before: State, after: State) -> List<(Text, Game)> {
  var found = List<(Text, Game)>()
  _ = after.games.all_changes(before.games, (id, _, now) => {
    if now is some(game) { found.push((id, game)) }
    true
  })

  found
}

fn post(edit tx: Tx, game: Game, email: Email) {
  Outbox {}.add(edit tx, game.player(email.reader), email)
}
