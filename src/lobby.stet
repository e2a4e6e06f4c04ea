// The games that are listed on the first screen.
import server/backend { Now, User }
import ../share/warning { Warning }
import ./access
import ./games { ShownGame, all_shown }
import ./state { State }

// `finished` may be just the latest of them, out of `finished_count`.
pub data Lobby {
  going: List<ShownGame>,
  finished: List<ShownGame>,
  finished_count: Int,
  to_watch: List<ShownGame>,
}

const most_to_watch = 6

export query list(user: User, db: State, most_finished: Size) -> Lobby {
  mine = access.own_games(db, user).reversed().sorted_by(((_, game)) => -game.moved_at.ms())
  going = mine.filter(((_, game)) => not game.is_over())
  finished = mine.filter(((_, game)) => game.is_over())
  Lobby {
    going: all_shown(db, user.id, going).sorted_by(game => game.status.side() != game.my_side),
    finished: all_shown(db, user.id, finished[..min(finished.size, most_finished)]),
    finished_count: finished.size,
    to_watch: all_shown(db, user.id, access.others_games(db, user, most_to_watch)),
  }
}

pub data GameWarning { key game_id: Text, warning: Warning }

// An open page reruns a query that takes `now` every two seconds, so this is kept out of `list`.
export query warnings(user: User, now: Now, db: State) -> List<GameWarning> {
  claim succeeds and every shown in result {
    db.games.row(shown.game_id) is some(saved)
      and saved.side_of(user.id) is some(side)
      and saved.warning(side, now) == some(shown.warning)
  }

  access.own_games_in_play(db, user.id).filter_map(((game_id, game)) => {
    GameWarning { game_id, warning: try game.warning(try game.side_of(user.id), now) }
  })
}
