// How everyone has done, over all the games that have a result.
import fields
import server/backend { User }
import ../share/grid { Side }
import ./access
import ./account
import ./saved_game { Game }
import ./state { State }

// `best` is the most coins that they've had at the end of a game.
pub data Standing {
  id: Text,
  name: Text,
  is_me: Bool,
  place: Int = 0,
  points: Int = 0,
  won: Int = 0,
  drawn: Int = 0,
  lost: Int = 0,
  best: Int = 0,
}

pub Standing is fields.Fields

// The leader comes first. People who have the same points share a place.
export query list(user: User, db: State) -> List<Standing> {
  var by_id = Map<Text, Standing>()
  for game in access.games_with_results(db) {
    for side in Side.all {
      id = game.player(side)
      if not by_id.has(id) {
        by_id[id] = Standing { id, name: account.name_of(db, id), is_me: id == user.id }
      }

      by_id[id].add(game, side)
    }
  }

  rows = by_id.values().sorted_by(row => (-row.points, -row.best))
  rows.map(row => Standing { ..row, place: 1 + rows.count(other => other.points > row.points) })
}

fn Standing.add(edit self, game: Game, side: Side) {
  spec outcome = game.outcome()
  spec other = side.other()
  spec has_won = outcome == :won(side)
    or outcome == :won_on_farms(side)
    or outcome == :resigned(other)
    or outcome == :timed_out(other)
  spec has_lost = outcome == :won(other)
    or outcome == :won_on_farms(other)
    or outcome == :resigned(side)
    or outcome == :timed_out(side)
  claim @won == old @won + (if has_won { 1 } else { 0 })
  claim @lost == old @lost + (if has_lost { 1 } else { 0 })
  claim @drawn == old @drawn + (if has_won or has_lost { 0 } else { 1 })
  claim @points == 2 * @won + @drawn

  match game.status().winner() {
    none => @drawn += 1
    some(winner) => if winner == side { @won += 1 } else { @lost += 1 }
  }

  @points = 2 * @won + @drawn
  @best = max(@best, game.position().coins.of(side))
}
