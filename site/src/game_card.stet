// A list of games, each with a small picture of its map.
import widgets/relative_time { RelativeTime }
import ../../share/grid { Side }
import ../../share/position { position_after, round_count }
import ../../share/warning { Warning }
import ../../src/games { ShownGame }
import ../../src/lobby { GameWarning }
import ./map { MapPicture }
import ./seating { seats_of }

pub view GameCards(listed: List<ShownGame>, warnings: List<GameWarning> = []) {
  <ul class="cards">
    for game in listed {
      warning = warnings.first_where(it => it.game_id == game.id)?.warning
      <li><GameCard game={game} warning={warning}/></li>
    }
  </ul>
}

view GameCard(game: ShownGame, warning: Warning?) {
  live seats = seats_of(game)
  live now = position_after(game.moves)
  live is_my_move = @seats.is_my_move(game.status)

  <a class="game-card" class.mine={@is_my_move} href="/games/{game.id}">
    <div class="picture"><MapPicture position={@now} is_thumbnail={true}/></div>
    <div class="facts">
      <h3>{@seats.headline(game.status)}</h3>
      if warning is some(it) {
        <span class="badge {if it is :time_is_up { "danger" } else { "warning" }}">{it.label}</span>
      }
      for side in Side.all {
        <p class="score {side.name}">
          <span>{@seats.name(side)}</span>
          " "
          <strong>"{@now.coins.of(side)}"</strong>
        </p>
      }
      <small class="muted">
        if not game.status.is_over() { "Round {@now.round()} of {round_count} · " }
        <RelativeTime at={game.moved_at} is_past={true}/>
      </small>
    </div>
  </a>
}
