// A list of games, each with a small picture of its map.
import widgets/relative_time { RelativeTime }
import ../../share/grid { Side }
import ../../share/position { position_after, round_count }
import ../../src/games { ShownGame }
import ./map { MapPicture }
import ./seating { seats_of }

pub view GameCards(listed: List<ShownGame>) {
  <ul class="cards">
    for game in listed { <li><GameCard game={game}/></li> }
  </ul>
}

view GameCard(game: ShownGame) {
  live seats = seats_of(game)
  live now = position_after(game.moves)
  live is_my_move = @seats.is_my_move(game.status)

  <a class="game-card" class.mine={@is_my_move} href="/games/{game.id}">
    <div class="picture"><MapPicture position={@now} is_thumbnail={true}/></div>
    <div class="facts">
      <h3>{@seats.headline(game.status)}</h3>
      for side in Side.all {
        <p class="score {side.name}">
          <span>{@seats.name(side)}</span>
          " "
          <strong>"{@now.coins.of(side)}"</strong>
        </p>
      }
      <small class="muted">
        if not game.status.is_over() { "Round {@now.round()} of {round_count} · " }
        <RelativeTime at={game.moved_at} is_past={true}/>
      </small>
    </div>
  </a>
}
