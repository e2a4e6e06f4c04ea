// The first screen that a player sees: their own games, and then other people's.
import ../../src/lobby
import ../../src/requests
import ./ask_button { AskButton }
import ./game_card { GameCards }
import ./layout { Shell }
import ./seating { seats_of }

const page_size = 6

view HomeScreen(finished: Size = page_size) at "/" in Shell {
  live listed = await Server.lobby.list(finished)
  live warnings = await Server.lobby.warnings()
  live has_asked = await Server.requests.has_asked()
  live waiting_count = @listed.going.count(game => seats_of(game).is_my_move(game.status))

  if @waiting_count > 0 { <title>"({@waiting_count}) Your move"</title> }
  <header>
    <h1>"Your games"</h1>
    <AskButton has_asked={@has_asked}/>
  </header>
  if @listed.going.is_empty() {
    <div class="empty">
      <p>"When a host pairs you with a friend, your game will be here."</p>
      <p>
        "Meanwhile, "
        <a href="/rules">"learn the rules"</a>
        " or "
        <a href="/practice">"play the computer"</a> "."
      </p>
    </div>
  } else {
    <div id="going"><GameCards listed={@listed.going} warnings={@warnings}/></div>
  }

  if @listed.finished_count > 0 {
    <section id="finished">
      <h2>"Finished"</h2>
      <GameCards listed={@listed.finished}/>
      if @listed.finished.size < @listed.finished_count {
        <p>
          <a href="/?finished={@listed.finished.size + page_size}#finished">"Show older games"</a>
        </p>
      }
    </section>
  }

  if not @listed.to_watch.is_empty() {
    <section id="to-watch">
      <h2>"Elsewhere on the river"</h2>
      <GameCards listed={@listed.to_watch}/>
    </section>
  }
}
