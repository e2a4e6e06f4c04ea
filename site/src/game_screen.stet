// One game, for its players and for anyone who is watching.
import locale
import ../../share/seats { Seats }
import ./game_actions { GameActions }
import ./layout { Shell }
import ./notes_panel { NotesPanel }
import ./seating { seats_of }
import ./sending
import ./table { GameTable }
import ../../src/games { TimeLimit }
import ../../src/rematches

view GameScreen(id: Text) at "/games/{id}" in Shell {
  live game = await Server.games.one(id)
  live may_call_off = await Server.games.may_call_off(id)
  live time_limit = await Server.games.time_limit(id)
  live rematch_id = await Server.rematches.of(id)
  live seats = seats_of(@game)

  <title>"{@seats.headline(@game.status)} · {@game.west} and {@game.east}"</title>
  <header>
    <hgroup>
      <h1>"{@game.west} and {@game.east}"</h1>
      if @time_limit is some(limit) { <Deadline seats={@seats} limit={limit}/> }
    </hgroup>
    <GameActions
      game={@game}
      may_call_off={@may_call_off}
      may_claim_win={@time_limit?.may_claim_win == true}
      rematch_id={@rematch_id}
    />
  </header>
  <GameTable
    seats={@seats}
    moves={@game.moves}
    status={@game.status}
    sent={sending.unanswered.get((id, @game.moves.size))}
    on.move={sending.send(id, value)}
  >
    if @game.my_side is not none { <NotesPanel game_id={id} seats={@seats}/> }
  </GameTable>
}

view Deadline(seats: Seats, limit: TimeLimit) {
  <p class="deadline">
    "{seats.whose(limit.side)} seven days to move "
    if limit.has_run_out { "ran out on " } else { "run out on " }
    "{locale.date_time(limit.runs_out_at)}."
  </p>
}
