// The buttons at the top of a game, for whatever this person may do besides moving.
import calls
import icons { Icon }
import router
import widgets/dialog
import ../../share/position
import ../../src/endings
import ../../src/games { ShownGame }
import ../../src/rematches

pub view GameActions(game: ShownGame, may_call_off: Bool, may_claim_win: Bool, rematch_id: Text?) {
  live is_playing = game.my_side is not none
  live has_moved = game.my_side is some(side) and position.has_moved(side, game.moves.size)

  <div class="row">
    if not @is_playing { <span class="badge">"You're watching"</span> }
    if may_claim_win { <ClaimWin game={game}/> }
    if may_call_off {
      <CallOff
        game={game}
        verb={if @is_playing and not @has_moved { "Decline" } else { "Call off" }}
      />
    }
    if rematch_id is some(id) {
      <a class="button" href="/games/{id}">"Go to the rematch"</a>
    } else if not game.status.is_over() {
      if @has_moved { <Resign id={game.id}/> }
    } else if @is_playing and game.status != :called_off {
      <Rematch id={game.id}/>
    }
  </div>
}

view CallOff(game: ShownGame, verb: Str) {
  live decision = calls.deciding_on(game.moves.size)

  <button
    class="ghost"
    on.click={
      if await is_sure(verb, "It won't count as a win or a loss for anyone.") {
        await Server.endings.call_off(game.id, @decision.seen)
      }
    }
  >
    <Icon name={icons.x}/>
    {verb}
  </button>
}

view ClaimWin(game: ShownGame) {
  live decision = calls.deciding_on(game.moves.size)

  <button
    class="primary"
    on.click={
      detail = "Your opponent has had seven days to move. You'll win, whoever is richer."
      if await dialog.confirm("Claim the win?", detail: detail, accept: "Claim it") {
        await Server.endings.claim_win(game.id, @decision.seen)
      }
    }
  >
    <Icon name={icons.trophy}/>
    "Claim the win"
  </button>
}

view Resign(id: Text) {
  <button
    class="ghost"
    on.click={
      if await is_sure("Resign", "Your opponent will win, whoever is richer.") {
        await Server.endings.resign(id)
      }
    }
  >
    <Icon name={icons.flag}/>
    "Resign"
  </button>
}

fn is_sure(verb: Str, detail: Str) -> Bool {
  await dialog.confirm(
    "{verb} this game?",
    detail: detail,
    accept: "{verb} the game",
    is_destructive: true,
  )
}

view Rematch(id: Text) {
  <button class="primary" on.click={router.push("/games/{await Server.rematches.start(id)}")}>
    <Icon name={icons.repeat}/>
    "Rematch"
  </button>
}
