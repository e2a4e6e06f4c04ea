// The buttons at the top of a game, for whatever this person may do besides moving.
import calls
import icons { Icon }
import widgets/dialog
import ../../src/endings
import ../../src/games { ShownGame }

pub view GameActions(game: ShownGame, may_call_off: Bool) {
  live decision = calls.deciding_on(game.moves.size)
  live verb = if game.my_side is none { "Call off" } else { "Decline" }

  <div class="row">
    if game.my_side is none { <span class="badge">"You're watching"</span> }
    if may_call_off {
      <button
        class="ghost"
        on.click={
          detail = "It won't count as a win or a loss for anyone."
          if await dialog.confirm(
            "{@verb} this game?",
            detail: detail,
            accept: "{@verb} the game",
            is_destructive: true,
          ) {
            await Server.endings.call_off(game.id, @decision.seen)
          }
        }
      >
        <Icon name={icons.x}/>
        {@verb}
      </button>
    } else if game.my_side is not none and not game.status.is_over() {
      <button
        class="ghost"
        on.click={
          detail = "Your opponent will win, whoever is richer."
          if await dialog.confirm(
            "Resign this game?",
            detail: detail,
            accept: "Resign the game",
            is_destructive: true,
          ) {
            await Server.endings.resign(game.id)
          }
        }
      >
        <Icon name={icons.flag}/>
        "Resign"
      </button>
    }
  </div>
}
