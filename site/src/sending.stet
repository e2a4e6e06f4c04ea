// Sends a confirmed move to the server, and keeps track of how far it has got.
import calls
import router
import ../../share/position { Move }
import ../../src/games

pub type Stage = on_its_way | given_up
pub data Sent { move: Move, stage: Stage }

// The moves that the server hasn't answered, by game id and turn. They're kept here since sending
// goes on if the player leaves the game's screen.
pub var moves = Map<(Text, Int), Sent>()

pub action send(id: Text, turn: Int, move: Move) {
  overlap if running

  @moves[(id, turn)] = Sent { move, stage: :on_its_way }

  // With no time limit, a page that can't tell whether a try arrived waits until the outage ends.
  // If Try again was pressed during that, it's canceled with the earlier try, and needs a retry.
  await calls.with_timeout(30s, () => {
    await calls.with_retries(() => await Server.games.make_move(id, turn, move))
  }) catch error {
    if error.kind is not :unreachable | :uncertain {
      _ = @moves.swap_remove((id, turn))
      fail error
    }

    @moves[(id, turn)] = Sent { move, stage: :given_up }
    if router.segments() == ["games", id] { return }
    fail calls.unreachable("Your move may not have arrived. Open the game to try again.")
  }

  _ = @moves.swap_remove((id, turn))
}
