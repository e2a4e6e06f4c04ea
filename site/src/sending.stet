// Sends a confirmed move to the server, and keeps track of how far it has got.
import calls
import router
import ../../src/games
import ./choice { Choice }

// The choices that the server hasn't answered, by game id and turn. They're kept here since sending
// goes on if the player leaves the game's screen.
pub var unanswered = Map<(Text, Int), Choice>()

pub action send(id: Text, choice: Choice) {
  overlap if running

  @unanswered[(id, choice.turn)] = Choice { ..choice, stage: :on_its_way }

  // Without this time limit, the player would be kept waiting for as long as an outage lasts.
  await calls.with_timeout(30s, () => {
    // After the page gives up on a call, Stet cancels it as soon as the server can be reached. Try
    // again counts as that same call, so if it's pressed during the outage, it's canceled too. The
    // retry then sends the move as a new call.
    await calls.with_retries(() => await Server.games.make_move(id, choice.turn, choice.move))
  }) catch error {
    if error.kind is not :unreachable | :uncertain {
      _ = @unanswered.swap_remove((id, choice.turn))
      fail error
    }

    @unanswered[(id, choice.turn)] = Choice { ..choice, stage: :given_up }
    if router.segments() == ["games", id] { return }
    fail calls.unreachable("Your move may not have arrived. Open the game to try again.")
  }

  _ = @unanswered.swap_remove((id, choice.turn))
}
