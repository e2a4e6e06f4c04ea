// A player stops moving, and their opponent is left waiting.
import test_tabs
import server/scenarios { wait }
import ../../share/position { whole_game }
import ../games { make_moves }
import ../main { play }
import ../pairing { new_game }

with scenarios, test_tabs

test "a player who is about to lose can't avoid it by never making their last move" {
  play(() => {
    (ann, bo, id) = new_game()
    make_moves(ann, bo, id, whole_game.words().list()[..23].join(" "))
    wait(168h)
    tab = ann.open_tab("/games/{id}")
    tab.click("Claim the win")
    tab.click("Claim it")
    expect tab.is_visible("Bo ran out of time") and tab.is_visible("You won.")
  })
}
