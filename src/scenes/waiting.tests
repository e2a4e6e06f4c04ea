// A player who is waiting for their turn leaves the page in a hidden tab, and watches its title.
import test_tabs
import server/scenarios { becomes_true, wait }
import ../games { moving }
import ../main { play }
import ../pairing { new_game }

with scenarios, test_tabs

test "a hidden tab's title says when it's the player's move" {
  play(() => {
    (ann, bo, id) = new_game()
    (home, game) = (bo.open_tab("/"), bo.open_tab("/games/{id}"))
    home.hide()
    game.hide()
    wait(5m)
    ann.send(moving(id, 0, "A1"))
    expect becomes_true(1m, () => home.title() == "(1) Your move")
    expect becomes_true(1m, () => game.title() == "Your move · Ann and Bo")
  })
}
