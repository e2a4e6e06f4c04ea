// The buttons at the top of a game: Resign, Decline, Call off and Rematch.
import test_tabs { css }
import server/scenarios { becomes_true }
import ../../share/position { whole_game }
import ../account { joined, signed_in }
import ../games { make_moves }
import ../main { play }
import ../pairing { new_game }

with scenarios, test_tabs

test "a player who is ahead resigns, once they've confirmed it, and their opponent wins" {
  play(() => {
    (ann, bo, id) = new_game()
    make_moves(ann, bo, id, "A1 5<")
    (west, east) = (ann.open_tab("/games/{id}"), bo.open_tab("/games/{id}"))
    west.click("Resign")
    west.click("Cancel")
    expect west.is_visible("Your move") and not west.is_visible("Decline")
    west.click("Resign")
    west.click("Resign the game")
    expect becomes_true(5s, () => east.is_visible("Ann resigned"))
    expect east.texts(css(".country.active h2")) == ["Bo"] and not east.is_visible("Resign")
    expect east.is_visible("You won.") and west.is_visible("Bo won.")
    expect west.is_visible("You resigned") and west.is_disabled("A2 in Westmark: empty")
  })
}

test "a player declines a new game" {
  play(() => {
    (_, bo, id) = new_game()
    tab = bo.open_tab("/games/{id}")
    tab.click("Decline")
    tab.click("Decline the game")
    expect tab.is_visible("Called off")
      and not tab.is_visible("Decline")
      and not tab.is_visible("Rematch")
  })
}

test "a host is offered Call off, and another spectator isn't" {
  play(() => {
    (ann, bo, id) = new_game()
    make_moves(ann, bo, id, "A1 D1")
    (host, cy) = (signed_in("admin").open_tab("/games/{id}"), joined("Cy").open_tab("/games/{id}"))
    expect not cy.is_visible("Call off") and not cy.is_visible("Resign")
    host.click("Call off")
    host.click("Call off the game")
    expect becomes_true(5s, () => cy.is_visible("Called off"))
  })
}

test "one player starts a rematch, and the other follows them to it" {
  play(() => {
    (ann, bo, id) = new_game()
    (west, east) = (ann.open_tab("/games/{id}"), bo.open_tab("/games/{id}"))
    expect not west.is_visible("Rematch")
    make_moves(ann, bo, id, whole_game)
    expect becomes_true(5s, () => east.is_visible("Rematch"))
    expect not joined("Cy").open_tab("/games/{id}").is_visible("Rematch")
    east.click("Rematch")
    expect east.is_visible("Bo and Ann") and east.is_visible("Your move")
    expect becomes_true(5s, () => west.is_visible("Go to the rematch"))
    west.click("Go to the rematch")
    expect west.address() == east.address() and west.texts(css(".coins")) == ["0 coins", "0 coins"]
  })
}
