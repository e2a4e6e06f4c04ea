// Making moves through the page.
import test_tabs { BrowserTab, css }
import server/scenarios { becomes_true, kill, start, wait }
import ../../share/position { moves_of }
import ../account { joined, signed_in }
import ../games { make_moves, moving }
import ../main { play }
import ../pairing { new_game }
import ../people { id_of }

with scenarios, test_tabs

// The button on a square such as "B3", whatever is there.
pub fn square_button(name: Str) -> Text { css("button[aria-label^='{name} in']") }

test "two players take turns, and each sees what the other did" {
  play(() => {
    (ann, bo, id) = new_game()
    (west, east) = (ann.open_tab("/games/{id}"), bo.open_tab("/games/{id}"))
    expect west.title() == "Your move · Ann and Bo" and east.is_visible("Ann's move")
    west.click("B1 in Westmark: empty")
    west.click("Make this move")
    expect west.is_visible("Bo's move") and west.is_disabled("A1 in Westmark: empty")

    expect becomes_true(5s, () => east.is_visible("Ann built a farm on B1."))
    expect east.attribute(css(".latest"), "aria-label") == "B1 in Westmark: Ann's farm"
    expect east.texts(css(".country small")) == ["Westmark", "Eastmere · you"]
    east.click("Shift row 1 west")
    east.click("Make this move")
    news = "Bo shifted row 1 west. Your farm on B1 is stranded in Eastmere."
    expect becomes_true(5s, () => west.is_visible(news))
    expect west.texts(css(".coins")) == ["1 coin", "2 coins"]
  })
}

test "a move is previewed, and isn't made until it's confirmed" {
  play(() => {
    (ann, bo, id) = new_game()
    make_moves(ann, bo, id, "A1 C5 A2 D1")
    tab = ann.open_tab("/games/{id}")
    tab.click("Shift row 5 east")
    expect tab.is_visible("Bo's farm on C5 is stranded in Westmark.")
    expect tab.texts(css(".forecast li")) == ["Your harvest 6 → 8", "Bo's harvest 6 → 4"]
    expect tab.count(css(".coin.west")) == 8 and tab.count(css(".old-bed")) == 1

    tab.click(square_button("B2"))
    expect tab.texts(css(".forecast li")) == ["Your harvest 6 → 9", "Bo's harvest stays 6"]
    expect tab.count(css(".farm")) == 5
    tab.click("Choose again")
    expect tab.count(css(".farm")) == 4 and tab.is_visible("Your move")
    expect ann.send(Server.games.one(id)).moves.size == 4
  })
}

test "a second press or Escape drops a chosen move, and Escape ends looking back" {
  play(() => {
    (ann, bo, id) = new_game()
    make_moves(ann, bo, id, "A1 D1")
    tab = ann.open_tab("/games/{id}")
    tab.click(square_button("B3"))
    expect tab.count(css(".farm")) == 3
    tab.click(square_button("B3"))
    expect tab.count(css(".farm")) == 2

    tab.click(square_button("B3"))
    expect tab.count(css(".farm")) == 3 and not tab.is_visible("Your move")
    tab.press("escape")
    expect tab.count(css(".farm")) == 2 and tab.is_visible("Your move")

    tab.click(css(".story", text: "You built a farm on A1."))
    expect tab.is_visible("Move 1 of 2") and not tab.is_visible("Your move")
    tab.press("escape")
    expect tab.is_visible("Your move")
    expect ann.send(Server.games.one(id)).moves == moves_of("A1 D1")
  })
}

test "only legal moves are lit, and choosing another says what's wrong with it" {
  play(() => {
    (ann, bo, id) = new_game()
    make_moves(ann, bo, id, "A1 3<")
    tab = ann.open_tab("/games/{id}")
    expect tab.count(css(".square.allowed")) == 8 and tab.count(css(".arrow.allowed")) == 6
    tab.click("Shift row 3 east")
    expect tab.is_visible("You can't reverse the shift that your opponent just made.")
    expect not tab.is_visible("Make this move")
    tab.click(square_button("D1"))
    expect tab.is_visible("You can only build on your own side of the river.")
  })
}

test "a spectator has nothing to press" {
  play(() => {
    (_, _, id) = new_game()
    expect joined("Cy").open_tab("/games/{id}").count(css(".board button:not([disabled])")) == 0
  })
}

test "a move is made once, whatever the network does" {
  play(() => {
    (ann, _, id) = new_game()
    tab = ann.open_tab("/games/{id}")
    tab.click("Shift row 2 east")
    tab.set_network(each(:lost_request(1), :lost_reply(1), :repeat(5s)), only: "make_move")
    tab.click("Make this move")
    wait(45s)
    expect ann.send(Server.games.one(id)).moves == moves_of("2>")
    expect tab.is_visible("Bo's move") and not tab.screen().contains("moved on")
  })
}

test "a move that arrives a round late isn't made" {
  play(() => {
    (ann, bo, id) = new_game()
    tab = ann.open_tab("/games/{id}")
    tab.click(square_button("A5"))
    tab.set_network(:late_request(3s), only: "make_move")
    tab.click("Make this move")
    make_moves(ann, bo, id, "A1 D1")
    wait(5s)
    expect tab.screen().contains("The game has moved on")
    expect ann.send(Server.games.one(id)).moves == moves_of("A1 D1")
    expect tab.is_visible("Your move") and not tab.is_visible("Make this move")
  })
}

test "an open game carries on after the server restarts" {
  play(() => {
    (ann, bo, id) = new_game()
    tab = bo.open_tab("/games/{id}")
    kill()
    start([])
    ann.send(moving(id, 0, "A1"))
    expect becomes_true(1m, () => tab.is_visible("Your move"))
  })
}

test "a player whose account is disabled mid-game can no longer move" {
  play(() => {
    ((ann, bo, id), host) = (new_game(), signed_in("admin"))
    tab = ann.open_tab("/games/{id}")
    _ = host.send(Server.people.set_disabled(id_of(host, "Ann"), true))
    expect becomes_true(1m, () => tab.is_visible("Sign in"))
    expect ann.send(moving(id, 0, "A1")) fails e and e.kind is :signed_out
    expect bo.send(Server.games.one(id)).moves.is_empty()
  })
}
