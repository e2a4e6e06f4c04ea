// A player stops moving, and their opponent is left waiting.
import test_tabs { css }
import server/scenarios { becomes_true, move_clock, wait }
import ../../share/grid { Side }
import ../../share/position { cut_after, cut_last_move, whole_game }
import ../account { joined }
import ../endings { calling_off, claiming }
import ../games { make_moves, moving }
import ../notes
import ../main { play }
import ../pairing { new_game, paired }
import ../standings

with scenarios, test_tabs

test "a player who is about to lose can't avoid it by never making their last move" {
  play(() => {
    (ann, bo, id) = new_game()
    make_moves(ann, bo, id, cut_last_move(whole_game).0)
    wait(168h)
    tab = ann.open_tab("/games/{id}")
    tab.click("Claim the win")
    tab.click("Claim it")
    expect tab.is_visible("Bo ran out of time") and tab.is_visible("You won.")
  })
}

test "wherever a player stops, a week later their opponent can get out without losing" {
  set_time_limit(2m)
  play(() => {
    ((ann, bo, id), turn) = (new_game(), each(0..24))
    make_moves(ann, bo, id, cut_after(whole_game, turn).0)
    (waiting, side) = if turn % 2 == 0 { (bo, Side.east) } else { (ann, Side.west) }
    wait(168h)

    tab = waiting.open_tab("/games/{id}")
    ways_out = tab.texts(css("main > header button")).filter(label => label != "Resign")
    expect ways_out.size == 1
    tab.click(ways_out[0])
    tab.click(tab.texts(css("dialog button")).filter(label => label != "Cancel")[0])

    // Someone who never moved hasn't taken up the game, and so doesn't lose it.
    status = waiting.send(Server.games.one(id)).status
    expect if turn < 2 { status == :called_off } else { status.winner() == side }
  })
}

test "from the first move, both players see when the seven days run out" {
  play(() => {
    ((ann, bo, id), deadline) = (new_game(), css(".deadline"))
    wait(24h)
    (west, east) = (ann.open_tab("/games/{id}"), bo.open_tab("/games/{id}"))
    expect west.count(deadline) == 0 and east.count(deadline) == 0

    make_moves(ann, bo, id, "A1")
    expect becomes_true(5s, () => west.count(deadline) == 1 and east.count(deadline) == 1)
    expect west.texts(deadline) == ["Bo's seven days to move run out on Mar 9, 2027, 9:00 AM."]
    expect east.texts(deadline) == ["Your seven days to move run out on Mar 9, 2027, 9:00 AM."]
    expect joined("Cy").open_tab("/games/{id}").count(deadline) == 0
    expect ann.open_tab("/practice").count(deadline) == 0

    // A note doesn't restart the count, and a move does.
    move_clock(48h)
    bo.send(Server.notes.send(id, "Still thinking"))
    move_clock(121h)
    wait(1m)
    expect east.texts(deadline) == ["Your seven days to move ran out on Mar 9, 2027, 9:00 AM."]
    make_moves(ann, bo, id, "D1")
    expect becomes_true(5s, () => {
      east.texts(deadline) == ["Ann's seven days to move run out on Mar 16, 2027, 10:01 AM."]
    })

    ann.send(Server.endings.resign(id))
    expect becomes_true(5s, () => east.count(deadline) == 0)
  })
}

test "an open page offers the win after seven days, and it then counts as a resignation would" {
  play(() => {
    (ann, bo, id) = new_game()
    make_moves(ann, bo, id, "A1 D1 A2")
    [west, east, watcher] =
      [ann, bo, joined("Cy")].map(it => it.open_tab("/games/{id}")) else panic("three")
    move_clock(168h - 1m)
    wait(5s)
    expect not west.is_visible("Claim the win")
    expect ann.send(claiming(id, 3)) fails e and e.message.contains("hasn't run out of time")

    wait(115s)
    expect not east.is_visible("Claim the win") and not watcher.is_visible("Claim the win")
    west.click("Claim the win")
    west.click("Cancel")
    expect west.is_visible("Bo's move") and west.is_visible("Resign")
    west.click("Claim the win")
    west.click("Claim it")
    expect becomes_true(5s, () => watcher.is_visible("Bo ran out of time"))
    expect west.is_visible("Bo ran out of time") and east.is_visible("You ran out of time")
    expect watcher.is_visible("Ann won.") and not west.is_visible("Claim the win")
    for tab in [west, watcher] { expect tab.texts(css(".coins")) == ["3 coins", "3 coins"] }
    expect ann.send(Server.standings.list()).map(row => (row.name, row.won, row.lost, row.points))
      == [("Ann", 1, 0, 2), ("Bo", 0, 1, 0)]

    expect bo.send(moving(id, 3, "D2")) fails e and e.message == "This game is over."
    bo.send(Server.notes.send(id, "Sorry, I was away"))
    wait(1s)
    east.click("Rematch")
    expect east.is_visible("Bo and Ann") and east.is_visible("Your move")
  })
}

test "a claim from a screen that hasn't shown the late player's move is refused" {
  play(() => {
    (ann, bo, id) = new_game()
    make_moves(ann, bo, id, "A1 D1 A2")
    wait(192h)
    tab = ann.open_tab("/games/{id}")
    tab.click("Claim the win")
    tab.set_network(:offline)
    bo.send(moving(id, 3, "D2"))
    tab.click("Claim it")
    tab.set_network(:ok)
    expect becomes_true(30s, () => tab.is_visible("Someone has just moved, so take another look."))
    expect tab.is_visible("Your move") and tab.texts(css("main > header button")) == ["Resign"]
  })
}

test "a game that Eastmere never takes up can be called off after seven days, and counts for nobody" {
  play(() => {
    ((ann, bo, id), buttons) = (new_game(), css("main > header button"))
    make_moves(ann, bo, id, "A1")
    (west, east) = (ann.open_tab("/games/{id}"), bo.open_tab("/games/{id}"))
    move_clock(144h)
    wait(1m)
    expect west.texts(buttons) == ["Resign"]
    expect ann.send(calling_off(id, 1)) fails e and e.kind is :forbidden

    move_clock(24h)
    expect becomes_true(1m, () => west.texts(buttons) == ["Call off", "Resign"])
    expect east.texts(buttons) == ["Decline"]
    expect ann.send(claiming(id, 1)) fails e and e.message.contains("hasn't taken up this game")
    wait(1s)
    west.click("Call off")
    west.click("Call off the game")
    expect west.is_visible("Called off") and west.count(buttons) == 0
    expect ann.send(Server.standings.list()).is_empty()
    expect paired("Ann", "Bo") != id
  })
}
