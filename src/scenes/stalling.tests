// A player stops moving, and their opponent is left waiting.
import test_tabs { css }
import server/scenarios { becomes_true, move_clock, wait }
import ../../share/grid { Side }
import ../../share/position { whole_game }
import ../account { joined }
import ../endings
import ../games { make_moves }
import ../notes
import ../main { play }
import ../pairing { new_game }

with scenarios, test_tabs

test "a player who is about to lose can't avoid it by never making their last move" {
  play(() => {
    (ann, bo, id) = new_game()
    make_moves(ann, bo, id, whole_game.words().list()[..23].join(" "))
    wait(168h)
    tab = ann.open_tab("/games/{id}")
    tab.click("Claim the win")
    tab.click("Claim it")
    expect tab.is_visible("Bo ran out of time") and tab.is_visible("You won.")
  })
}

test "wherever a player stops, a week later their opponent can get out without losing" {
  set_time_limit(2m)
  play(() => {
    ((ann, bo, id), turn) = (new_game(), each(0..24))
    make_moves(ann, bo, id, whole_game.words().list()[..turn].join(" "))
    (waiting, side) = if turn % 2 == 0 { (bo, Side.east) } else { (ann, Side.west) }
    wait(168h)

    tab = waiting.open_tab("/games/{id}")
    ways_out = tab.texts(css("main > header button")).filter(label => label != "Resign")
    expect ways_out.size == 1
    tab.click(ways_out[0])
    tab.click(tab.texts(css("dialog button")).filter(label => label != "Cancel")[0])

    // Someone who never moved hasn't taken up the game, and so doesn't lose it.
    status = waiting.send(Server.games.one(id)).status
    expect if turn < 2 { status == :called_off } else { status.winner() == side }
  })
}

test "from the first move, both players see when the seven days run out" {
  play(() => {
    ((ann, bo, id), deadline) = (new_game(), css(".deadline"))
    wait(24h)
    (west, east) = (ann.open_tab("/games/{id}"), bo.open_tab("/games/{id}"))
    expect west.count(deadline) == 0 and east.count(deadline) == 0

    make_moves(ann, bo, id, "A1")
    expect becomes_true(5s, () => west.count(deadline) == 1 and east.count(deadline) == 1)
    expect west.texts(deadline) == ["Bo's seven days to move run out on Mar 9, 2027, 9:00 AM."]
    expect east.texts(deadline) == ["Your seven days to move run out on Mar 9, 2027, 9:00 AM."]
    expect joined("Cy").open_tab("/games/{id}").count(deadline) == 0
    expect ann.open_tab("/practice").count(deadline) == 0

    // A note doesn't restart the count, and a move does.
    move_clock(48h)
    bo.send(Server.notes.send(id, "Still thinking"))
    move_clock(121h)
    wait(1m)
    expect east.texts(deadline) == ["Your seven days to move ran out on Mar 9, 2027, 9:00 AM."]
    make_moves(ann, bo, id, "D1")
    expect becomes_true(5s, () => {
      east.texts(deadline) == ["Ann's seven days to move run out on Mar 16, 2027, 10:01 AM."]
    })

    ann.send(Server.endings.resign(id))
    expect becomes_true(5s, () => east.count(deadline) == 0)
  })
}
