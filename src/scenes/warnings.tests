// What the first screen's cards say once the time for a move is running out.
import test_tabs { BrowserTab, css }
import server/scenarios { becomes_true, move_clock, wait }
import ../account { joined, signed_in }
import ../endings
import ../games { make_moves }
import ../main { play }
import ../pairing { new_game, paired }

with scenarios, test_tabs

fn warnings_on(tabs: [BrowserTab]) -> List<Text> {
  tabs.map(tab => tab.texts(css(".game-card .badge")).join(", "))
}

test "both players' open cards warn of the last day, and then say what each can do" {
  play(() => {
    (ann, bo, id) = new_game()
    (script, for_ann, for_bo) = each(
      ("A1", "You can call it off", "Time is up"),
      ("A1 D1", "Time is up", "You can claim the win"),
      ("A1 D1 A2", "You can claim the win", "Time is up"),
    )

    make_moves(ann, bo, id, script)
    tabs = [copy ann, bo, joined("Cy"), signed_in("admin")].map(it => it.open_tab("/"))
    expect tabs.all(tab => tab.count(css(".game-card")) == 1)
    move_clock(144h - 1m)
    wait(10s)
    expect warnings_on(tabs) == ["", "", "", ""]
    wait(1m)
    expect warnings_on(tabs) == ["Last day", "Last day", "", ""]
    move_clock(24h - 1m)
    wait(10s)
    expect warnings_on(tabs) == ["Last day", "Last day", "", ""]
    wait(1m)
    expect warnings_on(tabs) == [for_ann, for_bo, "", ""]

    ann.send(Server.endings.resign(id))
    expect becomes_true(5s, () => warnings_on(tabs) == ["", "", "", ""])
  })
}

test "a warning is on its own game's card, and there's none before the first move or after the next" {
  play(() => {
    ((ann, bo, _), cy) = (new_game(), joined("Cy"))
    stalled = paired("Cy", "Ann")
    make_moves(cy, ann, stalled, "A1 D1")
    wait(192h)
    tabs = [copy ann, bo].map(it => it.open_tab("/"))
    expect warnings_on(tabs) == ["You can claim the win", ""]
    expect tabs[0].has_text(css(".game-card:has(.badge)"), "Cy's move")

    make_moves(cy, ann, stalled, "A2")
    expect becomes_true(5s, () => warnings_on(tabs) == ["", ""])
  })
}
