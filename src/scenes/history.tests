// The chart of harvests, the list of moves, and looking back through a game.
import test_tabs { css }
import server/scenarios { wait }
import ../../share/position { whole_game }
import ../games { make_moves }
import ../main { play }
import ../pairing { new_game }

with scenarios, test_tabs

test "the chart has each round's harvest, and the list has each move, newest first" {
  play(() => {
    (ann, bo, id) = new_game()
    tab = bo.open_tab("/games/{id}")
    expect tab.is_visible("Nobody has moved yet.") and tab.count(css(".bar")) == 0
    make_moves(ann, bo, id, "B1 C3 A1 1< 3>")
    wait(2s)
    expect tab.texts(css(".bar")) == ["3", "3", "4", "5"]
    expect tab.texts(css(".moves .round")) == ["3", "2", "2", "1", "1"]
    expect tab.texts(css(".story")) == [
      "Ann shifted row 3 east. Your farm on C3 is washed away.",
      "You shifted row 1 west. Ann's farm on B1 is stranded in Eastmere.",
      "Ann built a farm on A1.",
      "You built a farm on C3.",
      "Ann built a farm on B1.",
    ]
  })
}

test "a finished game shows its harvests and its margin, and can be replayed" {
  play(() => {
    (ann, bo, id) = new_game()
    make_moves(ann, bo, id, whole_game)
    tab = ann.open_tab("/games/{id}")
    expect tab.texts(css(".bar.west")).join(" ") == "3 4 4 6 9 12 15 18 20 23 25 23"
    expect tab.texts(css(".bar.east")).join(" ") == "3 5 5 6 9 12 15 18 19 22 20 19"
    expect tab.count(css(".bar.east[style*='80%']")) == 1
    expect tab.is_visible("Westmark is richer by 9 coins.")

    tab.click("Replay the game")
    expect tab.count(css(".farm")) == 0 and tab.is_disabled("Earlier move")
    for _ in 0..4 { tab.click("Later move") }
    expect tab.count(css(".farm")) == 3 and tab.texts(css(".coins")) == ["7 coins", "8 coins"]
    tab.click("Back to now")
    expect tab.is_visible("You won")
  })
}

test "a player who is looking back can't move until they return" {
  play(() => {
    (ann, bo, id) = new_game()
    make_moves(ann, bo, id, "B1 C3 A1 D1")
    tab = ann.open_tab("/games/{id}")
    tab.click(css(".story", text: "Bo built a farm on C3."))
    expect tab.is_visible("Move 2 of 4") and tab.is_disabled("A1 in Westmark: empty")
    tab.click("Earlier move")
    expect tab.count(css(".farm")) == 1
    tab.click("Back to now")
    expect tab.count(css(".farm")) == 4 and not tab.is_disabled("A2 in Westmark: empty")
  })
}
