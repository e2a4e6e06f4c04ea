// What the game screen shows.
import test_tabs { BrowserTab, css }
import server/scenarios { becomes_true }
import ../../share/position { cut_after, drawn_game, whole_game }
import ../account { joined }
import ../games { make_moves }
import ../main { play }
import ../pairing { new_game }

with scenarios, test_tabs

fn is_farm_drawn(tab: BrowserTab, x: Int, y: Int, builder: Str, coins_to_west: Int) -> Bool {
  farm = ".farm[transform='translate({x} {y})']"
  tab.count(css("{farm} .rising.{builder}")) == 1
    and tab.count(css("{farm} .coin.west")) == coins_to_west
    and tab.count(css("{farm} .coin.east")) == 3 - coins_to_west
}

test "the map shows the river, the marsh, each farm and who it pays" {
  play(() => {
    (ann, bo, id) = new_game()
    make_moves(ann, bo, id, "B1 C3 A2 D5 A4 1< 3>")
    tab = ann.open_tab("/games/{id}")
    expect tab.count(css(".farm")) == 4
    expect is_farm_drawn(tab, 100, 0, "west", 1) and is_farm_drawn(tab, 0, 100, "west", 3)
    expect is_farm_drawn(tab, 0, 300, "west", 3) and is_farm_drawn(tab, 300, 400, "east", 0)
    expect tab.attribute(css(".marsh"), "transform") == "translate(200 200)"
    expect tab.attribute(css(".wreck"), "transform") == "translate(200 200)"

    river = "M100 -40 L100 56 Q100 100 144 100 L156 100 Q200 100 200 144"
      + " L200 156 Q200 200 244 200 L256 200 Q300 200 300 244"
      + " L300 256 Q300 300 256 300 L244 300 Q200 300 200 344"
      + " L200 356 Q200 400 200 400 L200 400 Q200 400 200 444 V540"
    expect tab.attribute(css(".water"), "d") == river
    expect (tab.attribute(css(".old-bed"), "d") else "").contains("L200 156 Q200 200 200 200")
  })
}

test "a spectator sees the coins and the harvests change, and who wins" {
  play(() => {
    (ann, bo, id) = new_game()
    tab = joined("Cy").open_tab("/games/{id}")
    expect tab.is_visible("You're watching") and tab.is_visible("Ann's move")
    expect tab.texts(css(".coins")) == ["0 coins", "0 coins"]

    (opening, rest) = cut_after(whole_game, 5)
    make_moves(ann, bo, id, opening)
    expect becomes_true(5s, () => tab.is_visible("Bo's move") and tab.is_visible("Round 3 of 12"))
    expect tab.texts(css(".coins")) == ["7 coins", "8 coins"]
    expect tab.texts(css(".income")) == ["+4 a round", "+2 a round"]
    expect tab.texts(css(".country.active h2")) == ["Bo"]

    make_moves(ann, bo, id, rest)
    expect becomes_true(5s, () => tab.is_visible("Ann won"))
    expect tab.texts(css(".coins")) == ["162 coins", "153 coins"]
    expect tab.count(css(".income")) == 0
  })
}

test "equal coins and equal farms after twelve rounds are a draw" {
  play(() => {
    (ann, bo, id) = new_game()
    make_moves(ann, bo, id, drawn_game)
    tab = bo.open_tab("/games/{id}")
    expect tab.is_visible("A draw") and tab.texts(css(".coins")) == ["225 coins", "225 coins"]
    expect tab.count(css(".country.active")) == 0
  })
}
