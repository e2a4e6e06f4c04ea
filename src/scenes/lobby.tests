// The lists on the first screen.
import test_tabs { css }
import server/scenarios { wait }
import ../../share/position { whole_game }
import ../account { joined }
import ../endings { calling_off }
import ../games { make_moves, moving }
import ../main { play }
import ../notes
import ../pairing { new_game, paired }

with scenarios, test_tabs

test "games that wait for me come first, apart from finished ones and other people's" {
  play(() => {
    ((ann, bo, finished), cy, di) = (new_game(), joined("Cy"), joined("Di"))
    make_moves(ann, bo, finished, whole_game)
    make_moves(cy, ann, paired("Cy", "Ann"), "B1 1< A1")
    wait(1m)
    make_moves(ann, di, paired("Ann", "Di"), "A1")
    _ = paired("Bo", "Cy")

    tab = ann.open_tab("/")
    expect tab.title() == "(1) Your move"
    expect tab.texts(css("#going h3")) == ["Your move", "Di's move"]
    expect tab.texts(css("#going .score")) == ["Cy 1", "Ann 2", "Ann 0", "Di 0"]
    expect tab.has_text(css("#going .mine"), "Round 2 of 12")
    expect tab.texts(css("#finished h3")) == ["You won"]
    expect tab.texts(css("#finished .score")) == ["Ann 162", "Bo 153"]
    expect tab.texts(css("#to-watch .score")) == ["Bo 0", "Cy 0"]
    tab.click(css("#finished a"))
    expect tab.address() == "/games/{finished}"
  })
}

test "older games are shown on request, newest first" {
  play(() => {
    (ann, bo, first) = new_game()
    make_moves(ann, bo, first, whole_game)
    make_moves(bo, ann, paired("Bo", "Ann"), whole_game)
    tab = ann.open_tab("/?finished=1")
    expect tab.texts(css("#finished h3")) == ["Bo won"]
    tab.click("Show older games")
    expect tab.texts(css("#finished h3")) == ["Bo won", "You won"]
    expect not tab.is_visible("Show older games")
  })
}

test "a newcomer is told how a game begins" {
  play(() => {
    expect joined("Ann").open_tab("/").has_text(css(".empty"), "When a host pairs you")
  })
}

test "the six latest games of other people are offered to watch, unless they were called off" {
  play(() => {
    (ann, bo) = (joined("Ann"), joined("Bo"))
    for number in 1..=8 {
      _ = joined("P{number}")
      id = paired("Bo", "P{number}")
      if number == 5 { bo.send(calling_off(id, 0)) }
      wait(1m)
    }

    expect ann.open_tab("/").texts(css("#to-watch .east span"))
      == ["P8", "P7", "P6", "P4", "P3", "P2"]
  })
}

test "a start, a move or an end brings a game to the front of those to watch, and a note doesn't" {
  play(() => {
    ((ann, _, anns), cy, _, ed) = (new_game(), joined("Cy"), joined("Di"), joined("Ed"))
    wait(1m)
    cys = paired("Cy", "Di")
    (tab, westmarks) = (ed.open_tab("/"), css("#to-watch .west span"))
    expect tab.texts(westmarks) == ["Cy", "Ann"]
    wait(1m)
    for (player, call, order) in [
      (copy ann, moving(anns, 0, "A1"), "Ann Cy"),
      (copy cy, Server.notes.send(cys, "Good luck"), "Ann Cy"),
      (cy, moving(cys, 0, "A1"), "Cy Ann"),
      (ann, Server.endings.resign(anns), "Ann Cy"),
    ] {
      player.send(call)
      wait(1m)
      expect tab.texts(westmarks).join(" ") == order
    }
  })
}
