import calls { Seen }
import test_tabs { css }
import server/scenarios
import ../share/position { drawn_game, whole_game }
import ./account { joined }
import ./endings
import ./games { make_moves }
import ./main { play }
import ./pairing { new_game, paired }

with scenarios, test_tabs

test "the standings count wins, draws and resignations, and no other game" {
  play(() => {
    ((ann, bo, first), cy, di, _) = (new_game(), joined("Cy"), joined("Di"), joined("Ed"))
    tab = bo.open_tab("/standings")
    expect tab.is_visible("Nobody has finished a game yet.")

    make_moves(ann, bo, first, whole_game)
    make_moves(bo, cy, paired("Bo", "Cy"), drawn_game)
    resigned = paired("Di", "Ann")
    make_moves(di, ann, resigned, "A1 5<")
    di.send(Server.endings.resign(resigned))
    ann.send(Server.endings.call_off(paired("Ann", "Ed"), Seen.of(0)))
    make_moves(cy, di, paired("Cy", "Di"), "A1 D1")

    tab.reload()
    expect tab.texts(css(".player .name")) == ["Ann", "Bo", "Cy", "Di"]
    expect tab.texts(css("tbody tr > :not(:has(.player))")).chunks(6).map(row => row.join(" "))
      == ["1 4 2 0 0 162", "2 1 0 1 1 225", "2 1 0 1 0 225", "4 0 0 0 1 3"]
    expect tab.texts(css(".player:has(.badge) .name")) == ["Bo"]
  })
}
