// A player who is waiting for their turn leaves the page in a hidden tab, and watches its title.
import test_tabs { css }
import server/scenarios { becomes_true, wait }
import ../account { joined }
import ../endings
import ../games { make_moves, moving }
import ../main { play }
import ../pairing { new_game, paired }

with scenarios, test_tabs

test "a hidden tab's title says when it's the player's move" {
  play(() => {
    (ann, bo, id) = new_game()
    (home, game) = (bo.open_tab("/"), bo.open_tab("/games/{id}"))
    home.hide()
    game.hide()
    wait(5m)
    ann.send(moving(id, 0, "A1"))
    expect becomes_true(1m, () => home.title() == "(1) Your move")
    expect becomes_true(1m, () => game.title() == "Your move · Ann and Bo")
  })
}

type News = moved | resigned | paired_again

test "a tab that's hidden is no more than a minute behind one that's just been opened" {
  play(() => {
    ((ann, bo, id), _) = (new_game(), joined("Cy"))
    make_moves(ann, bo, id, "A1 D1")
    addresses: List<Text> = ["/", "/games/{id}", "/standings"]
    hidden = addresses.map(address => bo.open_tab(address))
    for tab in hidden { tab.hide() }
    wait(2m)
    match each(News.moved, News.resigned, News.paired_again) {
      :moved => ann.send(moving(id, 2, "A2"))
      :resigned => ann.send(Server.endings.resign(id))
      :paired_again => _ = paired("Bo", "Cy")
    }

    wait(1m)
    for tab in hidden {
      fresh = bo.open_tab(tab.address())
      facts = css("main :is(h2, h3, td)")
      expect tab.title() == fresh.title() and tab.texts(facts) == fresh.texts(facts)
    }
  })
}
