// The host's screen.
import test_tabs { BrowserTab, css, open_tab }
import server/scenarios { becomes_true, wait }
import ../../share/position { whole_game }
import ../account { address_of, join_by_form, joined, sign_in_by_form, signed_in }
import ../games { make_moves }
import ../main { play }
import ../pairing { new_game, paired }
import ../people { invited }

with scenarios, test_tabs

fn choose(tab: BrowserTab, west: Str, east: Str) {
  tab.type(css(".west select"), "{west} ({address_of(west)})")
  tab.type(css(".east select"), "{east} ({address_of(east)})")
}

test "a host pairs two people, who see their game appear" {
  play(() => {
    (ann, _, host) =
      (joined("Ann").open_tab("/"), joined("Bo"), invited("Hal", :host).0.open_tab("/"))
    host.click("Pair")
    choose(host, "Bo", "Ann")
    host.click("Swap banks")
    host.click("Start the game")
    expect host.texts(css(".score")) == ["Ann 0", "Bo 0"] and host.value(css(".west select")) == ""
    expect becomes_true(5s, () => ann.is_visible("Your move"))
  })
}

test "a host's mistakes are explained" {
  play(() => {
    (_, host) = (new_game(), signed_in("admin").open_tab("/host"))
    choose(host, "Ann", "Ann")
    host.click("Start the game")
    expect host.is_visible("Choose two different people.")
    choose(host, "Bo", "Ann")
    host.click("Start the game")
    expect host.is_visible("Bo and Ann already have a game going.")
  })
}

test "a host is offered those who can play, and sees the games in play, stalest first" {
  play(() => {
    ((ann, bo, finished), cy, host) = (new_game(), joined("cy"), signed_in("admin"))
    _ = host.send(Server.people.set_disabled(invited("Di").1, true))
    host.send(Server.people.invite("Ed", "ed@example.com", :player))
    make_moves(ann, bo, finished, whole_game)
    (busy, _) = (paired("Ann", "cy"), paired("Bo", "cy"))
    wait(1m)
    make_moves(ann, cy, busy, "A1")

    expect host.send(Server.pairing.candidates()).map(it => it.name) == ["Admin", "Ann", "Bo", "cy"]
    expect host.open_tab("/host").texts(css(".score")) == ["Bo 0", "cy 0", "Ann 0", "cy 0"]
  })
}

test "a player isn't offered the host's screen, and can't open it" {
  play(() => {
    tab = joined("Ann").open_tab("/")
    expect not tab.is_visible("Pair")
    tab.visit("/host")
    expect not tab.is_visible("Start the game") and tab.is_visible("Go to your games")
  })
}

test "those who ask for a game are listed for the host in order, until they're paired" {
  play(() => {
    tabs = ["Cy", "Ann", "Bo"].map(name => joined(name).open_tab("/"))
    for tab in tabs {
      tab.click("Ask for a game")
      wait(1m)
    }

    host = signed_in("admin").open_tab("/host")
    expect host.texts(css(".list .name")) == ["Cy", "Ann", "Bo"]
    host.click("Choose Cy")
    host.click("Choose Bo")
    host.click("Start the game")
    expect host.texts(css(".score")) == ["Cy 0", "Bo 0"]
      and host.texts(css(".list .name")) == ["Ann"]
    expect becomes_true(5s, () => tabs[0].is_visible("Ask for a game"))

    tabs[1].click("Never mind")
    expect becomes_true(5s, () => not host.is_visible("Waiting for a game"))
  })
}

// These are the steps in README.md, under "Getting to the first move".
test "the first admin and a friend who joins get to their first move" {
  play(() => {
    (admin, bo) = (open_tab("/"), open_tab("/", browser: "private"))
    sign_in_by_form(admin, "Admin", "a-password")
    join_by_form(bo, "Bo")
    admin.click("Pair")
    choose(admin, "Admin", "Bo")
    admin.click("Start the game")
    admin.click("Games")
    admin.click(css(".game-card"))
    admin.click("B3 in Westmark: empty")
    admin.click("Make this move")
    expect admin.is_visible("Bo's move") and becomes_true(5s, () => bo.is_visible("Your move"))
  })
}
