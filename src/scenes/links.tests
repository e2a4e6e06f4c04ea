// Getting from one screen to another.
import test_tabs { BrowserTab, css }
import server/scenarios { TestClient, anonymous }
import ../../share/position { whole_game }
import ../account { joined, signed_in }
import ../games { make_moves }
import ../main { play }
import ../pairing { new_game }
import ../rematches

with scenarios, test_tabs

test "the top bar leads back to a player's games, and marks the screen that they're on" {
  play(() => {
    tab = joined("Ann").open_tab("/rules")
    expect tab.texts(css("nav [aria-current=page]")) == ["Rules"]
    tab.click("Games")
    expect tab.address() == "/" and tab.is_visible("Your games")
    expect tab.texts(css("nav [aria-current=page]")) == ["Games"]
  })
}

test "only a host's top bar has Pair and People" {
  play(() => {
    for_players: List<Text> = ["Games", "Practice", "Rules", "Standings"]
    expect joined("Ann").open_tab("/").texts(css("nav a")) == for_players
    expect signed_in("admin").open_tab("/").texts(css("nav a")) == for_players + ["Pair", "People"]
  })
}

// Presses every link on every screen that the first one leads to, and returns their addresses.
fn follow_every_link(tab: BrowserTab) -> List<Text> {
  var found: List<Text> = ["/"], next = 0, pressed = Set<(Text, Text?)>()
  while next < found.size {
    address = copy found[next]
    show_links(tab, address)
    links = tab.texts(css("a")).map(it => (it, tab.attribute(css("a", text: it), "href")))
    for (label, href) in links {
      if not pressed.add((label, href)) { continue }  // The top bar is on every screen.
      show_links(tab, address)
      tab.click(css("a", text: label))
      expect not tab.is_visible("Go to your games")  // Only the error page has this.
      if not found.has(tab.address()) { found.push(tab.address()) }
    }

    next += 1
  }

  found.sorted()
}

fn show_links(tab: BrowserTab, address: Str) {
  tab.visit(address)
  if tab.is_visible("Your account") { tab.click("Your account") }
}

test "every link that a visitor, a player or a host is shown leads to a screen that they can use" {
  set_time_limit(2m)
  play(() => {
    (ann, bo, id) = new_game()
    make_moves(ann, bo, id, whole_game)
    rematch = ann.send(Server.rematches.start(id))
    for_anyone: List<Text> = ["/", "/practice", "/rules"]
    for_players: List<Text> = ["/account", "/games/{id}", "/games/{rematch}", "/standings"]
    (person, others): (TestClient, List<Text>) = each(
      (anonymous(), ["/forgot-password"]),
      (ann, copy for_players),
      (signed_in("admin"), for_players + ["/host", "/people"]),
    )

    expect follow_every_link(person.open_tab("/")) == (for_anyone + others).sorted()
  })
}
