// The longest names, in the narrowest windows. These tests run in Chromium.
import calls { Edit }
import test_tabs { BrowserTab, css }
import server/scenarios { becomes_true }
import ../account { address_of, joined, signed_in }
import ../endings
import ../games { make_moves }
import ../main { play }
import ../notes
import ../pairing { new_game, paired }
import ../people { invited }
import ../requests

with scenarios, test_tabs

test "a long name's harvest stays inside its card" {
  play(() => {
    (ann, bo, id) = new_game()
    _ = bo.send(Server.account.rename(Edit.of("Bo", "W".repeat(100))))
    make_moves(ann, bo, id, "A1 D1")
    tab = ann.open_tab("/games/{id}")
    tab.resize(each(390, 320), 800)
    tab.click("A2 in Westmark: empty")
    (card, line) = (tab.bounding_box(css(".turn")), tab.bounding_box(css(".forecast .east")))
    expect line.x + line.width <= card.x + card.width
    expect not tab.overflows_horizontally(css("html, .turn, .forecast li"))
  })
}

// Nothing may spill out of these, though a line inside one may be cut short.
const boxes: List<Text> = [
  "html",
  ".shell > header",
  "main",
  "main > header",
  ".card",
  ".country",
  ".game-card",
  ".note",
  ".thread",
  ".moves button",
  ".list > li",
  ".bank",
  "#notices [role=alert]",
  "[role=status]",
  "[data-kind]",
]

fn expect_it_fits(tab: BrowserTab) {
  shown = boxes.filter(box => tab.count(css(box)) > 0)
  for width in [320, 600, 850, 1280] {
    tab.resize(width, 800)
    expect (width, shown.filter(box => tab.overflows_horizontally(css(box)))) == (width, [])
  }
}

test "whatever people are called, every screen fits its window" {
  set_time_limit(5m)

  // The second has Unicode's widest letter. The last two are each one letter to a browser, which
  // therefore can't wrap them.
  stem =
    each("W".repeat(99), "\u{fdfd}".repeat(99), "\u{1100}".repeat(99), "क{"\u{93e}".repeat(98)}")
  play(() => {
    (admin, bo, cy) = (signed_in("admin"), joined("Bo"), invited("Cy", :admin).0)
    for (person, was, last) in [(copy admin, "Admin", 1), (copy bo, "Bo", 2), (cy, "Cy", 3)] {
      _ = person.send(Server.account.rename(Edit.of(was, "{stem}{last}")))
    }

    admin.send(Server.people.invite("{stem}4", address_of("Di"), :host))
    resigned = paired("Bo", "admin")
    make_moves(bo, admin, resigned, "A1 D1")
    admin.send(Server.endings.resign(resigned))
    (id, watched) = (paired("admin", "Bo"), paired("Bo", "Cy"))
    make_moves(admin, bo, id, "A1 C5")
    bo.send(Server.notes.send(id, "Hello"))
    bo.send(Server.requests.set_asking(true))

    tab = admin.open_tab("/")
    for address in [
      "/",
      "/standings",
      "/account",
      "/practice",
      "/games/{watched}",
      "/games/{resigned}",
      "/games/{id}",
    ] {
      tab.visit(address)
      expect_it_fits(tab)
    }

    tab.click("Shift row 5 east")
    expect_it_fits(tab)
    tab.click("Make this move")
    expect_it_fits(tab)
    tab.click(css(".moves li:first-child button"))
    expect_it_fits(tab)

    tab.visit("/games/{resigned}")
    tab.click("Rematch")
    expect tab.has_text(css("#notices"), "already have a game going")
    expect_it_fits(tab)

    tab.visit("/host")
    tab.type(css(".west select"), "{stem}1 ({address_of("admin")})")
    tab.type(css(".east select"), "{stem}2 ({address_of("Bo")})")
    tab.click("Start the game")
    expect tab.screen().contains("already have a game going")
    expect_it_fits(tab)

    tab.visit("/people")
    tab.click("Change {address_of("Cy")}")
    tab.click("Disable")
    expect becomes_true(5s, () => tab.screen().contains("Withdrew 1 waiting invitation"))
    expect_it_fits(tab)
  })
}

test "a long name doesn't squeeze its coins onto two lines of a card" {
  play(() => {
    (ann, bo, id) = new_game()
    _ = bo.send(Server.account.rename(Edit.of("Bo", "W".repeat(100))))
    make_moves(ann, bo, id, "A1 D1 A2 D2 A3 D3")
    tab = ann.open_tab("/")
    tab.resize(320, 800)
    expect tab.texts(css(".score strong")) == ["18", "18"]
    expect tab.bounding_box(css(".score.east")).height
      == tab.bounding_box(css(".score.west")).height
  })
}
