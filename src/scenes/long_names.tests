// The longest names, in the narrowest windows. These tests run in Chromium.
import calls { Edit }
import test_tabs { css }
import server/scenarios
import ../account
import ../games { make_moves }
import ../main { play }
import ../pairing { new_game }

with scenarios, test_tabs

test "a long name's harvest stays inside its card" {
  play(() => {
    (ann, bo, id) = new_game()
    _ = bo.send(Server.account.rename(Edit.of("Bo", "W".repeat(100))))
    make_moves(ann, bo, id, "A1 D1")
    tab = ann.open_tab("/games/{id}")
    tab.resize(each(390, 320), 800)
    tab.click("A2 in Westmark: empty")
    (card, line) = (tab.bounding_box(css(".turn")), tab.bounding_box(css(".forecast .east")))
    expect line.x + line.width <= card.x + card.width
    expect not tab.overflows_horizontally(css("html, .turn, .forecast li"))
  })
}
