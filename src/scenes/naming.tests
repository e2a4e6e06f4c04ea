// Names that could disturb the sentences that they're put in.
import test_tabs { css }
import server/scenarios
import ../games { make_moves }
import ../main { play }
import ../pairing { new_game }

with scenarios, test_tabs

test "a player can't turn their opponent's sentences backwards" {
  play(() => {
    (ann, bo, id) = new_game()
    settings = bo.open_tab("/account")
    settings.type("What other players call you", "Bo\u{202e}")
    settings.click("Change name")
    make_moves(ann, bo, id, "A1 D1 A2")
    tab = ann.open_tab("/games/{id}")
    expect tab.texts(css(".turn h2")) == ["Bo's move"]
    expect tab.texts(css(".east .story")) == ["Bo built a farm on D1."]
  })
}
