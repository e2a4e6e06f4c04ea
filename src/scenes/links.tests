// Getting from one screen to another.
import test_tabs { css }
import server/scenarios
import ../account { joined }
import ../main { play }

with scenarios, test_tabs

test "the top bar leads back to a player's games, and marks the screen that they're on" {
  play(() => {
    tab = joined("Ann").open_tab("/rules")
    expect tab.texts(css("nav [aria-current=page]")) == ["Rules"]
    tab.click("Games")
    expect tab.address() == "/" and tab.is_visible("Your games")
    expect tab.texts(css("nav [aria-current=page]")) == ["Games"]
  })
}
