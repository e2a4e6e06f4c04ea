// What someone sees before they have an account.
import test_tabs { css, open_tab }
import server/scenarios
import ../account { join_by_form }
import ../main { play }
import ../pairing { new_game }

with scenarios, test_tabs

test "the pictures in the rules show what their words say" {
  play(() => {
    tab = open_tab("/")
    tab.click("Rules")
    expect [1, 2, 3].map(n => tab.count(css("figure:nth-child({n}) .coin.west"))) == [6, 8, 5]
    expect [1, 2, 3].map(n => tab.count(css("figure:nth-child({n}) .coin.east"))) == [6, 4, 4]
    expect tab.count(css(".marsh")) == 1 and tab.count(css("figure:nth-child(3) .wreck")) == 1
  })
}

test "the rules explain how farms decide between equal coins" {
  play(() => {
    tab = open_tab("/rules")
    for words in [
      "Harvests, and winning",
      "coins are equal",
      "more farms",
      "whoever built",
      "draw",
    ] {
      expect tab.has_text(css("#winning"), words)
    }
  })
}

test "the rules explain the seven days" {
  play(() => {
    tab = open_tab("/rules")
    for words in ["168 hours", "claim the win", "call the game off", "can still move", "Practice"] {
      expect tab.has_text(css("#time"), words)
    }
  })
}

test "the rules explain the emails" {
  play(() => {
    tab = open_tab("/rules")
    expect tab.texts(css("#emails b")) == ["Your move", "Last day", "Time is up", "Game over"]
    for words in ["15 minutes", "144 hours", "Settings"] {
      expect tab.has_text(css("#emails"), words)
    }
  })
}

test "a visitor who is sent a link to a game sees nothing of it until they've joined" {
  play(() => {
    (_, _, id) = new_game()
    tab = open_tab("/games/{id}")
    expect tab.is_visible("Sign in") and not tab.screen().contains("Ann")
    join_by_form(tab, "Cy")
    expect tab.is_visible("Ann and Bo") and tab.is_visible("You're watching")
    tab.click("Your account")
    tab.click("Sign out")
    expect tab.is_visible("Sign in") and not tab.screen().contains("Ann")
  })
}
