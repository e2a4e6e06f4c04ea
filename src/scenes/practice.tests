// Playing against the computer, as a visitor.
import test_tabs { BrowserTab, css, open_tab }
import server/scenarios { wait }
import ../account { joined, sign_in_by_form }
import ../main { play }

with scenarios, test_tabs

fn make_any_move(tab: BrowserTab) {
  tab.click(css(".buttons > :nth-child(1 of .allowed)"))
  tab.click("Make this move")
}

test "the computer replies, and the game lasts through a reload" {
  play(() => {
    tab = open_tab("/practice")
    tab.click("B1 in Westmark: empty")
    tab.click("Make this move")
    expect tab.is_visible("Computer's move")
    tab.reload()
    wait(2s)
    expect tab.is_visible("Your move") and tab.texts(css(".coins")) == ["1 coin", "2 coins"]
  })
}

test "the game lasts through signing in and out" {
  play(() => {
    (_, tab) = (joined("Ann"), open_tab("/practice"))
    make_any_move(tab)
    wait(2s)
    tab.click("Play a friend")
    sign_in_by_form(tab, "Ann", "a-password")
    tab.click("Practice")
    expect tab.count(css(".story")) == 2

    make_any_move(tab)
    wait(2s)
    moves = tab.texts(css(".story"))
    tab.click("Your account")
    tab.click("Sign out")
    tab.click("Practice")
    expect moves.size == 4 and tab.texts(css(".story")) == moves
  })
}

test "someone who is signed in is called by their name, on either bank" {
  play(() => {
    tab = joined("Ann").open_tab("/practice")
    expect tab.texts(css(".country h2")) == ["Ann", "Computer"]
    tab.click("New game")
    expect tab.texts(css(".country h2")) == ["Computer", "Ann"]
  })
}

test "a new game swaps the banks, and the computer moves once though two tabs are open" {
  play(() => {
    (tab, other) = (open_tab("/practice"), open_tab("/practice"))
    make_any_move(tab)
    wait(2s)
    tab.click("New game")
    tab.click("Start a new one")
    wait(5s)
    expect other.texts(css(".country h2")) == ["Computer", "Challenger"]
    expect other.count(css(".story")) == 1 and other.is_visible("Your move")
  })
}

test "someone who only ever bends the river loses after twelve rounds" {
  play(() => {
    tab = open_tab("/practice")
    tab.click("Gentle")
    for _ in 0..12 {
      tab.click(css(".buttons > :nth-child(1 of .arrow.allowed)"))
      tab.click("Make this move")
      wait(1s)
    }

    expect tab.is_visible("Computer won") and tab.count(css(".story")) == 24
    expect tab.attribute(css(".segmented button", text: "Gentle"), "aria-pressed") == "true"
  })
}
