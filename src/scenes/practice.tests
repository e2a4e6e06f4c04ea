// Playing against the computer, as a visitor.
import json
import test_tabs { BrowserTab, css, open_blank_tab, open_tab }
import server/scenarios { wait }
import ../../share/position { cut_last_move, east_on_farms, moves_of }
import ../account { joined, sign_in_by_form }
import ../main { play }

with scenarios, test_tabs

fn make_any_move(tab: BrowserTab) {
  tab.click(css(".buttons > :nth-child(1 of .allowed)"))
  tab.click("Make this move")
}

test "the computer replies, and the game lasts through a reload" {
  play(() => {
    tab = open_tab("/practice")
    tab.click("B1 in Westmark: empty")
    tab.click("Make this move")
    expect tab.is_visible("Computer's move")
    tab.reload()
    wait(2s)
    expect tab.is_visible("Your move") and tab.texts(css(".coins")) == ["1 coin", "2 coins"]
  })
}

test "the game lasts through signing in and out" {
  play(() => {
    (_, tab) = (joined("Ann"), open_tab("/practice"))
    make_any_move(tab)
    wait(2s)
    tab.click("Play a friend")
    sign_in_by_form(tab, "Ann", "a-password")
    tab.click("Practice")
    expect tab.count(css(".story")) == 2

    make_any_move(tab)
    wait(2s)
    moves = tab.texts(css(".story"))
    tab.click("Your account")
    tab.click("Sign out")
    tab.click("Practice")
    expect moves.size == 4 and tab.texts(css(".story")) == moves
  })
}

test "someone who is signed in is called by their name, on either bank" {
  play(() => {
    tab = joined("Ann").open_tab("/practice")
    expect tab.texts(css(".country h2")) == ["Ann", "Computer"]
    tab.click("New game")
    expect tab.texts(css(".country h2")) == ["Computer", "Ann"]
  })
}

test "a new game swaps the banks, and the computer moves once though two tabs are open" {
  play(() => {
    (tab, other) = (open_tab("/practice"), open_tab("/practice"))
    make_any_move(tab)
    wait(2s)
    tab.click("New game")
    tab.click("Start a new one")
    wait(5s)
    expect other.texts(css(".country h2")) == ["Computer", "Challenger"]
    expect other.count(css(".story")) == 1 and other.is_visible("Your move")
  })
}

test "someone who only ever bends the river loses after twelve rounds" {
  play(() => {
    tab = open_tab("/practice")
    tab.click("Gentle")
    for _ in 0..12 {
      tab.click(css(".buttons > :nth-child(1 of .arrow.allowed)"))
      tab.click("Make this move")
      wait(1s)
    }

    expect tab.is_visible("Computer won") and tab.count(css(".story")) == 24
    expect tab.attribute(css(".segmented button", text: "Gentle"), "aria-pressed") == "true"
  })
}

// Opens a game with these moves, as it was kept before farms broke ties.
fn open_earlier_game(my_side: Str, script: Str) -> BrowserTab {
  (tab, moves) = (open_blank_tab(), json.encode(moves_of(script)))
  tab.store(
    :device,
    "practice",
    `{"level":"steady","my_side":"` + my_side + `","moves":` + moves + "}",
  )
  tab.visit("/practice")
  tab
}

test "farms decide between equal coins, and the result lasts through a reload" {
  play(() => {
    tab = open_earlier_game("east", cut_last_move(east_on_farms).0)
    tab.click("C4 in Eastmere: empty")
    tab.click("Make this move")
    expect tab.is_visible("You won on farms")
    tab.reload()
    expect tab.is_visible("You won on farms")
    expect tab.is_visible("Each country has 219 coins, and Eastmere has 12 farms to 8.")
  })
}

test "a game that was drawn before farms broke ties stays drawn" {
  play(() => {
    tab = open_earlier_game(each("west", "east"), east_on_farms)
    expect tab.is_visible("A draw") and tab.texts(css(".coins")) == ["219 coins", "219 coins"]
    tab.click("Gentle")
    expect tab.is_visible("A draw")
  })
}
