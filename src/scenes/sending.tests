// A move that has been confirmed, on a connection that's slow or has dropped.
import test_server
import test_tabs { BrowserTab, css }
import server/scenarios { TestClient, kill, start, wait }
import ../../share/narration
import ../../share/position { Move, moves_of }
import ../games { make_moves }
import ../main { play }
import ../pairing { new_game }
import ./moving { square_button }

with scenarios, test_tabs

// After A1 D1, Ann has picked B3.
fn about_to_confirm() -> (TestClient, BrowserTab, Text) {
  (ann, bo, id) = new_game()
  make_moves(ann, bo, id, "A1 D1")
  tab = ann.open_tab("/games/{id}")
  tab.click("B3 in Westmark: empty")
  (ann, tab, id)
}

fn card(tab: BrowserTab) -> Text { tab.texts(css(".turn")).join(" ") }

// B3 is on the map, beside A1 and D1, and no other move can be picked or confirmed.
fn expect_b3_is_being_sent(tab: BrowserTab) {
  expect tab.count(css(".farm")) == 3 and card(tab).starts_with("Build a farm on B3")
  expect card(tab).contains("This move is being sent.")
  expect tab.count(css(".board button:not([disabled]), .turn button:not([disabled])")) == 0
}

fn press_if_offered(tab: BrowserTab, target: Str) {
  if tab.is_visible(target) and tab.is_enabled(target) { tab.click(target) }
}

// Only problems are announced as alerts.
fn problems(tab: BrowserTab) -> List<Text> { tab.texts(css("[role=alert]")) }

test "a move that's being sent can't be withdrawn or replaced, and is played once" {
  play(() => {
    (ann, tab, id) = about_to_confirm()
    always = test_server.every_time
    tab.set_network(each(:offline, :lost_request(always), :lost_reply(always)))
    tab.click("Make this move")
    for target in [
      "Choose again",
      "B3 in Westmark: empty",
      "A5 in Westmark: empty",
      "Shift row 2 east",
      css(".moves li:last-child button"),
    ] {
      press_if_offered(tab, target)
      expect_b3_is_being_sent(tab)
      tab.press_in(css(".turn"), "escape")
      wait(900ms)
      expect_b3_is_being_sent(tab)
    }

    tab.set_network(:ok)
    wait(20s)
    expect ann.send(Server.games.one(id)).moves == moves_of("A1 D1 B3")
    expect tab.is_visible("Bo's move") and problems(tab).is_empty()
  })
}

test "once the page has given up on a move, it says so, and another can be made" {
  play(() => {
    (ann, tab, id) = about_to_confirm()
    tab.set_network(:offline)
    tab.click("Make this move")
    wait(90s)
    expect card(tab).contains("This move may not have arrived.")

    tab.set_network(:ok)
    tab.click("Choose again")
    tab.click("A5 in Westmark: empty")
    tab.click("Make this move")
    wait(1m)
    expect ann.send(Server.games.one(id)).moves == moves_of("A1 D1 A5")
    expect tab.is_visible("Bo's move") and not tab.screen().contains("may not have")
    expect problems(tab).is_empty()
  })
}

// The browser only knows of the first.
type Outage = offline | server_down | requests_lost | replies_lost

fn begin(outage: Outage, tab: BrowserTab) {
  match outage {
    :offline => tab.set_network(:offline)
    :server_down => kill()
    :requests_lost => tab.set_network(:lost_request(test_server.every_time), only: "/_calls/")
    :replies_lost => tab.set_network(:lost_reply(test_server.every_time), only: "/_calls/")
  }
}

fn end(outage: Outage, tab: BrowserTab) {
  if outage is :server_down { start([]) } else { tab.set_network(:ok) }
}

type Press = pick(Move) | choose_again | confirm | escape | look_back

fn attempt(tab: BrowserTab, press: Press) {
  match press {
    :pick(:build(square)) => press_if_offered(tab, square_button(square.name()))
    :pick(move) => press_if_offered(tab, narration.command(move))
    :choose_again => press_if_offered(tab, "Choose again")
    :confirm => press_if_offered(tab, css(".turn .primary"))
    :escape => tab.press_in(css(".turn"), "escape")
    :look_back => press_if_offered(tab, css(".moves li:first-child button"))
  }
}

test "whatever she presses in any outage, a move is shown as being sent until it no longer is" (
  outage: Outage,
  is_long: Bool,
  presses: [Press; 6],
) {
  set_time_limit(2m)
  play(() => {
    (ann, tab, id) = about_to_confirm()
    begin(outage, tab)
    tab.click("Make this move")
    for press in presses {
      attempt(tab, press)
      wait(1s)
      expect_b3_is_being_sent(tab)
    }

    if is_long {
      wait(30s)
      expect card(tab).contains("may not have arrived") and tab.is_enabled("Choose again")
    }

    // Once the page has given up, the move is only played if it had already arrived.
    end(outage, tab)
    wait(20s)
    is_played = not is_long or outage is :replies_lost
    expect ann.send(Server.games.one(id)).moves
      == moves_of(if is_played { "A1 D1 B3" } else { "A1 D1" })
    expect tab.is_visible("Bo's move") == is_played
  })
}

test "a move that the page has given up on can be tried again, and is played once" {
  play(() => {
    (ann, tab, id) = about_to_confirm()
    outage = each(Outage.offline, Outage.server_down, Outage.requests_lost)
    begin(outage, tab)
    tab.click("Make this move")
    wait(90s)
    tab.click("Try again")
    expect_b3_is_being_sent(tab)
    end(outage, tab)
    wait(1m)
    expect ann.send(Server.games.one(id)).moves == moves_of("A1 D1 B3")
    expect tab.is_visible("Bo's move") and not tab.screen().contains("moved on")
  })
}

test "a request that's still on its way when the page gives up doesn't replace her next move" {
  play(() => {
    (ann, tab, id) = about_to_confirm()
    tab.set_network(:late_request(1m))
    tab.click("Make this move")
    begin(:requests_lost, tab)
    wait(45s)
    tab.click("Choose again")
    tab.click("A5 in Westmark: empty")
    tab.click("Make this move")
    end(:requests_lost, tab)
    wait(1m)
    expect ann.send(Server.games.one(id)).moves == moves_of("A1 D1 A5")
    expect tab.is_visible("Bo's move") and not tab.screen().contains("moved on")
  })
}

test "leaving the screen doesn't withdraw a move, and she's told there if the page gives up" {
  play(() => {
    (_, tab, _) = about_to_confirm()
    tab.set_network(:offline)
    tab.click("Make this move")
    tab.click("Rules")
    wait(90s)
    expect tab.is_visible("How to play")
      and tab.screen().contains("Your move may not have arrived.")

    tab.set_network(:ok)
    tab.back()
    expect card(tab).starts_with("Build a farm on B3?") and tab.is_enabled("Try again")
  })
}

test "a move that was given up on still says so when she picks it again or comes back, and no other does" {
  play(() => {
    (_, tab, _) = about_to_confirm()
    tab.set_network(:offline)
    tab.click("Make this move")
    wait(90s)
    tab.set_network(:ok)
    tab.click("Choose again")
    expect tab.is_visible("Your move") and tab.count(css(".farm")) == 2
    tab.click("A5 in Westmark: empty")
    expect tab.is_enabled("Make this move") and not card(tab).contains("may not have")
    tab.click("B3 in Westmark: empty")
    expect tab.is_enabled("Try again") and card(tab).contains("This move may not have arrived.")

    tab.click("A5 in Westmark: empty")
    tab.click("Rules")
    tab.back()
    expect card(tab).starts_with("Build a farm on B3?") and tab.is_enabled("Try again")
  })
}

test "coming back to the game offers no other move while one is being sent" {
  play(() => {
    (ann, tab, id) = about_to_confirm()
    outage = each(Outage.offline, Outage.requests_lost)
    begin(outage, tab)
    tab.click("Make this move")
    tab.click("Rules")
    tab.back()
    wait(10s)

    // The page keeps the rules on the screen until the move has been answered.
    expect tab.is_visible("How to play")
    end(outage, tab)
    wait(20s)
    expect ann.send(Server.games.one(id)).moves == moves_of("A1 D1 B3")
    expect tab.is_visible("Bo's move")
  })
}
