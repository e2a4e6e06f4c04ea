// The emails about a turn: Your move, Last day and Time is up.
import calls { Edit }
import test_tabs { open_tab }
import server/scenarios { checkpoint, wait }
import ../../share/position { whole_game }
import ../account { sign_in_by_form, signed_in }
import ../endings { calling_off, claiming }
import ../game_mail { inbox, news, titles }
import ../games { make_moves }
import ../main { play }
import ../notes
import ../pairing { new_game }
import ../rematches

with scenarios, test_tabs

test "before the first move there's no deadline, so only Your move is sent" {
  play(() => {
    (_, since) = (new_game(), checkpoint())
    wait(14m)
    expect inbox(since, "Ann").is_empty() and inbox(since, "Bo").is_empty()
    wait(3m)
    expect titles(since, "Ann") == ["Your move"]
    expect news(since, "Ann") == [
      "It's your move, in round 1 of 12.",
      "Westmark (you) has 0 coins.",
      "Eastmere (Bo) has 0 coins.",
    ]

    wait(192h)
    expect titles(since, "Ann") == ["Your move"] and inbox(since, "Bo").is_empty()
  })
}

test "people who are playing live aren't pestered, and a rematch has its own emails" {
  set_time_limit(2m)
  play(() => {
    ((ann, bo, id), since) = (new_game(), checkpoint())
    for word in whole_game.words() {
      wait(10m)
      make_moves(ann, bo, id, word)
    }

    wait(2m)
    expect titles(since, "Ann") == ["Game over"] and inbox(since, "Bo").is_empty()
    expect news(since, "Ann")[0].ends_with("You won, with 162 coins to 153.")

    rematch = ann.send(Server.rematches.start(id))
    wait(17m)
    expect titles(since, "Ann") == ["Game over"] and titles(since, "Bo") == ["Your move"]
    expect inbox(since, "Bo")[0].body.lines().has("https://app.example/games/{rematch}")
  })
}

test "a player who stays away is warned three times, and then told that they ran out of time" {
  play(() => {
    ((ann, bo, id), since) = (new_game(), checkpoint())
    make_moves(ann, bo, id, "A1 D1 A2")
    wait(17m)
    expect news(since, "Bo") == [
      "It's your move, in round 2 of 12.",
      "Ann built a farm on A2.",
      "Westmark (Ann) has 3 coins.",
      "Eastmere (you) has 3 coins.",
      "Your seven days to move run out at 09:00 UTC on March 8, 2027.",
    ]

    wait(144h - 18m)
    expect titles(since, "Bo") == ["Your move"]
    wait(2m)
    expect news(since, "Bo") == [
      "It's still your move, and this is your last day.",
      "Your seven days to move run out at 09:00 UTC on March 8, 2027.",
    ]

    wait(24h - 2m)
    expect titles(since, "Bo") == ["Your move", "Last day"] and inbox(since, "Ann").is_empty()
    wait(2m)
    expect news(since, "Bo") == [
      "Your seven days to move ran out at 09:00 UTC on March 8, 2027.",
      "You can still move, until Ann ends the game.",
    ]

    expect news(since, "Ann") == [
      "Bo's seven days to move ran out at 09:00 UTC on March 8, 2027.",
      "You can claim the win, or keep waiting.",
    ]

    ann.send(claiming(id, 3))
    wait(240h)
    expect news(since, "Bo")[0] == "You ran out of time. Ann won."
    expect inbox(since, "Bo").map(it => it.header("subject"))
      == ["Your move", "Last day", "Time is up", "Game over"].map(it => "{it}: your game with Ann")
    expect inbox(since, "Ann").map(it => it.header("subject")) == ["Time is up: your game with Bo"]

    // A mailbox would hide an email whose id it had seen.
    sent = inbox(since, "Ann") + inbox(since, "Bo")
    expect Set.of(sent.map(it => it.header("message-id"))).size == 5
  })
}

test "if Eastmere never moves, Westmark is offered no win, but can call the game off" {
  play(() => {
    ((ann, bo, id), since) = (new_game(), checkpoint())
    make_moves(ann, bo, id, "A1")
    wait(168h + 2m)
    expect titles(since, "Ann") == ["Time is up"]
    expect news(since, "Ann")[1..] == ["You can call the game off, or keep waiting."]

    signed_in("admin").send(calling_off(id, 1))
    wait(2m)
    expect titles(since, "Ann") == ["Time is up", "Game over"] and inbox(since, "admin").is_empty()
    for name in ["Ann", "Bo"] {
      expect news(since, name)[0].ends_with("it counts for nobody.")
    }
  })
}

test "Your move says what a shift did to the reader's farms" {
  play(() => {
    ((ann, bo, id), since) = (new_game(), checkpoint())
    make_moves(ann, bo, id, "B1 1<")
    wait(17m)
    expect news(since, "Ann")[1..4] == [
      "Bo shifted row 1 west. Your farm on B1 is stranded in Eastmere.",
      "Westmark (you) has 1 coin.",
      "Eastmere (Bo) has 2 coins.",
    ]
  })
}

test "an email tells namesakes apart, holds no note or address, and its link signs nobody in" {
  play(() => {
    ((ann, bo, id), since) = (new_game(), checkpoint())
    _ = bo.send(Server.account.rename(Edit.of("Bo", "Ann")))
    make_moves(ann, bo, id, "A1 D1 A2")
    ann.send(Server.notes.send(id, "Meet me at B3"))
    wait(14h)
    [email] = since.outgoing_calls("MAIL") else panic("there should be one")
    expect inbox(since, "Bo").size == 1
    expect email.header("subject") == "Your move: your game with Westmark"
    expect news(since, "Bo")[1..3] == ["Westmark built a farm on A2.", "Westmark has 3 coins."]
    expect not email.contains("Meet me") and not email.contains("ann@")

    link = email.body.lines().first_where(it => it.contains("/games/")) else panic("no link")
    tab = open_tab(link.strip_prefix("https://app.example") else panic("another site"))
    expect not tab.screen().contains("Ann") and not tab.received_text().contains("Ann")
    expect not tab.screen().contains("Round")
    sign_in_by_form(tab, "Bo", "a-password")
    expect tab.address() == "/games/{id}"
    expect tab.is_visible("Ann and Ann") and tab.is_visible("Your move")
  })
}
