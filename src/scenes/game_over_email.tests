// The email that says how a game ended.
import server/scenarios { checkpoint, wait }
import ../../share/position { drawn_game, whole_game }
import ../account { signed_in }
import ../endings { calling_off }
import ../game_mail { inbox, news, titles }
import ../games { make_moves }
import ../main { play }
import ../pairing { new_game }

with scenarios

test "the last move sends Game over to the other player, with links to the game and Settings" {
  play(() => {
    ((ann, bo, id), since) = (new_game(), checkpoint())
    make_moves(ann, bo, id, whole_game)
    wait(5s)
    [email] = inbox(since, "Ann") else panic("Ann should have one")
    expect email.header("subject") == "Game over: your game with Bo"
    expect email.body.lines() == [
      "All twelve rounds have been played. You won, with 162 coins to 153.",
      "",
      "Westmark (you) has 162 coins.",
      "Eastmere (Bo) has 153 coins.",
      "",
      "Open the game:",
      "https://app.example/games/{id}",
      "",
      "You can turn these emails off in Settings:",
      "https://app.example/account",
    ]

    expect inbox(since, "Bo").is_empty()
  })
}

test "a draw is said to be one" {
  play(() => {
    ((ann, bo, id), since) = (new_game(), checkpoint())
    make_moves(ann, bo, id, drawn_game)
    wait(5s)
    expect news(since, "Ann")[0]
      == "All twelve rounds have been played. It's a draw, so nobody won."
  })
}

test "a resignation is mailed to the winner, even if they're the poorer" {
  play(() => {
    ((ann, bo, id), since) = (new_game(), checkpoint())
    make_moves(ann, bo, id, "A1 3<")
    ann.send(Server.endings.resign(id))
    wait(5s)
    expect news(since, "Bo")
      == ["Ann resigned. You won.", "Westmark (Ann) has 3 coins.", "Eastmere (you) has 0 coins."]
    expect inbox(since, "Ann").is_empty()
  })
}

test "a game that's called off is mailed to each player who didn't do it" {
  play(() => {
    ((ann, bo, id), since, ender) = (new_game(), checkpoint(), each("Ann", "Bo", "admin"))
    person = if ender == "Ann" { ann } else if ender == "Bo" { bo } else { signed_in("admin") }
    person.send(calling_off(id, 0))
    wait(1h)
    expect inbox(since, ender).is_empty() and inbox(since, "admin").is_empty()
    for name in ["Ann", "Bo"].filter(it => it != ender) {
      expect titles(since, name) == ["Game over"]
      expect news(since, name)[0] == "The game was called off, and it counts for nobody."
    }
  })
}
