import test_tabs { css }
import server/scenarios { anonymous, becomes_true, start }
import server/two_worlds
import ../share/position { whole_game }
import ../share/status { Status }
import ./account { joined, signed_in }
import ./earlier_release { save_as_earlier_release }
import ./endings { calling_off }
import ./games { make_moves }
import ./main { play, play_unstarted }
import ./pairing { new_game, paired }
import ./reset { use_reset_links }

with scenarios

test "two players pass notes, which stay with their own game" with test_tabs {
  play(() => {
    ((ann, bo, id), cy) = (new_game(), joined("Cy"))
    cy.send(Server.notes.send(paired("Ann", "Cy"), "A note in another game"))
    (west, east) = (ann.open_tab("/games/{id}"), bo.open_tab("/games/{id}"))
    west.type("Your note", "Leave row 3 alone?")
    west.click("Send the note")
    expect west.value("Your note") == ""
    east.type("Your note", "Never.")
    east.click("Send the note")
    expect becomes_true(5s, () => west.texts(css(".note p")) == ["Leave row 3 alone?", "Never."])
    expect west.texts(css(".note.mine p")) == ["Leave row 3 alone?"]
    expect west.has_text(css(".note.east small"), "Bo, ")
    expect east.texts(css(".note.west p")) == ["Leave row 3 alone?"]

    west.type("Your note", each(" ".repeat(3), "x".repeat(301)))
    west.click("Send the note")
    expect west.is_visible("Write a note of up to 300 characters.")
  })
}

test "both players can still send notes once their game is over, however it ended" {
  play(() => {
    (ann, bo, id) = new_game()
    match each(Status.won(:west), Status.resigned(:west), Status.called_off) {
      :won(_) => make_moves(ann, bo, id, whole_game)
      :resigned(_) => {
        make_moves(ann, bo, id, "A1")
        ann.send(Server.endings.resign(id))
      }
      else => ann.send(calling_off(id, 0))
    }

    longest = "é".repeat(300)
    ann.send(Server.notes.send(id, "Well played"))
    bo.send(Server.notes.send(id, longest))
    expect ann.send(Server.notes.list(id)).map(note => (note.author, note.text))
      == [(:west, "Well played"), (:east, longest)]
  })
}

test "a spectator can't read or write notes, even if they're an admin" with test_tabs {
  play(() => {
    (ann, _, id) = new_game()
    ann.send(Server.notes.send(id, "Just between us"))
    for other in [joined("Cy"), signed_in("admin")] {
      expect other.send(Server.notes.list(id)) fails e and e.kind is :forbidden
      expect other.send(Server.notes.send(id, "Hello")) fails e and e.kind is :forbidden
      expect not other.open_tab("/games/{id}").is_visible("Your note")
    }
  })
}

test "nobody else can tell that a note was sent" {
  set_time_limit(5m)
  two_worlds.run(play, worlds => {
    (ann, _, id) = new_game()
    outsiders = [joined("Cy"), signed_in("admin"), anonymous()]
    _ = worlds.secretly(
      owner: ann,
      outsiders: outsiders,
      () => ann.post_call(Server.notes.send(id, "Truce?")),
    )
    use_reset_links(outsiders)
  })
}

test "a player who keeps sending notes leaves room for the other's reply" {
  set_time_limit(2m)
  play(() => {
    (ann, bo, id) = new_game()
    for _ in 0..500 { _ = ann.post_call(Server.notes.send(id, "Hurry up")) }
    expect bo.send(Server.notes.send(id, "No")) succeeds
  })
}

test "each player has room for 250 notes, and is told when theirs are used up" with test_tabs {
  set_time_limit(2m)
  play(() => {
    (ann, bo, id) = new_game()
    for (player, name) in [(ann, "Ann"), (bo, "Bo")] {
      for number in 1..250 { player.send(Server.notes.send(id, "{name} {number}")) }
      tab = player.open_tab("/games/{id}")
      tab.type("Your note", "{name} 250")
      tab.click("Send the note")
      expect tab.is_visible(used_up) and not tab.is_visible("Your note")
      expect player.send(Server.notes.send(id, "One more")) fails e and e.message == used_up
    }

    in_order = List.filled_by(500, i => if i < 250 { "Ann {i + 1}" } else { "Bo {i - 249}" })
    for player in [ann, bo] {
      expect player.open_tab("/games/{id}").texts(css(".note p")) == in_order
    }

    _ = joined("Cy")
    expect ann.send(Server.notes.send(paired("Ann", "Cy"), "Another game")) succeeds
  })
}

const used_up = "You've used all 250 of your notes in this game."

test "notes that were saved earlier all stay, and count toward their author's 250" with test_tabs {
  set_time_limit(2m)
  play_unstarted(() => {
    save_as_earlier_release("A1", (saved, game) => {
      for number in 0..500 {
        note = state.Note { author: :west, text: "Ann {number}", sent_at: game.moved_at }
        saved.notes.insert(("1", number), Private("1", note))
      }
    })

    start([])
    (ann, bo) = (signed_in("Ann"), signed_in("Bo"))
    expect ann.send(Server.notes.send("1", "One more")) fails e and e.message == used_up
    for number in 500..750 { bo.send(Server.notes.send("1", "Bo {number}")) }
    expect bo.send(Server.notes.send("1", "One more")) fails e and e.message == used_up

    tab = ann.open_tab("/games/1")
    expect tab.is_visible(used_up)
    expect tab.texts(css(".note p"))
      == List.filled_by(750, i => if i < 500 { "Ann {i}" } else { "Bo {i}" })
  })
}
