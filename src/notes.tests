import calls { Seen }
import test_tabs { css }
import server/scenarios { anonymous, becomes_true }
import server/two_worlds
import ../share/position { whole_game }
import ../share/status { Status }
import ./account { joined, signed_in }
import ./endings
import ./games { make_moves }
import ./main { play }
import ./pairing { new_game, paired }
import ./reset { use_reset_links }

with scenarios

test "two players pass notes, which stay with their own game" with test_tabs {
  play(() => {
    ((ann, bo, id), cy) = (new_game(), joined("Cy"))
    cy.send(Server.notes.send(paired("Ann", "Cy"), "A note in another game"))
    (west, east) = (ann.open_tab("/games/{id}"), bo.open_tab("/games/{id}"))
    west.type("Your note", "Leave row 3 alone?")
    west.click("Send the note")
    expect west.value("Your note") == ""
    east.type("Your note", "Never.")
    east.click("Send the note")
    expect becomes_true(5s, () => west.texts(css(".note p")) == ["Leave row 3 alone?", "Never."])
    expect west.texts(css(".note.mine p")) == ["Leave row 3 alone?"]
    expect west.has_text(css(".note.east small"), "Bo, ")
    expect east.texts(css(".note.west p")) == ["Leave row 3 alone?"]

    west.type("Your note", each(" ".repeat(3), "x".repeat(301)))
    west.click("Send the note")
    expect west.is_visible("Write a note of up to 300 characters.")
  })
}

test "both players can still send notes once their game is over, however it ended" {
  play(() => {
    (ann, bo, id) = new_game()
    match each(Status.won(:west), Status.resigned(:west), Status.called_off) {
      :won(_) => make_moves(ann, bo, id, whole_game)
      :resigned(_) => {
        make_moves(ann, bo, id, "A1")
        ann.send(Server.endings.resign(id))
      }
      else => ann.send(Server.endings.call_off(id, Seen.of(0)))
    }

    longest = "é".repeat(300)
    ann.send(Server.notes.send(id, "Well played"))
    bo.send(Server.notes.send(id, longest))
    expect ann.send(Server.notes.list(id)).map(note => (note.author, note.text))
      == [(:west, "Well played"), (:east, longest)]
  })
}

test "a spectator can't read or write notes, even if they're an admin" with test_tabs {
  play(() => {
    (ann, _, id) = new_game()
    ann.send(Server.notes.send(id, "Just between us"))
    for other in [joined("Cy"), signed_in("admin")] {
      expect other.send(Server.notes.list(id)) fails e and e.kind is :forbidden
      expect other.send(Server.notes.send(id, "Hello")) fails e and e.kind is :forbidden
      expect not other.open_tab("/games/{id}").is_visible("Your note")
    }
  })
}

test "nobody else can tell that a note was sent" {
  set_time_limit(5m)
  two_worlds.run(play, worlds => {
    (ann, _, id) = new_game()
    outsiders = [joined("Cy"), signed_in("admin"), anonymous()]
    _ = worlds.secretly(
      owner: ann,
      outsiders: outsiders,
      () => ann.post_call(Server.notes.send(id, "Truce?")),
    )
    use_reset_links(outsiders)
  })
}

test "a game's notes are limited" {
  set_time_limit(2m)
  play(() => {
    (ann, bo, id) = new_game()
    for _ in 0..most_notes { ann.send(Server.notes.send(id, "Hurry up")) }
    expect bo.send(Server.notes.send(id, "No")) fails e and e.message.contains("no room")
  })
}

test "a player who keeps sending notes leaves room for the other's reply" {
  set_time_limit(2m)
  play(() => {
    (ann, bo, id) = new_game()
    for _ in 0..500 { _ = ann.post_call(Server.notes.send(id, "Hurry up")) }
    expect bo.send(Server.notes.send(id, "No")) succeeds
  })
}
