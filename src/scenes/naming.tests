// Names that could disturb the sentences that they're put in, or be taken for someone else's.
import calls { Edit }
import json
import test_tabs { css }
import server/scenarios { Reply, TestClient, anonymous, becomes_true, checkpoint, start, wait }
import ../../share/names
import ../../share/position { east_on_farms }
import ../account { joined, signed_in }
import ../earlier_release { save_as_earlier_release }
import ../endings
import ../game_mail { news }
import ../games { make_moves }
import ../main { play, play_unstarted }
import ../notes
import ../pairing { new_game, paired }
import ../requests
import ./tiebreak { verdict }

with scenarios, test_tabs

test "a player can't turn their opponent's sentences backwards" {
  play(() => {
    (ann, bo, id) = new_game()
    settings = bo.open_tab("/account")
    settings.type("What other players call you", "Bo\u{202e}")
    settings.click("Change name")
    make_moves(ann, bo, id, "A1 D1 A2")
    tab = ann.open_tab("/games/{id}")
    expect tab.texts(css(".turn h2")) == ["Bo's move"]
    expect tab.texts(css(".east .story")) == ["Bo built a farm on D1."]
  })
}

// Every control character, line break and direction mark.
const marks: List<Char> = list_marks()

fn list_marks() -> List<Char> {
  ranges: List<(u32, u32)> = [
    (0, 0x1f), (0x7f, 0x9f), (0x61c, 0x61c), (0x200e, 0x200f), (0x2028, 0x202e), (0x2066, 0x2069),
  ]
  var found = List<Char>()
  for (first, last) in ranges {
    for code in first..=last { found.push(Char.of(code) else panic("each is a character")) }
  }

  found
}

type Entry = joining | renaming | inviting

// This sends plain JSON, since a caller needn't use the page.
fn enter_name(entry: Entry, admin: TestClient, name: Text) -> Reply {
  match entry {
    :joining => anonymous().post(
      "/_calls/account/join",
      json.fill(`{"name": ?, "email": "cy@example.com", "password": "a-password"}`, name),
    )
    :renaming => admin.post(
      "/_calls/account/rename",
      json.fill(`{"change": {"was": "Admin", "now": ?}}`, name),
    )
    :inviting => admin.post(
      "/_calls/people/invite",
      json.fill(`{"name": ?, "email": "cy@example.com", "role": "player"}`, name),
    )
  }
}

test "wherever a name is entered, one with a control character or a direction mark is refused" (
  entry: Entry,
) {
  play(() => {
    admin = signed_in("admin")
    for mark in marks {
      for name in ["{mark}Bo", "Bo{mark}won", "Bo{mark}"] {
        reply = enter_name(entry, admin, name)
        expect reply.status() == 400 and reply.contains("control character")
      }
    }
  })
}

test "wherever a name is entered, any script is welcome, and so is a second Ann" (entry: Entry) {
  play(() => {
    _ = joined("Ann")

    // The Persian name and the emoji are spelled with invisible joiners.
    name = each("Zoë", "שרה", "李明", "Ann", "علی\u{200c}رضا", "👩\u{200d}🌾")
    expect enter_name(entry, signed_in("admin"), name).status() == 200
  })
}

test "no screen shows such a character from a name that was saved earlier" {
  play_unstarted(() => {
    save_as_earlier_release("A1 D1 A2", (saved, game) => {
      saved.names.put(game.east_id, "B{marks.map(mark => "{mark}").join("")}o")
    })

    start([])
    (ann, bo, admin) = (signed_in("Ann"), signed_in("Bo"), signed_in("admin"))
    bo.send(Server.notes.send("1", "Hello"))
    bo.send(Server.endings.resign("1"))
    _ = paired("Bo", "Ann")
    bo.send(Server.requests.set_asking(true))
    for (person, address) in [
      (copy ann, "/"),
      (copy ann, "/games/1"),
      (ann, "/standings"),
      (bo, "/account"),
      (copy admin, "/host"),
      (admin, "/people"),
    ] {
      tab = person.open_tab(address)
      expect tab.screen().contains("Bo") and not tab.screen().contains("\u{202e}")
      expect not tab.received_text().contains("\u{202e}")
    }
  })
}

test "each form says why a name is refused" (entry: Entry) {
  play(() => {
    (admin, name) = (signed_in("admin"), "Bo\u{202e}")
    tab = match entry {
      :joining => anonymous().open_tab("/")
      :renaming => admin.open_tab("/account")
      :inviting => admin.open_tab("/people")
    }

    match entry {
      :joining => {
        tab.click("Create an account")
        tab.type("Email", "bo@example.com")
        tab.type("Name", name)
        tab.type("Password", "a-password")
        tab.click("Join")
      }
      :renaming => {
        tab.type("What other players call you", name)
        tab.click("Change name")
      }
      :inviting => {
        tab.type("Their name", name)
        tab.type("Their email", "bo@example.com")
        tab.click("Invite")
      }
    }

    expect tab.has_text(css("main"), "an invisible mark that changes the direction of text")
  })
}

test "someone whose saved name would be refused now can sign in, play, and rename themselves" {
  play_unstarted(() => {
    (saved_name, shown) = each(("Bo\u{202e}", "Bo"), ("\u{202e} ", "Unnamed"))
    save_as_earlier_release("", (saved, game) => saved.names.put(game.east_id, saved_name))
    start([])
    (ann, bo) = (signed_in("Ann"), signed_in("Bo"))
    make_moves(ann, bo, "1", "A1 D1 A2")
    tab = ann.open_tab("/games/1")
    expect tab.texts(css(".turn h2")) == ["{shown}'s move"]
    expect tab.texts(css(".east .story")) == ["{shown} built a farm on D1."]

    settings = bo.open_tab("/account")
    expect settings.value("What other players call you") == shown
    settings.type("What other players call you", "Boris")
    settings.click("Change name")
    expect becomes_true(5s, () => tab.is_visible("Boris's move"))
  })
}

test "no other character is refused or left out" {
  for code in 0..0x3000 {
    character = Char.of(u32(code)) else panic("each is a character")
    (name, is_mark) = ("B{character}o", marks.has(character))
    expect names.is_plain(name) == not is_mark
    expect names.made_plain(name) == (if is_mark { "Bo" } else { name })
  }
}

// Otherwise the browser takes the number in "5 minutes ago" for part of the name, and puts it
// first.
test "a name that's written from right to left is kept apart from a note's time" {
  play(() => {
    (ann, bo, id) = new_game()
    _ = bo.send(Server.account.rename(Edit.of("Bo", "שרה")))
    bo.send(Server.notes.send(id, "Hello"))
    expect ann.open_tab("/games/{id}").texts(css(".note small bdi")) == ["שרה"]
  })
}

test "the loser is told who won, even if the names only differ in ways that can't be seen" {
  set_time_limit(2m)
  (west, east, winner) = each(
    ("Ann", "You\u{200b}", "Eastmere"),
    ("Ann", "You\u{a0}", "Eastmere"),
    ("Ann", "Westmark\u{200b}", "Eastmere"),
    ("Ann Lee", "Ann  Lee", "Eastmere"),
    ("李明", "李明\u{3000}", "Eastmere"),
    ("Zo\u{eb}", "Zoe\u{308}", "Eastmere"),
    ("Émile", "émile", "Eastmere"),
    ("Zoe", "Zoë", "Zoë"),
    ("Ann Lee", "Ann Lea", "Ann Lea"),
  )

  play(() => {
    ((ann, bo, id), since) = (new_game(), checkpoint())
    expect ann.send(Server.account.rename(Edit.of("Ann", west))) == west
    expect bo.send(Server.account.rename(Edit.of("Bo", east))) == east
    make_moves(ann, bo, id, east_on_farms)
    wait(5s)
    expect news(since, "Ann")[0].contains("played. {winner} won on farms.")
    tab = ann.open_tab("/")
    expect tab.texts(css(".game-card h3")) == ["{winner} won on farms"]
    tab.click(css(".game-card"))
    expect verdict(tab)[0] == "{winner} won on farms"
    expect verdict(bo.open_tab("/games/{id}"))[0] == "You won on farms"
  })
}
