// Games that finish with equal coins, or nearly, as their page, cards and emails tell them.
import test_tabs { BrowserTab, css }
import server/scenarios { checkpoint, kill, start, wait }
import ../../share/position {
  cut_last_move, east_by_a_flood, east_on_farms, west_by_a_coin, west_on_farms,
}
import ../account { joined, signed_in }
import ../earlier_release { save_as_earlier_release }
import ../endings
import ../game_mail { news }
import ../games { make_moves }
import ../main { play, play_unstarted }
import ../pairing { new_game }
import ../rematches
import ../standings

with scenarios, test_tabs

// The headline beside the map, and the sentence under it.
pub fn verdict(tab: BrowserTab) -> List<Text> { tab.texts(css(".turn h2, .turn p")) }

test "equal coins go to the country with more farms, and everyone is told the same" {
  play(() => {
    ((ann, bo, id), cy, since) = (new_game(), joined("Cy"), checkpoint())
    make_moves(ann, bo, id, west_on_farms)
    wait(5s)
    score = "Each country has 213 coins, and Westmark has 11 farms to 8."
    expect news(since, "Ann") == [
      "All twelve rounds have been played. You won on farms. {score}",
      "Westmark (you) has 213 coins.",
      "Eastmere (Bo) has 213 coins.",
    ]

    for (person, headline) in [
      (ann, "You won on farms"),
      (bo, "Ann won on farms"),
      (cy, "Ann won on farms"),
    ] {
      tab = person.open_tab("/")
      expect tab.texts(css(".game-card h3")) == [headline]
      expect tab.texts(css(".game-card .score")) == ["Ann 213", "Bo 213"]
      tab.click(css(".game-card"))
      expect verdict(tab) == [headline, score] and tab.title() == "{headline} · Ann and Bo"
      expect tab.texts(css(".country.active h2")) == ["Ann"]
    }
  })
}

test "the winner's farms come first, and are counted after the last move" {
  play(() => {
    ((ann, bo, id), since) = (new_game(), checkpoint())
    (script, score) = each(
      (east_on_farms, "Each country has 219 coins, and Eastmere has 12 farms to 8."),
      (east_by_a_flood, "Each country has 213 coins, and Eastmere has 9 farms to 8."),
    )
    make_moves(ann, bo, id, script)
    wait(5s)
    expect news(since, "Ann")[0] == "All twelve rounds have been played. Bo won on farms. {score}"
    expect verdict(bo.open_tab("/games/{id}")) == ["You won on farms", score]
  })
}

test "one coin is worth more than any number of farms" {
  play(() => {
    ((ann, bo, id), since) = (new_game(), checkpoint())
    make_moves(ann, bo, id, west_by_a_coin)
    wait(5s)
    expect news(since, "Ann")[0]
      == "All twelve rounds have been played. You won, with 209 coins to 208."
    tab = bo.open_tab("/")
    expect tab.texts(css(".game-card h3")) == ["Ann won"]
    tab.click(css(".game-card"))
    expect verdict(tab) == ["Ann won", "Westmark is richer by 1 coin."]
    expect not tab.screen().contains("on farms")
  })
}

test "farms don't save a player who resigns with equal coins" {
  play(() => {
    ((ann, bo, id), since) = (new_game(), checkpoint())
    make_moves(ann, bo, id, "A1 D1 A2")
    ann.send(Server.endings.resign(id))
    wait(5s)
    expect news(since, "Bo")
      == ["Ann resigned. You won.", "Westmark (Ann) has 3 coins.", "Eastmere (you) has 3 coins."]
    tab = ann.open_tab("/games/{id}")
    expect verdict(tab) == ["You resigned", "Bo won."] and not tab.screen().contains("on farms")
  })
}

test "looking back marks whose move it was, and the winner at the last move" {
  play(() => {
    (ann, bo, id) = new_game()
    make_moves(ann, bo, id, west_on_farms)
    tab = ann.open_tab("/games/{id}")
    tab.click(css(".moves li:first-child .story"))
    expect tab.is_visible("Move 24 of 24") and tab.texts(css(".country.active h2")) == ["Ann"]
    tab.click("Earlier move")
    expect tab.texts(css(".country.active h2")) == ["Bo"] and tab.count(css(".income")) == 2
  })
}

test "a game that an earlier release left drawn stays drawn, and its rematch goes by farms" {
  play_unstarted(() => {
    save_as_earlier_release(west_on_farms, (_, _) => {})
    start([])
    (ann, bo) = (signed_in("Ann"), signed_in("Bo"))
    tab = ann.open_tab("/")
    expect tab.texts(css(".game-card h3")) == ["A draw"]
    tab.click(css(".game-card"))
    expect verdict(tab) == ["A draw", "The two countries are exactly as rich as each other."]
    tab.click(css(".moves li:first-child .story"))
    expect tab.is_visible("Move 24 of 24") and tab.count(css(".country.active")) == 0

    make_moves(bo, ann, ann.send(Server.rematches.start("1")), west_on_farms)
    tab.visit("/")
    expect tab.texts(css(".game-card h3")) == ["Bo won on farms", "A draw"]
    expect ann.send(Server.standings.list()).map(row => (row.name, row.drawn, row.points))
      == [("Bo", 1, 3), ("Ann", 1, 1)]
  })
}

test "a game that an earlier release left with one move to go is decided by farms, for good" {
  play_unstarted(() => {
    (earlier, last) = cut_last_move(west_on_farms)
    save_as_earlier_release(earlier, (_, _) => {})
    start([])
    (ann, bo) = (signed_in("Ann"), signed_in("Bo"))
    make_moves(ann, bo, "1", last)
    kill()
    start([])
    expect ann.send(Server.games.one("1")).status == :won_on_farms(:west)
  })
}
