import test_tabs { BrowserTab, css }
import server/backend { fake_user }
import server/scenarios { kill, start }
import ../share/position {
  drawn_game, east_by_a_flood, east_on_farms, moves_of, west_by_a_coin, west_on_farms, whole_game,
}
import ./account { joined }
import ./endings { calling_off }
import ./games { make_moves }
import ./main { play }
import ./pairing { new_game, paired }
import ./saved_game { Ending }

// Each row's place, points, wins, draws, losses and most coins.
fn figures(tab: BrowserTab) -> List<Text> {
  tab.texts(css("tbody tr > :not(:has(.player))")).chunks(6).map(row => row.join(" "))
}

test "the standings count wins, draws and resignations, and no other game"
    with scenarios, test_tabs {
  play(() => {
    ((ann, bo, first), cy, di, _) = (new_game(), joined("Cy"), joined("Di"), joined("Ed"))
    tab = bo.open_tab("/standings")
    expect tab.is_visible("Nobody has finished a game yet.")

    make_moves(ann, bo, first, whole_game)
    make_moves(bo, cy, paired("Bo", "Cy"), drawn_game)
    resigned = paired("Di", "Ann")
    make_moves(di, ann, resigned, "A1 5<")
    di.send(Server.endings.resign(resigned))
    ann.send(calling_off(paired("Ann", "Ed"), 0))
    make_moves(cy, di, paired("Cy", "Di"), "A1 D1")

    tab.reload()
    expect tab.texts(css(".player .name")) == ["Ann", "Bo", "Cy", "Di"]
    expect figures(tab) == ["1 4 2 0 0 162", "2 1 0 1 1 225", "2 1 0 1 0 225", "4 0 0 0 1 3"]
    expect tab.texts(css(".player:has(.badge) .name")) == ["Bo"]
  })
}

test "a win on farms is worth two points and no coins, after a restart too"
    with scenarios, test_tabs {
  play(() => {
    (ann, bo) = (joined("Ann"), joined("Bo"))
    for script in [west_on_farms, east_on_farms, east_by_a_flood, drawn_game] {
      make_moves(ann, bo, paired("Ann", "Bo"), script)
    }

    kill()
    start([])
    tab = bo.open_tab("/standings")
    expect tab.texts(css(".player .name")) == ["Bo", "Ann"]
    expect figures(tab) == ["1 5 2 1 1 225", "2 3 1 1 2 225"]
  })
}

test "of two people who share a place, the one who has had more coins is listed first"
    with scenarios, test_tabs {
  play(() => {
    ((ann, bo, first), cy, di) = (new_game(), joined("Cy"), joined("Di"))
    make_moves(ann, bo, first, "A1 D1")
    bo.send(Server.endings.resign(first))
    second = paired("Cy", "Di")
    make_moves(cy, di, second, "A1 D1 A2 D2")
    di.send(Server.endings.resign(second))

    tab = bo.open_tab("/standings")
    expect tab.texts(css(".player .name")) == ["Cy", "Ann", "Di", "Bo"]
    expect figures(tab) == ["1 2 1 0 0 9", "1 2 1 0 0 3", "3 0 0 0 1 9", "3 0 0 0 1 3"]
  })
}

type Player = ann | bo | cy | di

type Course =
  | won_by_west
  | west_by_a_coin
  | west_on_farms
  | east_on_farms
  | drawn
  | drawn_before_farms_counted
  | west_resigned
  | east_resigned
  | west_late
  | east_late
  | called_off
  | going

data Meeting { west: Player, east: Player, course: Course } where west != east

fn Meeting.game(self) -> Game {
  (script, ending): (Str, Ending?) = match @course {
    :won_by_west => (whole_game, none)
    :west_by_a_coin => (west_by_a_coin, none)
    :west_on_farms | :drawn_before_farms_counted => (west_on_farms, none)
    :east_on_farms => (east_on_farms, none)
    :drawn => (drawn_game, none)
    :west_resigned => ("A1 5<", some(:resigned(:west)))
    :east_resigned => ("B1 1<", some(:resigned(:east)))
    :west_late => ("A1 5<", some(:timed_out(:west)))
    :east_late => ("A1 D1 A2", some(:timed_out(:east)))
    :called_off => ("A1 D1", some(:called_off))
    :going => ("A1 D1", none)
  }

  Game {
    west_id: @west.name,
    east_id: @east.name,
    moves: moves_of(script),
    ending,
    moved_at: Moment.epoch(),
    farms_break_ties: @course != :drawn_before_farms_counted,
  }
}

// The points and the coins that each side ends with, worked out by hand.
table score(course: Course, side: Side) -> (Int, Int)? {
  :won_by_west                | :west => (2, 162)
  :won_by_west                | :east => (0, 153)
  :west_by_a_coin             | :west => (2, 209)
  :west_by_a_coin             | :east => (0, 208)
  :west_on_farms              | :west => (2, 213)
  :west_on_farms              | :east => (0, 213)
  :east_on_farms              | :west => (0, 219)
  :east_on_farms              | :east => (2, 219)
  :drawn                      | _     => (1, 225)
  :drawn_before_farms_counted | _     => (1, 213)
  :west_resigned              | :west => (0, 3)
  :west_resigned              | :east => (2, 0)
  :east_resigned              | :west => (2, 1)
  :east_resigned              | :east => (0, 2)
  :west_late                  | :west => (0, 3)
  :west_late                  | :east => (2, 0)
  :east_late                  | :west => (2, 3)
  :east_late                  | :east => (0, 3)
  :called_off or :going       | _     => none
}

fn scores_of(player: Player, meetings: [Meeting]) -> List<(Int, Int)> {
  meetings.filter(it => it.west == player).filter_map(it => score(it.course, :west))
    + meetings.filter(it => it.east == player).filter_map(it => score(it.course, :east))
}

test "the standings agree with a plain count of any games" (meetings: List<Meeting>) {
  var db = State {}
  for number, meeting in meetings { db.games.put("{number}", meeting.game()) }
  rows = list(fake_user("ann"), db)
  for player in Player.all {
    scores = scores_of(player, meetings)
    expect rows.count(it => it.id == player.name) == min(scores.size, 1)
    row = rows.first_where(it => it.id == player.name) else continue
    expect [row.lost, row.drawn, row.won] == [0, 1, 2].map(n => scores.count(it => it.0 == n))
    expect row.points == scores.sum(it => it.0) and row.best == scores.map(it => it.1).max()
    ahead = Player.all.count(other => scores_of(other, meetings).sum(it => it.0) > row.points)
    expect row.place == ahead + 1 and row.is_me == (player == :ann)
  }

  expect rows.map(row => row.place) == rows.map(row => row.place).sorted()
}
