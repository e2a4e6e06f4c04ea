import tasks
import test_tabs
import server/scenarios { TestClient, kill, move_clock, start }
import ../share/grid { Side }
import ../share/position {
  cut_after, drawn_game, east_on_farms, moves_of, position_after, whole_game,
}
import ./account { joined, signed_in }
import ./earlier_release { save_as_earlier_release }
import ./main { play, play_unstarted, play_without_page }
import ./pairing { new_game, paired }
import ./people { id_of }
import ./endings { calling_off, claiming }
import ./games { make_moves, moving }
import ./lobby
import ./standings

with scenarios

test "if both players ask for a rematch at once, they get one game, with the banks swapped" {
  play_without_page(() => {
    (ann, bo, id) = new_game()
    ann.send(moving(id, 0, "A1"))
    ann.send(Server.endings.resign(id))
    players = [copy ann, bo]
    ids = simulate(
      only: [],
      () => tasks.map_index(2, i => players[i].send(Server.rematches.start(id))),
    )
    rematch = ann.send(Server.games.one(ids[0]))
    expect ids[0] == ids[1] and (rematch.west, rematch.east) == ("Bo", "Ann")
  })
}

test "either player can start a rematch of a game that was won or drawn" {
  play(() => {
    (ann, bo, id) = new_game()
    make_moves(ann, bo, id, each(whole_game, drawn_game))
    player = each(ann, bo)
    rematch = player.send(Server.games.one(player.send(Server.rematches.start(id))))
    expect (rematch.west, rematch.east) == ("Bo", "Ann") and rematch.moves.is_empty()
  })
}

test "there's no rematch of a game in play, of one that was called off, or of someone else's" {
  play(() => {
    (ann, bo, id) = new_game()
    expect ann.send(Server.rematches.start(id)) fails e and e.message.contains("was finished")
    ann.send(moving(id, 0, "A1"))
    ann.send(Server.endings.resign(id))
    expect joined("Cy").send(Server.rematches.start(id)) fails e and e.kind is :forbidden

    // Once Bo has declined, Ann can't keep sending him games.
    declined = ann.send(Server.rematches.start(id))
    bo.send(calling_off(declined, 0))
    expect ann.send(Server.rematches.start(id)) == declined
    expect ann.send(Server.rematches.start(declined)) fails e and e.message.contains("was finished")
  })
}

test "a rematch waits for the pair's other game, and needs an opponent who can sign in" {
  play(() => {
    ((ann, _, id), host) = (new_game(), signed_in("admin"))
    ann.send(moving(id, 0, "A1"))
    ann.send(Server.endings.resign(id))
    _ = paired("Ann", "Bo")
    expect ann.send(Server.rematches.start(id)) fails e
      and e.message.contains("already have a game")
    _ = host.send(Server.people.set_disabled(id_of(host, "Bo"), true))
    expect ann.send(Server.rematches.start(id)) fails e and e.message.contains("has been disabled")
  })
}

test "resigning each rematch at once doesn't hand an idle opponent win after win" {
  play(() => {
    (ann, bo, first) = new_game()
    make_moves(ann, bo, first, drawn_game)
    var id = first
    for _ in 0..10 {
      id = ann.send(Server.rematches.start(id))
      _ = ann.send(Server.endings.resign(id)) catch _ { break }
    }

    expect bo.send(Server.standings.list()).map(row => row.won) == [0, 0]
  })
}

// Bo wins three games. He then starts a rematch of the first, opens it and resigns, and starts a
// rematch of that, which he declines. Returns Ann, Bo and the first three games.
fn after_two_rematches() -> (TestClient, TestClient, List<Text>) {
  (ann, bo) = (joined("Ann"), joined("Bo"))
  var won = List<Text>()
  for _ in 0..3 {
    id = paired("Ann", "Bo")
    make_moves(ann, bo, id, east_on_farms)
    won.push(id)
  }

  resigned = bo.send(Server.rematches.start(won[0]))
  bo.send(moving(resigned, 0, "A1"))
  bo.send(Server.endings.resign(resigned))
  bo.send(calling_off(bo.send(Server.rematches.start(resigned)), 0))
  (ann, bo, won)
}

const two_already = "You've started two rematches since this opponent last moved against you, so you can't start another until they move."

test "a third rematch is refused until the opponent moves, even of another game" {
  play(() => {
    (_, bo, won) = after_two_rematches()
    expect bo.send(Server.rematches.start(won[1])) fails e and e.message == two_already
    kill()
    start([])
    expect bo.send(Server.rematches.start(won[1])) fails e and e.message == two_already
    expect game_ids(bo).size == 5
    expect bo.send(Server.standings.list()).map(row => (row.name, row.points))
      == [("Bo", 6), ("Ann", 2)]

    // He can still go to a rematch that exists, and start one with someone else.
    expect bo.send(Server.rematches.start(won[0])) == bo.send(Server.rematches.of(won[0]))
    (cy, with_cy) = (joined("Cy"), paired("Cy", "Bo"))
    make_moves(cy, bo, with_cy, east_on_farms)
    expect bo.send(Server.rematches.start(with_cy)) succeeds
    expect bo.send(Server.rematches.start(won[1])) fails e and e.message == two_already
  })
}

test "the opponent can still start a rematch, and their move in it lifts the limit" {
  play(() => {
    (ann, bo, won) = after_two_rematches()
    id = ann.send(Server.rematches.start(won[1]))
    make_moves(bo, ann, id, "A1 D1")
    bo.send(Server.endings.resign(id))
    expect bo.send(Server.rematches.start(won[2])) succeeds
  })
}

test "a host can still pair them, which doesn't lift the limit, and the page says why"
    with test_tabs {
  play(() => {
    (_, bo, won) = after_two_rematches()
    bo.send(calling_off(paired("Ann", "Bo"), 0))
    tab = bo.open_tab("/games/{won[1]}")
    tab.click("Rematch")
    expect tab.screen().contains(two_already) and game_ids(bo).size == 6
  })
}

test "rematches that were started before there was a limit don't count toward it" {
  play_unstarted(() => {
    save_as_earlier_release(east_on_farms, (saved, game) => {
      saved.games.put("2", game)
      saved.games.put("3", game)
      saved.games.put("4", Game {
        west_id: game.east_id,
        east_id: game.west_id,
        moves: moves_of("A1"),
        ending: :resigned(:west),
        rematch_of: "1",
        moved_at: game.moved_at,
      })

      saved.games.put("5", Game { ..game, moves: [], ending: :called_off, rematch_of: "4" })
    })

    start([])
    bo = signed_in("Bo")
    resigned = bo.send(Server.rematches.start("2"))
    bo.send(moving(resigned, 0, "A1"))
    bo.send(Server.endings.resign(resigned))
    bo.send(calling_off(bo.send(Server.rematches.start(resigned)), 0))
    expect bo.send(Server.rematches.start("3")) fails e and e.message == two_already
    expect game_ids(bo).size == 7
  })
}

type Opening = Int where 0 <= it <= 3  // How many moves were made before the opponent left.
type Act = move | resign | decline | claim_win | rematch

// It's no matter if this is refused.
fn attempt(player: TestClient, act: Act, id: Str) {
  moves = player.send(Server.games.one(id)).moves
  _ = match act {
    :move => {
      move = position_after(moves).legal_moves().first() else return
      player.post_call(Server.games.make_move(id, moves.size, move))
    }
    :resign => player.post_call(Server.endings.resign(id))
    :decline => player.post_call(calling_off(id, moves.size))
    :claim_win => player.post_call(claiming(id, moves.size))
    :rematch => player.post_call(Server.rematches.start(id))
  }
}

fn game_ids(player: TestClient) -> List<Text> {
  listed = player.send(Server.lobby.list(100))
  (listed.going + listed.finished).map(game => game.id)
}

// One rematch can be opened and resigned, but the opponent then moves first in the next.
test "whatever a player keeps doing, they add two games at most while their opponent is away" (
  side: Side,
  opening: Opening,
  habit: [Act; 4],
) {
  set_time_limit(2m)
  play_without_page(() => {
    (ann, bo, first) = new_game()
    make_moves(ann, bo, first, cut_after(whole_game, opening).0)
    player = if side is :west { ann } else { bo }
    for _ in 0..4 {
      move_clock(168h)
      for act in habit {
        for id in game_ids(player) { attempt(player, act, id) }
      }
    }

    expect game_ids(player).size <= 3
  })
}

// Ann meets either Bo or Cy, who never meet each other. The game that's asked for gets up to two
// moves, and then Westmark ends it.
type Person = ann | bo | cy
type Asker = ann | rival | host
type MoveCount = Int where 0 <= it <= 2
data Meeting { rival: Person, asker: Asker, moves: MoveCount } where rival != :ann

type Event = started(by: Person, against: Person) | moved(by: Person, against: Person)

fn rematches_since_their_move(events: [Event], player: Person, opponent: Person) -> Int {
  their_move = events.find_last_where(it => it == :moved(opponent, player)) else 0
  events[their_move..].count(it => it == :started(player, opponent))
}

test "a rematch is refused just when its player has started two since that opponent's last move" (
  meetings: [Meeting; 20],
) {
  set_time_limit(2m)
  play_without_page(() => {
    clients = Map.of(Person.all, person => (person, joined(person.name)))
    var finished = List<(Person, Text)>(), events = List<Event>()
    earlier = [Person.bo, Person.cy].flat_map(rival => {
      List.filled(4, Meeting { rival, asker: :host, moves: 2 })
    })

    for meeting in earlier + meetings[..] {
      (ann, rival) = (Person.ann, meeting.rival)
      id = if meeting.asker is :host {
        paired(ann.name, rival.name)
      } else {
        (player, opponent) = if meeting.asker is :ann { (ann, rival) } else { (rival, ann) }
        at = finished.find_where(it => it.0 == rival) else continue
        starting = Server.rematches.start(finished[at].1)
        if rematches_since_their_move(events, player, opponent) >= 2 {
          expect clients[player].send(starting) fails e and e.message == two_already
          continue
        }

        events.push(:started(player, opponent))
        _ = finished.remove(at)
        clients[player].send(starting)
      }

      is_ann_west = clients[ann].send(Server.games.one(id)).my_side == some(:west)
      (west, east) = if is_ann_west { (ann, rival) } else { (rival, ann) }
      opening = [(west, east, "A1"), (east, west, "D1")]
      for turn, (player, opponent, word) in opening[..meeting.moves] {
        clients[player].send(moving(id, turn, word))
        events.push(:moved(player, opponent))
      }

      if meeting.moves == 0 {
        clients[west].send(calling_off(id, 0))
      } else {
        clients[west].send(Server.endings.resign(id))
        finished.push((rival, id))
      }
    }
  })
}
