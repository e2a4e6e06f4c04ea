import calls { Seen }
import tasks
import server/scenarios { TestClient, move_clock }
import ../share/grid { Side }
import ../share/position { drawn_game, position_after, whole_game }
import ./account { joined, signed_in }
import ./main { play, play_without_page }
import ./pairing { new_game, paired }
import ./people { id_of }
import ./endings
import ./games { make_moves, moving }
import ./lobby
import ./standings

with scenarios

test "if both players ask for a rematch at once, they get one game, with the banks swapped" {
  play_without_page(() => {
    (ann, bo, id) = new_game()
    ann.send(moving(id, 0, "A1"))
    ann.send(Server.endings.resign(id))
    players = [copy ann, bo]
    ids = simulate(
      only: [],
      () => tasks.map_index(2, i => players[i].send(Server.rematches.start(id))),
    )
    rematch = ann.send(Server.games.one(ids[0]))
    expect ids[0] == ids[1] and (rematch.west, rematch.east) == ("Bo", "Ann")
  })
}

test "either player can start a rematch of a game that was won or drawn" {
  play(() => {
    (ann, bo, id) = new_game()
    make_moves(ann, bo, id, each(whole_game, drawn_game))
    player = each(ann, bo)
    rematch = player.send(Server.games.one(player.send(Server.rematches.start(id))))
    expect (rematch.west, rematch.east) == ("Bo", "Ann") and rematch.moves.is_empty()
  })
}

test "there's no rematch of a game in play, of one that was called off, or of someone else's" {
  play(() => {
    (ann, bo, id) = new_game()
    expect ann.send(Server.rematches.start(id)) fails e and e.message.contains("was finished")
    ann.send(moving(id, 0, "A1"))
    ann.send(Server.endings.resign(id))
    expect joined("Cy").send(Server.rematches.start(id)) fails e and e.kind is :forbidden

    // Once Bo has declined, Ann can't keep sending him games.
    declined = ann.send(Server.rematches.start(id))
    bo.send(Server.endings.call_off(declined, Seen.of(0)))
    expect ann.send(Server.rematches.start(id)) == declined
    expect ann.send(Server.rematches.start(declined)) fails e and e.message.contains("was finished")
  })
}

test "a rematch waits for the pair's other game, and needs an opponent who can sign in" {
  play(() => {
    ((ann, _, id), host) = (new_game(), signed_in("admin"))
    ann.send(moving(id, 0, "A1"))
    ann.send(Server.endings.resign(id))
    _ = paired("Ann", "Bo")
    expect ann.send(Server.rematches.start(id)) fails e
      and e.message.contains("already have a game")
    _ = host.send(Server.people.set_disabled(id_of(host, "Bo"), true))
    expect ann.send(Server.rematches.start(id)) fails e and e.message.contains("has been disabled")
  })
}

test "resigning each rematch at once doesn't hand an idle opponent win after win" {
  play(() => {
    (ann, bo, first) = new_game()
    make_moves(ann, bo, first, drawn_game)
    var id = first
    for _ in 0..10 {
      id = ann.send(Server.rematches.start(id))
      _ = ann.send(Server.endings.resign(id)) catch _ { break }
    }

    expect bo.send(Server.standings.list()).map(row => row.won) == [0, 0]
  })
}

type Opening = Int where 0 <= it <= 3  // How many moves were made before the opponent left.
type Act = move | resign | decline | claim_win | rematch

// It's no matter if this is refused.
fn attempt(player: TestClient, act: Act, id: Str) {
  moves = player.send(Server.games.one(id)).moves
  _ = match act {
    :move => {
      move = position_after(moves).legal_moves().first() else return
      player.post_call(Server.games.make_move(id, moves.size, move))
    }
    :resign => player.post_call(Server.endings.resign(id))
    :decline => player.post_call(Server.endings.call_off(id, Seen.of(moves.size)))
    :claim_win => player.post_call(Server.endings.claim_win(id, Seen.of(moves.size)))
    :rematch => player.post_call(Server.rematches.start(id))
  }
}

fn game_ids(player: TestClient) -> List<Text> {
  listed = player.send(Server.lobby.list(100))
  (listed.going + listed.finished).map(game => game.id)
}

// One rematch can be opened and resigned, but the opponent then moves first in the next.
test "whatever a player keeps doing, they add two games at most while their opponent is away" (
  side: Side,
  opening: Opening,
  habit: [Act; 4],
) {
  set_time_limit(2m)
  play_without_page(() => {
    (ann, bo, first) = new_game()
    make_moves(ann, bo, first, whole_game.words().list()[..opening].join(" "))
    player = if side is :west { ann } else { bo }
    for _ in 0..4 {
      move_clock(168h)
      for act in habit {
        for id in game_ids(player) { attempt(player, act, id) }
      }
    }

    expect game_ids(player).size <= 3
  })
}
