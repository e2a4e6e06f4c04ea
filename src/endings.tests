import calls { ExportCall }
import tasks
import server/scenarios { kill, move_clock, send_sigterm, start, wait }
import ../share/farms { Coins }
import ../share/grid { Side }
import ../share/position { cut_last_move, position_after, whole_game }
import ../share/status { Status }
import ./account { joined, signed_in }
import ./games { make_moves, moving }
import ./main { play, play_without_page }
import ./notes
import ./pairing { new_game, paired }
import ./people { id_of }

with scenarios

pub fn calling_off(id: Str, turn: Int) -> ExportCall<()> {
  Server.endings.call_off(id, Seen.of(turn))
}

pub fn claiming(id: Str, turn: Int) -> ExportCall<()> {
  Server.endings.claim_win(id, Seen.of(turn))
}

test "a player can resign on either turn, and the game is then over" {
  play(() => {
    (ann, bo, id) = new_game()
    make_moves(ann, bo, id, "A1 D1")
    expect signed_in("admin").send(Server.endings.resign(id)) fails e and e.kind is :forbidden
    bo.send(Server.endings.resign(id))
    expect ann.send(Server.games.one(id)).status == :resigned(:east)
    expect ann.send(moving(id, 2, "A2")) fails e and e.message == "This game is over."
    expect ann.send(Server.endings.resign(id)) fails e and e.message == "This game is already over."
  })
}

test "a player who hasn't moved can't resign" {
  play(() => {
    (ann, bo, id) = new_game()
    expect ann.send(Server.endings.resign(id)) fails e and e.message.contains("decline it instead")
    ann.send(moving(id, 0, "A1"))
    expect bo.send(Server.endings.resign(id)) fails e and e.message.contains("decline it instead")
    expect ann.send(Server.endings.resign(id)) succeeds
  })
}

test "either player can resign as late as the last turn, and loses whoever is richer" {
  play(() => {
    (ann, bo, id) = new_game()
    make_moves(ann, bo, id, cut_last_move(whole_game).0)
    (player, side) = each((copy ann, Side.west), (bo, Side.east))
    player.send(Server.endings.resign(id))
    expect ann.send(Server.games.one(id)).status.winner() == side.other()
  })
}

test "a player can decline a game until they've moved in it" {
  play(() => {
    (ann, bo, id) = new_game()
    ann.send(moving(id, 0, "A1"))
    expect ann.send(calling_off(id, 1)) fails e and e.message.contains("finish it or resign")
    bo.send(calling_off(id, 1))
    expect ann.send(Server.games.one(id)).status == :called_off

    second = paired("Ann", "Bo")
    make_moves(ann, bo, second, "A1 D1")
    expect bo.send(calling_off(second, 2)) fails e and e.kind is :forbidden
  })
}

test "a host can call off a stalled game, but not their own, a lively one or a finished one" {
  play(() => {
    ((ann, bo, id), host) = (new_game(), signed_in("admin"))
    make_moves(ann, bo, id, "A1 D1")
    expect joined("Cy").send(calling_off(id, 2)) fails e and e.kind is :forbidden
    expect host.send(calling_off(id, 1)) fails e and e.message.contains("Someone has just moved")
    host.send(calling_off(id, 2))

    (own, finished) = (paired("admin", "Bo"), paired("Ann", "Bo"))
    make_moves(host, bo, own, "A1")
    expect host.send(calling_off(own, 1)) fails e and e.kind is :forbidden
    make_moves(ann, bo, finished, whole_game)
    expect host.send(calling_off(finished, 24)) fails e and e.message.contains("already over")
  })
}

test "of several reasons why a finished game can't be ended again, each call gives its own first" {
  play(() => {
    ((ann, bo, id), cy, host) = (new_game(), joined("Cy"), signed_in("admin"))
    make_moves(ann, bo, id, "A1")
    ann.send(Server.endings.resign(id))
    for (person, call, status, reason) in [
      (copy cy, Server.endings.resign(id), 403, "You aren't playing"),
      (copy bo, Server.endings.resign(id), 400, "already over"),
      (copy cy, calling_off(id, 0), 403, "Only a host"),
      (copy ann, calling_off(id, 0), 403, "finish it or resign"),
      (copy host, calling_off(id, 0), 400, "Someone has just moved"),
      (copy host, calling_off(id, 1), 400, "already over"),
      (copy cy, claiming(id, 0), 400, "Someone has just moved"),
      (copy cy, claiming(id, 1), 403, "You aren't playing"),
      (copy bo, claiming(id, 1), 403, "already over"),
    ] {
      reply = person.post_call(call)
      expect (reason, reply.status(), reply.contains(reason)) == (reason, status, true)
    }

    expect [ann, bo, cy, host].all(person => not person.send(Server.games.may_call_off(id)))
  })
}

test "if both players resign at once, just one of them loses" {
  play_without_page(() => {
    (ann, bo, id) = new_game()
    make_moves(ann, bo, id, "A1 D1")
    players = [copy ann, bo]
    replies = simulate(only: [], () => {
      tasks.map_index(2, i => players[i].post_call(Server.endings.resign(id)))
    })

    expect replies.count(reply => reply.status() == 200) == 1
    loser = if replies[0].status() == 200 { Side.west } else { Side.east }
    expect ann.send(Server.games.one(id)).status == :resigned(loser)
  })
}

test "only the waiting player can claim the win, whoever is richer, and a note or a restart doesn't delay it" {
  play(() => {
    (ann, bo, id) = new_game()
    make_moves(ann, bo, id, "A1 5<")
    wait(144h)
    ann.send(Server.notes.send(id, "Still thinking"))
    kill()
    start([])
    wait(24h)
    for other in [copy ann, joined("Cy"), signed_in("admin")] {
      expect other.send(claiming(id, 2)) fails e and e.kind is :forbidden
    }

    bo.send(claiming(id, 2))
    game = bo.send(Server.games.one(id))
    expect game.status == :timed_out(:west) and game.status.winner() == :east
    expect position_after(game.moves).coins == Coins { west: 3, east: 0 }
    expect bo.send(claiming(id, 2)) fails e and e.message == "This game is already over."
  })
}

test "the seven days keep running while a player is disabled" {
  play(() => {
    ((ann, bo, id), host) = (new_game(), signed_in("admin"))
    make_moves(ann, bo, id, "A1 D1 A2")
    _ = host.send(Server.people.set_disabled(id_of(host, "Bo"), true))
    wait(168h)
    ann.send(claiming(id, 3))
    expect ann.send(Server.games.one(id)).status == :timed_out(:east)
  })
}

test "the seven days keep running while the server is stopped" {
  play(() => {
    (ann, bo, id) = new_game()
    make_moves(ann, bo, id, "A1 D1 A2")
    send_sigterm()
    wait(169h)
    start([])
    ann.send(claiming(id, 3))
    expect ann.send(Server.games.one(id)).status == :timed_out(:east)
  })
}

test "a late player can still move, which starts their opponent's seven days" {
  play(() => {
    (ann, bo, id) = new_game()
    make_moves(ann, bo, id, "A1 D1 A2")
    wait(192h)
    expect ann.send(Server.games.one(id)).status == :to_move(:east)
    bo.send(moving(id, 3, "D2"))
    expect position_after(ann.send(Server.games.one(id)).moves).coins == Coins { west: 9, east: 9 }
    expect ann.send(claiming(id, 3)) fails e and e.message.contains("Someone has just moved")
    expect ann.send(claiming(id, 4)) fails e and e.message.contains("It's your move")

    wait(168h - 1m)
    expect bo.send(claiming(id, 4)) fails e and e.message.contains("hasn't run out of time")
    wait(1m)
    expect bo.send(claiming(id, 4)) succeeds
  })
}

test "if a late player moves or resigns as their opponent claims the win, just one of them does" {
  play_without_page(() => {
    (ann, bo, id) = new_game()
    make_moves(ann, bo, id, "A1 D1 A2")
    move_clock(168h)
    (answer, answered) = each(
      (moving(id, 3, "D2"), Status.to_move(:west)),
      (Server.endings.resign(id), Status.resigned(:east)),
    )

    replies = simulate(only: [], () => {
      tasks.map_index(2, i => if i == 0 {
        ann.post_call(claiming(id, 3))
      } else {
        bo.post_call(answer)
      })
    })

    expect replies.count(reply => reply.status() == 200) == 1
    expected = if replies[0].status() == 200 { Status.timed_out(:east) } else { answered }
    expect ann.send(Server.games.one(id)).status == expected
  })
}
