// Emails about games, when the relay or the server has been down.
import server/scenarios { checkpoint, kill, move_clock, now, send_sigterm, set_peer, start, wait }
import ../../share/position { moves_of, whole_game }
import ../account { joined }
import ../earlier_release { save_as_earlier_release }
import ../endings { calling_off }
import ../game_mail { inbox, news, titles }
import ../games { make_moves }
import ../main { play, play_unstarted }
import ../pairing { new_game, paired }
import ../rematches
import ../saved_game { Game }

with scenarios

test "moves don't wait for a relay that's down, and only the current turn's email follows" {
  play(() => {
    (ann, bo, id) = new_game()
    set_peer("smtp", each(:down, :status(451)))
    make_moves(ann, bo, id, "A1 D1 A2")
    wait(1h)
    began = now()
    make_moves(ann, bo, id, "D2")
    expect now() - began < 1000

    wait(20m)
    set_peer("smtp", :ok)
    back = checkpoint()
    wait(1h)
    expect titles(back, "Ann") == ["Your move"] and inbox(back, "Bo").is_empty()
    expect news(back, "Ann")[..4] == [
      "It's your move, in round 3 of 12.",
      "Bo built a farm on D2.",
      "Westmark (you) has 9 coins.",
      "Eastmere (Bo) has 9 coins.",
    ]

    kill()
    start([])
    wait(1h)
    expect inbox(back, "Ann").size == 1 and inbox(back, "Bo").is_empty()
  })
}

test "an email outlasts three days without a relay, and a restart" {
  play(() => {
    ((ann, bo, id), since) = (new_game(), checkpoint())
    make_moves(ann, bo, id, "A1 D1")
    set_peer("smtp", :down)
    ann.send(Server.endings.resign(id))
    wait(36h)
    start([])
    wait(37h)
    set_peer("smtp", :ok)
    wait(15m)
    expect titles(since, "Bo") == ["Game over"]
  })
}

test "an email is tried for four days and then given up, which changes no result" {
  play(() => {
    ((ann, bo, id), since, outage) = (new_game(), checkpoint(), each(95h, 97h))
    make_moves(ann, bo, id, "A1 D1")
    set_peer("smtp", :down)
    ann.send(Server.endings.resign(id))
    wait(outage)
    set_peer("smtp", :ok)
    expected: List<Text> = if outage < 96h { ["Game over"] } else { [] }
    wait(1h)
    expect titles(since, "Bo") == expected
    wait(240h)
    expect titles(since, "Bo") == expected
    expect bo.send(Server.games.one(id)).status.winner() == :east
  })
}

test "an email that the relay refuses for good isn't tried again, and the next one is sent" {
  play(() => {
    (ann, bo, id) = new_game()
    make_moves(ann, bo, id, "A1 D1")
    set_peer("smtp", :status(550))
    ann.send(Server.endings.resign(id))
    wait(1m)
    set_peer("smtp", :ok)
    back = checkpoint()
    wait(2h)
    expect inbox(back, "Bo").is_empty()
    _ = ann.send(Server.rematches.start(id))
    wait(17m)
    expect titles(back, "Bo") == ["Your move"]
  })
}

test "once the relay is back, a new email doesn't wait for the retries of older ones" {
  play(() => {
    ((ann, bo, id), since, _) = (new_game(), checkpoint(), joined("Cy"))
    make_moves(ann, bo, id, "A1 D1")
    set_peer("smtp", :down)
    ann.send(Server.endings.resign(id))
    other = paired("Ann", "Cy")
    wait(5h)
    set_peer("smtp", :ok)
    ann.send(calling_off(other, 0))
    wait(2m)
    expect titles(since, "Cy") == ["Game over"]
  })
}

test "a slow relay holds up no move, and gets each email once, even if the server is stopped" {
  play(() => {
    ((ann, bo, id), since, restarts) = (new_game(), checkpoint(), each(false, true))
    set_peer("smtp", :slow(if restarts { 20s } else { 5m }))
    wait(15m + 5s)
    if restarts { start([]) }
    began = now()
    make_moves(ann, bo, id, "A1")
    expect now() - began < 1000
    wait(1h)
    expect titles(since, "Ann") == ["Your move"] and titles(since, "Bo") == ["Your move"]
  })
}

test "of several unsent emails about a turn, only the latest goes, and none once the game is over" {
  play(() => {
    ((ann, bo, id), since, resigns) = (new_game(), checkpoint(), each(false, true))
    make_moves(ann, bo, id, "A1 D1 A2")
    wait(143h)
    set_peer("smtp", :down)
    wait(26h)
    if resigns { ann.send(Server.endings.resign(id)) }
    set_peer("smtp", :ok)
    wait(1h)
    expect titles(since, "Bo") == ["Your move", if resigns { "Game over" } else { "Time is up" }]
    expect inbox(since, "Ann").size == (if resigns { 0 } else { 1 })
  })
}

test "after eight days without a server, each player gets Time is up and nothing else" {
  play(() => {
    ((ann, bo, id), since, has_unsent) = (new_game(), checkpoint(), each(false, true))
    make_moves(ann, bo, id, "A1 D1 A2")
    if has_unsent { set_peer("smtp", :down) }
    wait(if has_unsent { 20m } else { 5m })
    send_sigterm()
    set_peer("smtp", :ok)
    wait(192h)
    for _ in 0..2 {
      start([])
      wait(2m)
      expect titles(since, "Ann") == ["Time is up"] and titles(since, "Bo") == ["Time is up"]
    }
  })
}

test "a game that an earlier release left going gets emails, and one that had ended gets none" {
  play_unstarted(() => {
    save_as_earlier_release("A1 D1 A2", (saved, game) => {
      saved.games.put("2", Game { ..game, moves: moves_of(whole_game) })
      saved.games.put("3", Game { ..game, ending: :resigned(:east) })
    })

    wait(192h)
    since = checkpoint()
    for _ in 0..2 {
      start([])
      wait(2m)
      expect titles(since, "Ann") == ["Time is up"] and titles(since, "Bo") == ["Time is up"]
    }
  })
}

test "an email waits for a clock that has been set back, so that it's true when it goes" {
  play(() => {
    ((ann, bo, id), since) = (new_game(), checkpoint())
    make_moves(ann, bo, id, "A1 D1 A2")
    wait(167h)
    set_peer("smtp", :down)
    wait(61m)
    move_clock(-1h)
    set_peer("smtp", :ok)
    wait(55m)
    expect inbox(since, "Ann").is_empty()
    wait(20m)
    expect titles(since, "Ann") == ["Time is up"]
    expect titles(since, "Bo") == ["Your move", "Last day", "Time is up"]
  })
}

test "a crash or a fault may repeat an email under the same id, but loses none and changes no game" {
  set_time_limit(2m)
  play(() => {
    ((ann, bo, id), since) = (new_game(), checkpoint())
    make_moves(ann, bo, id, "A1 D1 A2")
    game = ann.send(Server.games.one(id))
    simulate(() => {
      move_clock(168h)
      wait(5s)
    })

    wait(1h)
    for name in ["Ann", "Bo"] {
      expect Set.of(titles(since, name)) == Set.of(["Time is up"].map(it => Text(it)))
      expect Set.of(inbox(since, name).map(it => it.header("message-id"))).size == 1
    }

    expect ann.send(Server.games.one(id)) == game
  })
}
