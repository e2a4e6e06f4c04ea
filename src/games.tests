import calls { ExportCall }
import tasks
import server/scenarios { TestClient, anonymous, kill, start }
import ../share/position { move_of, moves_of, whole_game }
import ./account { joined, signed_in }
import ./main { play, play_without_page }
import ./pairing { new_game, paired }

// Has two players take turns to make these moves, from wherever their game has got to.
pub fn make_moves(west: TestClient, east: TestClient, id: Str, script: Str) {
  for move in moves_of(script) {
    turn = west.send(Server.games.one(id)).moves.size
    player = if turn % 2 == 0 { west } else { east }
    player.send(Server.games.make_move(id, turn, move))
  }
}

pub fn moving(id: Str, turn: Int, word: Str) -> ExportCall<()> {
  Server.games.make_move(id, turn, move_of(word))
}

test "two players play a whole game, and can then be paired again" with scenarios {
  play(() => {
    (ann, bo, id) = new_game()
    make_moves(ann, bo, id, whole_game)
    expect bo.send(Server.games.one(id)).status == :won(:west)
    expect ann.send(moving(id, 24, "B5")) fails e and e.message == "This game is over."
    _ = paired("Ann", "Bo")
  })
}

test "nobody moves out of turn, or from a screen that's behind" with scenarios {
  play(() => {
    (ann, bo, id) = new_game()
    expect bo.send(moving(id, 0, "1>")) fails e and e.message == "It's Ann's turn."
    ann.send(moving(id, 0, "A1"))
    expect ann.send(moving(id, 1, "1>")) fails e and e.message == "It's Bo's turn."
    bo.send(moving(id, 1, "D1"))
    for turn in [-2, 0, 4] {
      expect ann.send(moving(id, turn, "A2")) fails e and e.message.contains("has moved on")
    }
  })
}

test "the server refuses a foul, and says why" with scenarios {
  play(() => {
    (ann, bo, id) = new_game()
    ann.send(moving(id, 0, "3>"))
    expect bo.send(moving(id, 1, "3<")) fails e and e.message.contains("can't reverse")
    expect bo.send(moving(id, 1, "3>")) fails e and e.message.contains("within one column")
    expect bo.send(moving(id, 1, "A1")) fails e and e.message.contains("your own side")
    expect bo.send(Server.games.one(id)).moves == moves_of("3>")
  })
}

test "others can watch but can't move, and a visitor can't even watch" with scenarios {
  play(() => {
    (_, _, id) = new_game()
    for other in [joined("Cy"), signed_in("admin")] {
      expect other.send(Server.games.one(id)).my_side is none
      expect other.send(moving(id, 0, "A1")) fails e and e.kind is :forbidden
      expect other.send(Server.games.one("no-such-game")) fails e and e.kind is :not_found
    }

    expect anonymous().send(Server.games.one(id)) fails e and e.kind is :signed_out
  })
}

test "of three moves that a player sends at once, one is made" with scenarios {
  play_without_page(() => {
    (ann, _, id) = new_game()
    words = ["A1", "A2", "3>"]
    replies =
      simulate(only: [], () => tasks.map_index(3, i => ann.post_call(moving(id, 0, words[i]))))
    made = replies.find_where(reply => reply.status() == 200) else panic("none was made")
    expect replies.count(reply => reply.status() == 200) == 1
    expect ann.send(Server.games.one(id)).moves == moves_of(words[made])
  })
}

test "a move is made once, even if the server crashes or its disk fails" with scenarios {
  play(() => {
    (ann, bo, id) = new_game()
    same_call = ann.with_header("idempotency-key", "first-move")
    _ = simulate(() => same_call.post_call(moving(id, 0, "3>")))
    same_call.send(moving(id, 0, "3>"))
    kill()
    start([])
    expect bo.send(Server.games.one(id)).moves == moves_of("3>")
    expect bo.send(moving(id, 1, "3<")) fails e and e.message.contains("can't reverse")
  })
}
