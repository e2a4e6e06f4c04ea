// Ann, Bo and a host all act on one game at once. Whatever they're told has to be what a plain
// model would have told them, taking the calls one at a time in some order.
import concurrency_check { Timing }
import tasks
import server/scenarios { TestClient, move_clock }
import ../../share/position { move_of }
import ../../share/status { Status }
import ../account { joined, signed_in }
import ../endings { calling_off, claiming }
import ../games
import ../lobby
import ../main { play_without_page }
import ../notes
import ../pairing
import ../people { id_of }
import ../rematches

with scenarios

type Person = ann | bo | host
type Turn = Int where 0 <= it <= 2

type Act =
  | move(Turn)
  | resign
  | call_off(Turn)
  | claim_win(Turn)
  | note
  | rematch
  | pair
  | look
  | count_notes

type Answer = done | refused | saw(moves: Int, status: Status) | counted(Int)

// Ann is Westmark. `has_other_game` is for a rematch or a new pairing, in which nobody moves.
data Model {
  moves: Int,
  is_late: Bool,
  ending: Status? = none,
  notes: Int = 0,
  has_rematch: Bool = false,
  has_other_game: Bool = false,
}

fn Model.answer(edit self, person: Person, act: Act) -> Answer {
  (is_going, is_player) = (@ending is none, person != :host)
  mover = if @moves % 2 == 0 { Person.ann } else { Person.bo }
  has_moved = (person == :ann and @moves >= 1) or (person == :bo and @moves >= 2)
  is_kept_waiting = is_going and is_player and person != mover and @is_late
  match act {
    :move(turn) if is_going and turn == @moves and person == mover => {
      @moves += 1
      @is_late = false
    }
    :resign if is_going and has_moved =>
      @ending = some(:resigned(if person == :ann { :west } else { :east }))
    :call_off(turn) if is_going and turn == @moves and not has_moved => @ending = some(:called_off)
    :call_off(1) if is_kept_waiting and @moves == 1 => @ending = some(:called_off)
    :claim_win(turn) if is_kept_waiting and turn == @moves and turn >= 2 =>
      @ending = some(:timed_out(if mover == :ann { :west } else { :east }))
    :note if is_player => @notes += 1
    :rematch if is_player and @has_rematch => {}
    :rematch
        if is_player and @ending is some(:resigned(_) | :timed_out(_)) and not @has_other_game => {
      @has_rematch = true
      @has_other_game = true
    }
    :pair if not is_player and not is_going and not @has_other_game => @has_other_game = true
    :look => return :saw(@moves, @ending else :to_move(if mover == :ann { :west } else { :east }))
    :count_notes if is_player => return :counted(@notes)
    else => return :refused
  }

  :done
}

data Table { clients: List<TestClient>, ann_id: Text, bo_id: Text, game_id: Text }

fn set_table() -> Table {
  (ann, bo, host) = (joined("Ann"), joined("Bo"), signed_in("admin"))
  (ann_id, bo_id) = (id_of(host, "Ann"), id_of(host, "Bo"))
  game_id = host.send(Server.pairing.pair(ann_id, bo_id))
  Table { clients: [ann, bo, host], ann_id, bo_id, game_id }
}

fn Table.answer(self, person: Person, act: Act) -> Answer {
  @send(@clients[Int(person)], act) catch e {
    expect e.kind is :invalid | :forbidden
    :refused
  }
}

fn Table.send(self, client: TestClient, act: Act) -> Answer {
  match act {
    :move(turn) =>
      client.send(Server.games.make_move(@game_id, turn, move_of(["A1", "D1", "A2"][turn])))
    :resign => client.send(Server.endings.resign(@game_id))
    :call_off(turn) => client.send(calling_off(@game_id, turn))
    :claim_win(turn) => client.send(claiming(@game_id, turn))
    :note => client.send(Server.notes.send(@game_id, "Hello"))
    :rematch => _ = client.send(Server.rematches.start(@game_id))
    :pair => _ = client.send(Server.pairing.pair(@bo_id, @ann_id))
    :look => {
      game = client.send(Server.games.one(@game_id))
      return :saw(game.moves.size, game.status)
    }
    :count_notes => return :counted(client.send(Server.notes.list(@game_id)).size)
  }

  :done
}

test "whatever three people do at once, it's as if they'd taken turns" (
  opening: Turn,
  is_late: Bool,
  plans: [[Act; 6]; 3],
) {
  set_time_limit(2m)
  play_without_page(() => {
    table = set_table()
    for turn in 0..opening { expect table.answer(Person.all[turn], :move(turn)) == :done }
    if is_late { move_clock(168h) }
    records = tasks.map_index(3, i => {
      (plans[i][..] + [Act.look, Act.count_notes]).map(
        act => concurrency_check.call(
          (Person.all[i], act),
          Timing { gaps: [0s, 0s, 1ms, 3ms] },
          ((person, step)) => table.answer(person, step),
        )
      )
    })

    violation = concurrency_check.find_violation(
      Model { moves: opening, is_late },
      concurrency_check.merge(records),
      (edit model, call) => { call.result == model.answer(call.request.0, call.request.1) },
    )

    expect violation is none and records.all(made => made.all(call => call.result is not none))
  })
}
