// Compares the emails that arrive with a plain model, which goes through the rules in NOTES.md an
// hour at a time.
import tasks
import server/scenarios { checkpoint, send_sigterm, set_peer, start, wait }
import ../../share/grid { Side }
import ../../share/position { whole_game }
import ../account { signed_in }
import ../email_switch
import ../endings { calling_off }
import ../game_mail { inbox, titles }
import ../games { make_moves, moving }
import ../main { play, play_without_page }
import ../notes
import ../pairing { new_game }
import ../people { id_of }

with scenarios

table Span | hours: Int {
  short    | 1
  day      | 24
  days     | 72
  six_days | 144
}

type Step =
  | move
  | wait(Span)
  | stop_server(Span)
  | relay(is_up: Bool)
  | switch(Side, is_on: Bool)
  | enable(Side, is_enabled: Bool)
  | note(Side)
  | resign(Side)

data Reader {
  is_on: Bool = true,
  is_enabled: Bool = true,
  unsent: Text? = none,
  received: List<Text> = [],
}

// `hours` is how long this turn has lasted. Westmark's reader comes first.
data Model {
  readers: List<Reader> = [Reader {}, Reader {}],
  moves: Int = 0,
  hours: Int = 0,
  is_over: Bool = false,
  is_relay_up: Bool = true,
  hours_without_relay: Int = 0,
}

fn Model.pass_an_hour(edit self) {
  @hours += 1
  if not @is_relay_up { @hours_without_relay += 1 }
  if @is_over { return }
  if @hours == 1 { @readers[@moves % 2].unsent = "Your move" }
  if @hours == 144 and @moves > 0 { @readers[@moves % 2].unsent = "Last day" }
  if @hours == 168 and @moves > 0 {
    for edit reader in @readers { reader.unsent = "Time is up" }
  }
}

fn Model.deliver(edit self) {
  is_relay_up = @is_relay_up
  for edit reader in @readers {
    if not (reader.is_on and reader.is_enabled) { reader.unsent = none }
    if is_relay_up and reader.unsent.take() is some(title) { reader.received.push(title) }
  }
}

fn Model.end_turn(edit self) {
  @hours = 0
  for edit reader in @readers { reader.unsent = none }
}

// This allows ten seconds more, for what falls due at the end.
fn Model.wait(edit self, hours: Int) {
  @deliver()
  for _ in 0..hours {
    @pass_an_hour()
    @deliver()
  }

  wait(1h * hours + 10s)
}

// The retries that follow an outage can take ten minutes, so this waits for them.
fn Model.restore_relay(edit self) {
  set_peer("smtp", :ok, optional: true)
  (@is_relay_up, @hours_without_relay) = (true, 0)
  @wait(1)
}

const names: List<Text> = ["Ann", "Bo"]

fn player(side: Side) -> scenarios.TestClient { signed_in(names[Int(side)]) }

// Takes a step on the server and in the model, unless it isn't possible now.
fn Model.take_step(edit self, id: Str, step: Step) {
  // Nothing is promised about an outage of over three days.
  if step is :wait(span) | :stop_server(span) and not @is_relay_up {
    if @hours_without_relay + span.hours > 72 { @restore_relay() }
  }

  match step {
    :move if not @is_over and @moves < 23 and @readers[@moves % 2].is_enabled => {
      word = whole_game.words().list()[@moves]
      player(Side.all[@moves % 2]).send(moving(id, @moves, word))
      @moves += 1
      @end_turn()
    }
    :wait(span) => @wait(span.hours)
    :stop_server(span) => {
      send_sigterm()
      wait(1h * span.hours)
      for _ in 0..span.hours { @pass_an_hour() }
      start([])
    }
    :relay(true) => @restore_relay()
    :relay(false) => {
      set_peer("smtp", :down, optional: true)
      @is_relay_up = false
    }
    :switch(side, is_on) if @readers[Int(side)].is_enabled => {
      player(side).send(Server.email_switch.set(is_on))
      @readers[Int(side)].is_on = is_on
    }
    :enable(side, is_enabled) => {
      admin = signed_in("admin")
      _ = admin.send(Server.people.set_disabled(id_of(admin, names[Int(side)]), not is_enabled))
      @readers[Int(side)].is_enabled = is_enabled
    }
    :note(side) if @readers[Int(side)].is_enabled => player(side).send(Server.notes.send(id, "Hi"))
    :resign(side) if not @is_over and @moves >= 2 and @readers[Int(side)].is_enabled => {
      player(side).send(Server.endings.resign(id))
      @end_turn()
      @is_over = true
      @readers[Int(side.other())].unsent = "Game over"
    }
    else => {}
  }

  @wait(0)
}

type Opening = Int where 0 <= it <= 3
type Steps = List<Step> where it.size <= 16

test "whatever happens, each player gets the emails that the rules give them, and no others" (
  opening: Opening,
  steps: Steps,
) {
  set_time_limit(5m)
  play(() => {
    ((_, _, id), since) = (new_game(), checkpoint())
    var model = Model {}
    for step in List.filled(opening, Step.move) + steps + [Step.relay(true), Step.wait(:six_days)] {
      model.take_step(id, step)
      expect names.map(name => titles(since, name)) == model.readers.map(it => it.received)
    }
  })
}

test "if both players and a host end a game at once, the others each get one Game over" {
  play_without_page(() => {
    ((ann, bo, id), since) = (new_game(), checkpoint())
    make_moves(ann, bo, id, "A1 D1")
    enders = [ann, bo, signed_in("admin")]
    resigning = Server.endings.resign(id)
    calls = [copy resigning, resigning, calling_off(id, 2)]
    replies = simulate(only: [], () => tasks.map_index(3, i => enders[i].post_call(calls[i])))
    wait(5s)
    for i, name in names {
      expect titles(since, name) == (if replies[i].status() == 200 { [] } else { ["Game over"] })
    }
  })
}
