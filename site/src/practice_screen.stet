// A game against the computer. It's kept in this browser, so it needs no account.
import icons { Icon }
import json { Json }
import storage
import widgets/dialog
import ../../share/grid { Side }
import ../../share/position { Move, position_after, replay }
import ../../share/seats { Seats }
import ../../share/status { Status }
import ../../src/account
import ./choice { Choice }
import ./computer { Level }
import ./layout { Shell }
import ./table { GameTable }

data Practice {
  level: Level = :steady,
  my_side: Side = :west,
  moves: List<Move> = [],

  // Each move sets this, so a game that was drawn before farms broke ties stays drawn.
  farms_break_ties: Bool = false,
} where replay(moves) is not none

Practice is Json

// In the usual area, each account would have its own game, which signing out would erase.
live saved = storage.slot("practice", Practice {}, area: :device)

view PracticeScreen() at "/practice" in Shell {
  live me = await Server.account.me()
  live game = @saved.value
  live status = Status.of(position_after(@game.moves), @game.farms_break_ties)
  live seats = seats_for(@game.my_side, @me?.name else "Challenger")

  task reply {
    run while @status == :to_move(@game.my_side.other())
    restart on @game

    // The pause lets the player see their own move first.
    await sleep(900ms)
    move =
      computer.choose_move(position_after(@game.moves), @game.level, u64(Random.below(1_000_000)))
    make_move(Choice { turn: @game.moves.size, move })
  }

  <title>"Practice"</title>
  <header>
    <h1>"Practice"</h1>
    <div class="row">
      <div class="segmented" role="group" aria-label="The computer's level">
        for level in Level.all {
          <button
            aria-pressed={@game.level == level}
            on.click={@saved.change(it => it.level = level)}
          >
            {level.label}
          </button>
        }
      </div>
      <button
        class={if @status.is_over() { "primary" } else { "ghost" }}
        on.click={await start_over(@status)}
      >
        <Icon name={icons.repeat}/>
        "New game"
      </button>
    </div>
  </header>
  <GameTable
    key={@game.my_side}
    seats={@seats}
    moves={@game.moves}
    status={@status}
    on.move={make_move(value)}
  >
    <p class="muted">
      "Practice games stay in this browser, and don't count in the standings. You change banks with each new game."
    </p>
  </GameTable>
}

fn seats_for(mine: Side, name: Str) -> Seats {
  if mine is :west { Seats(name, "Computer", mine) } else { Seats("Computer", name, mine) }
}

// Another tab may have moved since this one was drawn, and then this does nothing.
fn make_move(choice: Choice) {
  @saved.change(it => {
    if it.moves.size == choice.turn and position_after(it.moves).foul(choice.move) is none {
      it = Practice { ..it, moves: it.moves + [choice.move], farms_break_ties: true }
    }
  })
}

fn start_over(status: Status) {
  is_under_way = @saved.value.moves.size > 1 and not status.is_over()
  if is_under_way and not await dialog.confirm("Give up this game?", accept: "Start a new one") {
    return
  }

  @saved.change(it => it = Practice { level: it.level, my_side: it.my_side.other() })
}
