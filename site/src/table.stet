// A game laid out to be played or watched: the map, with the scores and the history beside it.
import ../../share/position { Move, mover }
import ../../share/seats { Seats }
import ../../share/status { Status }
import ./board { BoardButtons }
import ./history { Chronicle, HarvestChart, positions_of }
import ./map { MapPicture }
import ./scoreboard { Scoreboard }
import ./sending { Sent }
import ./turn_panel { LookingBack, Proposal, TurnSummary }

// A move, and the turn that it was chosen for.
pub data Choice { turn: Int, move: Move }

// `sent` is this turn's move, if the server hasn't answered it. `children` go above the list of
// moves.
pub view GameTable(
  seats: Seats,
  moves: List<Move>,
  status: Status,
  sent: Sent? = none,
  on.move: Choice,
  children: view(),
) {
  var choice: Choice? = sent.map(it => Choice { turn: moves.size, move: it.move })

  // While someone is looking back, this is how many of the moves the map shows.
  var viewed: Int? = none

  live positions = positions_of(moves)
  live shown = @positions[min(@viewed else moves.size, moves.size)]
  live previous = @positions.get(@shown.turn - 1)
  live can_move = seats.is_my_move(status) and @viewed is none

  // A choice lapses when the game moves on, as it may from another device.
  live chosen = if @can_move and @choice?.turn == moves.size { @choice?.move } else { none }
  live preview = if @chosen is some(move) and @shown.foul(move) is none {
    some(@shown.after(move))
  } else {
    none
  }

  // A move can't be taken back once it's on its way, so nothing may seem to do that.
  live stage = if sent is some(it) and @chosen == it.move { some(it.stage) } else { none }
  live is_held = @stage is some(:on_its_way)

  fn choose(move: Move) {
    @choice = if @chosen == move { none } else { some(Choice { turn: moves.size, move }) }
  }

  <div class="game" on.keydown.escape={if not @is_held { (@choice, @viewed) = (none, none) }}>
    <Scoreboard
      seats={seats}
      position={@shown}
      status={
        if @viewed is none or @shown.is_over() { status } else { :to_move(mover(@shown.turn)) }
      }
    />
    <div class="board">
      <MapPicture
        position={@preview else @shown}
        previous={if @preview is none { @previous } else { some(@shown) }}
      />
      <BoardButtons
        seats={seats}
        position={@shown}
        can_move={@can_move and not @is_held}
        chosen={@chosen}
        on.choose={choose(value)}
      />
    </div>
    <div
      class="turn card"
      class.mine={@can_move}
      class.asking={@chosen is not none}
      aria-live="polite"
      tabindex="-1"
    >
      if @viewed is not none {
        <LookingBack
          seats={seats}
          shown={@shown}
          previous={@previous}
          move_count={moves.size}
          on.view={@viewed = value}
        />
      } else if @chosen is some(move) {
        <Proposal
          key={move}
          seats={seats}
          now={@shown}
          move={move}
          stage={@stage}
          on.confirm={on.move(Choice { turn: moves.size, move })}
          on.cancel={@choice = none}
        />
      } else {
        <TurnSummary
          seats={seats}
          status={status}
          now={@shown}
          previous={@previous}
          on.replay={@viewed = 0}
        />
      }
    </div>
    <div class="more">
      <HarvestChart seats={seats} positions={@positions}/>
      children()
      <Chronicle
        seats={seats}
        positions={@positions}
        viewed={@viewed}
        can_view={not @is_held}
        on.view={@viewed = value}
      />
    </div>
  </div>
}
