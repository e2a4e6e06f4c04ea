// A game laid out to be played or watched: the map, with the scores and the history beside it.
import ../../share/position { Move, mover }
import ../../share/seats { Seats }
import ../../share/status { Status }
import ./board { BoardButtons }
import ./choice { Choice }
import ./history { Chronicle, HarvestChart, positions_of }
import ./map { MapPicture }
import ./scoreboard { Scoreboard }
import ./turn_panel { LookingBack, Proposal, TurnSummary }

// `sent` is this turn's move, if the server hasn't answered it. `children` go above the list of
// moves.
pub view GameTable(
  seats: Seats,
  moves: List<Move>,
  status: Status,
  sent: Choice? = none,
  on.move: Choice,
  children: view(),
) {
  // Someone who comes back to the game finds the move that they sent still picked.
  var picked: Choice? = sent

  // While someone is looking back, this is how many of the moves the map shows.
  var viewed: Int? = none

  live positions = positions_of(moves)
  live shown = @positions[min(@viewed else moves.size, moves.size)]
  live previous = @positions.get(@shown.turn - 1)
  live can_move = seats.is_my_move(status) and @viewed is none

  // A choice lapses when the game moves on, as it may from another device.
  live choice = if @can_move and @picked?.turn == moves.size {
    @picked?.with_stage_from(sent)
  } else {
    none
  }

  live is_held = @choice?.is_held() == true
  live preview = if @choice?.move is some(move) and @shown.foul(move) is none {
    some(@shown.after(move))
  } else {
    none
  }

  fn choose(move: Move) {
    @picked = if @choice?.move == move { none } else { some(Choice { turn: moves.size, move }) }
  }

  <div class="game" on.keydown.escape={if not @is_held { (@picked, @viewed) = (none, none) }}>
    <Scoreboard
      seats={seats}
      position={@shown}
      status={
        if @viewed is none or @shown.is_over() { status } else { :to_move(mover(@shown.turn)) }
      }
    />
    <div class="board">
      <MapPicture
        position={@preview else @shown}
        previous={if @preview is none { @previous } else { some(@shown) }}
      />
      <BoardButtons
        seats={seats}
        position={@shown}
        can_move={@can_move and not @is_held}
        chosen={@choice?.move}
        on.choose={choose(value)}
      />
    </div>
    <div
      class="turn card"
      class.mine={@can_move}
      class.asking={@choice is not none}
      aria-live="polite"
      tabindex="-1"
    >
      if @viewed is not none {
        <LookingBack
          seats={seats}
          shown={@shown}
          previous={@previous}
          move_count={moves.size}
          on.view={@viewed = value}
        />
      } else if @choice is some(choice) {
        <Proposal
          key={choice.move}
          seats={seats}
          now={@shown}
          choice={choice}
          on.confirm={on.move(choice)}
          on.cancel={@picked = none}
        />
      } else {
        <TurnSummary
          seats={seats}
          status={status}
          now={@shown}
          previous={@previous}
          on.replay={@viewed = 0}
        />
      }
    </div>
    <div class="more">
      <HarvestChart seats={seats} positions={@positions}/>
      children()
      <Chronicle
        seats={seats}
        positions={@positions}
        viewed={@viewed}
        can_view={not @is_held}
        on.view={@viewed = value}
      />
    </div>
  </div>
}
