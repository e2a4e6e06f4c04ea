// A move that a player has chosen, from when they pick it until the server answers.
import ../../share/position { Move }

// A move is `picked` until it's confirmed, and `given_up` once the page has stopped sending it.
pub type Stage = picked | on_its_way | given_up

// `turn` is how many moves had been made when it was chosen.
pub data Choice { turn: Int, move: Move, stage: Stage = :picked }

// A move can't be taken back once it's on its way, so nothing may seem to do that.
pub fn Choice.is_held(self) -> Bool { @stage is :on_its_way }

// How far this has got, given the move that was last sent for its turn. That may be another, which
// the page gave up on.
pub fn Choice.with_stage_from(self, sent: Choice?) -> Choice {
  Choice { ..self, stage: if sent is some(it) and it.move == @move { it.stage } else { :picked } }
}
