// The emails about a game, and when each is due.
import json { Json }
import ../share/grid { Side }
import ./saved_game { Game }

pub table EmailKind | title: Str {
  game_over         | "Game over"
}

pub EmailKind is Json

// An email that's waiting to be sent. It has no words or address, since those are looked up for
// each try. `turn` is how many moves had been made when it fell due.
pub data Email { game_id: Text, turn: Int, reader: Side, kind: EmailKind }
pub Email is Json { is_saved = true }
