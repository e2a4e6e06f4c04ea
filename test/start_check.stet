// Starts the built server on a game that an earlier release saved. It has to refuse one whose move
// isn't legal. A scene can't show that, since a start may skip the check in a test.
import exec
import settings
import system
import server/rules
import server/saved_state
import server/store
import ../share/grid { Square }
import ../src/saved_game { Game }

// An earlier release, which had no rules.
type EarlierState { games: store.Table<Text, Game> = store.Table() }

EarlierState is store.Tables

EarlierState is saved_state.Stored {
  fn rules(_before: EarlierState, _after: EarlierState, edit _tx: saved_state.Tx) {}
}

const database = saved_state.Database<EarlierState>.new()

type Listening {}

// Returns what the server logged if it refused to start, on a game where Westmark has built there.
fn refusal_to_start(folder: Setting, square: Square) -> Text? {
  game = Game { west_id: "ann", east_id: "bo", moves: [:build(square)], moved_at: Clock.now() }
  with saved_state.Store = database.open_in("{folder}") {
    database.change(rules.no_caller(), (edit saved, edit _) => saved.games.put("1", game))
    database.close()
  }

  program = settings.path("PROGRAM") else panic("stet test --scripts sets PROGRAM")
  options = exec.Start { settings: [exec.EnvVar { name: "DATA", value: folder }] }
  run = exec.run_streaming("{program}", options: options, timeout: 1m, output => {
    if output.contains("ready") { fail Listening {} }
  }) catch Listening(_) {
    return none
  }

  run.error.utf8_lossy()
}

fn main() {
  refusal = refusal_to_start("d1", Square { row: 0, column: 3 }) else panic("it started on D1")
  if not refusal.contains("every game can be replayed") {
    panic("it gave another reason: {refusal}")
  }

  if refusal_to_start("a1", Square { row: 0, column: 0 }) is some(log) {
    panic("it refused A1: {log}")
  }
}
