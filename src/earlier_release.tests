// Stands in for an earlier release, so that a scene can start on rows that this one wouldn't save.
import server/members
import server/private_rows { Private }
import server/rules
import server/saved_state
import server/scenarios { main_host }
import server/store
import ../share/position { moves_of }
import ./account { address_of }
import ./saved_game { Game }
import ./state { Note }

// State's tables, with no rules.
pub data EarlierState {
  names: store.Table<Text, Text> = store.Table(),
  games: store.Table<Text, Game> = store.Table(),
  requests: store.Table<Text, Moment> = store.Table(),
  notes: store.Table<(Text, Int), Private<Note>> = store.Table(),
}

pub EarlierState is store.Tables

pub EarlierState is saved_state.Stored {
  keeps_members = true

  fn rules(_before: EarlierState, _after: EarlierState, edit _tx: saved_state.Tx) {}
}

const earlier_database = saved_state.Database<EarlierState>.new()

// Saves accounts for Ann and Bo, and their game with these moves, whose id is "1". `make_edit` is
// given that game, and can change anything. Call this in `play_unstarted`, and then `start`.
pub fn save_as_earlier_release(script: Str, make_edit: pure fn(edit EarlierState, Game)) {
  main_host().run_function(() => {
    with saved_state.Store = earlier_database.open_in("data", state.store_options) {
      password = members.hash_password("a-password", earlier_database)
      earlier_database.change(rules.no_caller(), (edit saved, edit tx) => {
        var ids = List<Text>()
        for name in ["Ann", "Bo"] {
          id = members.add_account(edit tx, address_of(name), password, earlier_database).id
          saved.names.put(id, name)
          ids.push(id)
        }

        game = Game { west_id: ids[0], east_id: ids[1], moves: moves_of(script), moved_at: tx.now }
        saved.games.put("1", game)
        make_edit(edit saved, game)
      })

      earlier_database.close()
    }
  })
}
