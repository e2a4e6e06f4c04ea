// What the server saves, and the rules that it follows. Rows are held in memory, and each change is
// synced to a log on disk before the reply is sent.
import server/members
import server/private_rows { Private }
import server/saved_state
import server/store
import ../share/grid { Side }
import ../share/position
import ./game_changes {
  counts_each_rematch, ends_fairly, keeps_record, keeps_rematch_counts, keeps_time, moves_fairly,
  starts_fairly,
}
import ./outbox
import ./saved_game { Game }
import ./roles { Role }

// A form shows the message that follows each `where`. A new name has to be an `account.UserName`,
// which is stricter than the ones that were saved before it.
pub type SavedName = Text
  where not it.is_blank() and it.char_count() <= 100, "Enter a name of up to 100 characters."

pub type NoteText = Text
  where not it.is_blank() and it.char_count() <= 300, "Write a note of up to 300 characters."

pub data Note { author: Side, text: NoteText, sent_at: Moment }

pub data GameIndexes {
  player: store.Index<Text>,
  moved_at: store.Index<Moment>,
  player_in_play: store.Index<Text>,
  pair_in_play: store.Index<(Text, Text)>,
  rematch_of: store.Index<Text>,
}

pub GameIndexes is store.Indexes<Text, Game> {
  fn add_keys(edit self, _id: Text, game: Game) {
    @player.add(game.west_id)
    @player.add(game.east_id)
    @moved_at.add(game.moved_at)
    if not game.is_over() {
      @player_in_play.add(game.west_id)
      @player_in_play.add(game.east_id)
    }

    // The store refuses a second row with either key. So two people have one game going at most,
    // and a game has one rematch.
    if not game.is_over() { @pair_in_play.add_unique(game.pair()) }
    if game.rematch_of is some(id) { @rematch_of.add_unique(id) }
  }
}

// This only tells how many notes each side of a game has sent.
pub data NoteIndexes { author: store.Index<(Text, Int)> }

pub NoteIndexes is store.Indexes<(Text, Int), Private<Note>> {
  fn add_keys(edit self, key: (Text, Int), note: Private<Note>) {
    side = note.read_for_index(@author).author
    @author.add((key.0, Int(side)))
  }
}

// When the next email about a game's turn falls due, or none once the last has.
pub data Reminder { due_at: Moment? }

pub data ReminderIndexes { due: store.Due }

pub ReminderIndexes is store.Indexes<Text, Reminder> {
  fn add_keys(edit self, _game_id: Text, reminder: Reminder) { @due.add(reminder.due_at) }
}

pub type State {
  // By user id. Show these to others, by `account.name_of`, and not email addresses.
  pub names: store.Table<Text, SavedName> = store.Table(),
  pub games: store.Table<Text, Game, store.InMemory, GameIndexes> = store.Table(),  // by id

  // When each person who is waiting for a game asked for it, by user id.
  pub requests: store.Table<Text, Moment> = store.Table(),

  // By game id, and then in order. A note's owner is its game.
  pub notes: store.Table<(Text, Int), Private<Note>, store.InMemory, NoteIndexes> = store.Table(),

  // By id, for each game that's going. They're kept apart so that mail never has to edit a game.
  pub reminders: store.Table<Text, Reminder, store.InMemory, ReminderIndexes> = store.Table(),

  // When each person who doesn't want emails about their games turned them off, by user id.
  pub emails_off: store.Table<Text, Moment> = store.Table(),

  // How many rematches a player has started since an opponent last moved against them, by the
  // starter's id and then the opponent's. rematch_limit.stet keeps it.
  pub unanswered_rematches: store.Table<(Text, Text), Size> = store.Table(),
}

pub State is store.Tables

pub const database = saved_state.Database<State>.new()

// Users sign in with an email address that they've shown is theirs. Their session is in a cookie.
pub const store_options: saved_state.Options = saved_state.Options {
  members: members.Options {
    token_transport: :cookie,
    names: :confirmed_emails,
    // So that an admin who leaves can be removed by another.
    top_role: Role.admin.rank(),
  },
}

pub State is saved_state.Stored {
  keeps_members = true
  keeps_jobs = true
  staff_role = Role.host.rank()  // The lowest rank for an export that takes `Staff`.

  fn add_to_change(before: State, edit after: State, edit tx: saved_state.Tx) {
    outbox.follow_games(before, edit after, edit tx)
  }

  // This runs after every change, whichever mutation, job or sign-up made it. If a rule is broken,
  // nothing is saved. state.tests breaks each one on purpose.
  fn rules(before: State, after: State, edit tx: saved_state.Tx) {
    // A new table won't compile until it's listed here, so that its rules aren't forgotten.
    State {
      names: _,
      games: _,
      requests: _,
      notes: _,
      reminders: _,
      emails_off: _,
      unanswered_rematches: _,
    } = after

    keep_rules_on_people(before, after, edit tx)
    keep_rules_on_games(before, after, edit tx)
    keep_limit_on_rematches(before, after, edit tx)
    keep_rule_on_notes(before, after, edit tx)

    // The index of pairs checks this on each save. The proof doesn't rely on its being right. It
    // stays in this function, which needs a `proved require` of its own to pass on those above.
    if not tx.skips_proof {
      proved require if before.are_pairings_sound() { after.are_pairings_sound() }
    }
  }

  // This also runs when a new release starts, so one whose rules would spoil old games can't.
  fn invariants(before: State, after: State, edit checks: saved_state.Checks) {
    are_legal = after.games.all_new_values(
      before.games,
      game => game.moves,
      moves => position.replay(moves) is not none,
    )
    kept_are_legal = checks.keeps_rule("every game can be replayed", are_legal)
    proved require kept_are_legal
  }
}

fn keep_rules_on_people(before: State, after: State, edit tx: saved_state.Tx) {
  is_host = tx.role >= Role.host.rank()

  only_own_name = after.names.all_changes(before.names, (id, _, _) => id == tx.user_id)
  kept_names = tx.keeps_rule("only a host can set someone else's name", only_own_name or is_host)
  proved require kept_names

  own_requests = after.requests.all_changes(before.requests, (id, _, request) => {
    id == tx.user_id or (is_host and request is none)
  })

  kept_own_requests = tx.keeps_rule("people only ask for a game for themselves", own_requests)
  proved require kept_own_requests

  own_switch = after.emails_off.all_changes(before.emails_off, (id, _, _) => id == tx.user_id)
  kept_own_switch = tx.keeps_rule("people only switch their own emails", own_switch)
  proved require kept_own_switch
}

fn keep_rules_on_games(before: State, after: State, edit tx: saved_state.Tx) {
  is_host = tx.role >= Role.host.rank()

  fair_starts = after.games.all_changes(
    before.games,
    (_, old_game, new_game) => starts_fairly(old_game, new_game, tx.user_id, is_host, before),
  )
  kept_fair_starts = tx.keeps_rule("only a host pairs people, but for a rematch", fair_starts)
  proved require kept_fair_starts

  games_stay = after.games.all_changes(
    before.games,
    (_, old_game, new_game) => keeps_record(old_game, new_game),
  )
  kept_games_stay = tx.keeps_rule("a game keeps its players, and its result", games_stay)
  proved require kept_games_stay

  fair_moves = after.games.all_changes(
    before.games,
    (_, old_game, new_game) => moves_fairly(old_game, new_game, tx.user_id),
  )
  kept_fair_moves = tx.keeps_rule("each move is legal, and made in turn", fair_moves)
  proved require kept_fair_moves

  fair_times = after.games.all_changes(
    before.games,
    (_, old_game, new_game) => keeps_time(old_game, new_game, tx.now),
  )
  kept_fair_times = tx.keeps_rule("the seven days are counted from the last move", fair_times)
  proved require kept_fair_times

  fair_ends = after.games.all_changes(
    before.games,
    (_, old_game, new_game) => ends_fairly(old_game, new_game, tx.user_id, is_host, tx.now),
  )
  kept_fair_ends = tx.keeps_rule("nobody escapes a game, or resigns for another", fair_ends)
  proved require kept_fair_ends
}

fn keep_limit_on_rematches(before: State, after: State, edit tx: saved_state.Tx) {
  are_counted = counts_each_rematch(before, after, tx.user_id)
  kept_are_counted = tx.keeps_rule("each rematch counts toward a limit of two", are_counted)
  proved require kept_are_counted

  counts_stay = keeps_rematch_counts(before, after, tx.user_id)
  kept_counts_stay = tx.keeps_rule("only the opponent's move lifts that limit", counts_stay)
  proved require kept_counts_stay
}

fn keep_rule_on_notes(before: State, after: State, edit tx: saved_state.Tx) {
  own_notes = after.notes.all_changes(before.notes, ((game_id, _), old_note, new_note) => {
    note = new_note?.read(private_rows.read_as(game_id)) else return false
    old_note is none and after.games.get(game_id)?.side_of(tx.user_id) == note.author
  })

  kept_own_notes = tx.keeps_rule(
    "only a game's players write notes, as themselves, and none is changed",
    own_notes,
  )
  proved require kept_own_notes
}

// Nobody plays against themselves, and two people have only one game going at a time.
spec fn State.are_pairings_sound(self) -> Bool {
  every id: Text {
    if @games.row(id) is some(game) and game.is_going() {
      game.west_id != game.east_id and every other_id: Text {
        if other_id != id and @games.row(other_id) is some(other) and other.is_going() {
          not (other.is_played_by(game.west_id) and other.is_played_by(game.east_id))
        }
      }
    }
  }
}

pub proof fn a_new_state_has_sound_pairings() { claim State {}.are_pairings_sound() }

// Whether this is `before` with that game saved, and no other change.
pub spec fn State.has_only_saved(self, before: State, id: Text, game: Game) -> Bool {
  @games.row(id) == some(game)
    and @games.differs_only_at(before.games, id)
    and identical(self, State { ..before, games: @games })
}

// The same for a move or a rematch, which also sets or removes one count of rematches.
pub spec fn State.has_only_saved_with_count(
  self,
  before: State,
  id: Text,
  game: Game,
  starter_id: Text,
  opponent_id: Text,
  count: Int?,
) -> Bool {
  spec key = (starter_id, opponent_id)
  @games.row(id) == some(game)
    and @games.differs_only_at(before.games, id)
    and @unanswered_rematches.row(key) == count
    and @unanswered_rematches.differs_only_at(before.unanswered_rematches, key)
    and identical(self, State {
      ..before,
      games: @games,
      unanswered_rematches: @unanswered_rematches,
    })
}
