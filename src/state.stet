// What the server saves, and the rules that it follows. Rows are held in memory, and each change is
// synced to a log on disk before the reply is sent.
import server/members
import server/private_rows { Private }
import server/saved_state
import server/store
import ../share/grid { Side }
import ../share/position
import ./game_changes { ends_fairly, is_move_between, keeps_record, keeps_time, moves_fairly }
import ./outbox
import ./saved_game { Game }
import ./roles { Role }

// A form shows the message that follows each `where`. A new name has to be an `account.UserName`,
// which is stricter than the ones that were saved before it.
pub type SavedName = Text
  where not it.is_blank() and it.char_count() <= 100, "Enter a name of up to 100 characters."

pub type NoteText = Text
  where not it.is_blank() and it.char_count() <= 300, "Write a note of up to 300 characters."

pub data Note { author: Side, text: NoteText, sent_at: Moment }

pub data GameIndexes {
  player: store.Index<Text>,
  moved_at: store.Index<Moment>,
  player_in_play: store.Index<Text>,
  pair_in_play: store.Index<(Text, Text)>,
  rematch_of: store.Index<Text>,
}

pub GameIndexes is store.Indexes<Text, Game> {
  fn add_keys(edit self, _id: Text, game: Game) {
    @player.add(game.west_id)
    @player.add(game.east_id)
    @moved_at.add(game.moved_at)
    if not game.is_over() {
      @player_in_play.add(game.west_id)
      @player_in_play.add(game.east_id)
    }

    // The store refuses a second row with either key. So two people have one game going at most,
    // and a game has one rematch.
    if not game.is_over() { @pair_in_play.add_unique(game.pair()) }
    if game.rematch_of is some(id) { @rematch_of.add_unique(id) }
  }
}

// This only tells how many notes each side of a game has sent.
pub data NoteIndexes { author: store.Index<(Text, Int)> }

pub NoteIndexes is store.Indexes<(Text, Int), Private<Note>> {
  fn add_keys(edit self, key: (Text, Int), note: Private<Note>) {
    side = note.read_for_index(@author).author
    @author.add((key.0, Int(side)))
  }
}

// When the next email about a game's turn falls due, or none once the last has.
pub data Reminder { due_at: Moment? }

pub data ReminderIndexes { due: store.Due }

pub ReminderIndexes is store.Indexes<Text, Reminder> {
  fn add_keys(edit self, _game_id: Text, reminder: Reminder) { @due.add(reminder.due_at) }
}

pub type State {
  // By user id. Show these to others, by `account.name_of`, and not email addresses.
  pub names: store.Table<Text, SavedName> = store.Table(),
  pub games: store.Table<Text, Game, store.InMemory, GameIndexes> = store.Table(),  // by id

  // When each person who is waiting for a game asked for it, by user id.
  pub requests: store.Table<Text, Moment> = store.Table(),

  // By game id, and then in order. A note's owner is its game.
  pub notes: store.Table<(Text, Int), Private<Note>, store.InMemory, NoteIndexes> = store.Table(),

  // By id, for each game that's going. They're kept apart so that mail never has to edit a game.
  pub reminders: store.Table<Text, Reminder, store.InMemory, ReminderIndexes> = store.Table(),

  // When each person who doesn't want emails about their games turned them off, by user id.
  pub emails_off: store.Table<Text, Moment> = store.Table(),

  // How many rematches a player has started since an opponent last moved against them, by the
  // player's id and then the opponent's.
  pub unanswered_rematches: store.Table<(Text, Text), Size> = store.Table(),
}

pub State is store.Tables

pub const database = saved_state.Database<State>.new()

// Users sign in with an email address that they've shown is theirs. Their session is in a cookie.
pub const store_options: saved_state.Options = saved_state.Options {
  members: members.Options {
    token_transport: :cookie,
    names: :confirmed_emails,
    // So that an admin who leaves can be removed by another.
    top_role: Role.admin.rank(),
  },
}

pub State is saved_state.Stored {
  keeps_members = true
  keeps_jobs = true
  staff_role = Role.host.rank()  // The lowest rank for an export that takes `Staff`.

  fn add_to_change(before: State, edit after: State, edit tx: saved_state.Tx) {
    outbox.follow_games(before, edit after, edit tx)
  }

  // This runs after every change, whichever mutation, job or sign-up made it. If a rule is broken,
  // nothing is saved. state.tests breaks each one on purpose.
  fn rules(before: State, after: State, edit tx: saved_state.Tx) {
    State { names, games, requests, notes, reminders: _, emails_off, unanswered_rematches } = after
    is_host = tx.role >= Role.host.rank()

    only_own_name = names.all_changes(before.names, (member_id, _, _) => member_id == tx.user_id)
    kept_names = tx.keeps_rule("only a host can set someone else's name", only_own_name or is_host)
    proved require kept_names

    hosts_pair = games.all_changes(before.games, (_, was, now) => {
      was is not none or is_host or before.is_rematch_by(now, tx.user_id)
    })

    kept_hosts_pair = tx.keeps_rule("only a host pairs people, but for a rematch", hosts_pair)
    proved require kept_hosts_pair

    rematches_count = games.all_changes(before.games, (_, was, now) => {
      (none, some(game)) = (was, now) else return true
      key = (copy tx.user_id, Text(game.opponent_of(tx.user_id)))
      started = unanswered_rematches.get(key) else 0
      game.rematch_of is none or (before.unanswered_rematches.get(key) else 0) < started <= 2
    })

    kept_rematches_count =
      tx.keeps_rule("each rematch counts toward a limit of two", rematches_count)
    proved require kept_rematches_count

    counts_stay = unanswered_rematches.all_changes(
      before.unanswered_rematches,
      ((player, opponent), was, now) => {
        (player == tx.user_id and (now else 0) >= (was else 0))
          or (opponent == tx.user_id
            and now is none
            and after.has_move_between(before, player, opponent))
      },
    )

    kept_counts_stay = tx.keeps_rule("only the opponent's move lifts that limit", counts_stay)
    proved require kept_counts_stay

    games_stay = games.all_changes(before.games, (_, was, now) => keeps_record(was, now))
    kept_games_stay = tx.keeps_rule("a game keeps its players, and its result", games_stay)
    proved require kept_games_stay

    fair_moves =
      games.all_changes(before.games, (_, was, now) => moves_fairly(was, now, tx.user_id))
    kept_fair_moves = tx.keeps_rule("each move is legal, and made in turn", fair_moves)
    proved require kept_fair_moves

    fair_times = games.all_changes(before.games, (_, was, now) => keeps_time(was, now, tx.now))
    kept_fair_times = tx.keeps_rule("the seven days are counted from the last move", fair_times)
    proved require kept_fair_times

    fair_ends = games.all_changes(
      before.games,
      (_, was, now) => ends_fairly(was, now, tx.user_id, is_host, tx.now),
    )
    kept_fair_ends = tx.keeps_rule("nobody escapes a game, or resigns for another", fair_ends)
    proved require kept_fair_ends

    // The index of pairs checks this on each save. The proof doesn't rely on its being right.
    if not tx.skips_proof {
      proved require if before.are_pairings_sound() { after.are_pairings_sound() }
    }

    own_requests = requests.all_changes(before.requests, (id, _, now) => {
      id == tx.user_id or (is_host and now is none)
    })

    kept_own_requests = tx.keeps_rule("people only ask for a game for themselves", own_requests)
    proved require kept_own_requests

    own_notes = notes.all_changes(before.notes, ((game_id, _), was, now) => {
      note = now?.read(private_rows.read_as(game_id)) else return false
      was is none and games.get(game_id)?.side_of(tx.user_id) == note.author
    })

    kept_own_notes = tx.keeps_rule(
      "only a game's players write notes, as themselves, and none is changed",
      own_notes,
    )
    proved require kept_own_notes

    own_switch = emails_off.all_changes(before.emails_off, (id, _, _) => id == tx.user_id)
    kept_own_switch = tx.keeps_rule("people only switch their own emails", own_switch)
    proved require kept_own_switch
  }

  // This also runs when a new release starts, so one whose rules would spoil old games can't.
  fn invariants(before: State, after: State, edit checks: saved_state.Checks) {
    are_legal = after.games.all_new_values(
      before.games,
      game => game.moves,
      moves => position.replay(moves) is not none,
    )
    kept_are_legal = checks.keeps_rule("every game can be replayed", are_legal)
    proved require kept_are_legal
  }
}

// Nobody plays against themselves, and two people have only one game going at a time.
spec fn State.are_pairings_sound(self) -> Bool {
  every id: Text {
    if @games.row(id) is some(game) and game.is_going() {
      game.west_id != game.east_id and every other_id: Text {
        if other_id != id and @games.row(other_id) is some(other) and other.is_going() {
          not (other.is_played_by(game.west_id) and other.is_played_by(game.east_id))
        }
      }
    }
  }
}

pub proof fn a_new_state_has_sound_pairings() { claim State {}.are_pairings_sound() }

// Whether this is `before` with that game saved, and no other change.
pub spec fn State.has_only_saved(self, before: State, id: Text, game: Game) -> Bool {
  @games.row(id) == some(game)
    and @games.differs_only_at(before.games, id)
    and identical(self, State { ..before, games: @games })
}

// Whether a new game has the players of one that this user has finished, on the other banks.
fn State.is_rematch_by(self, new_game: Game?, user_id: Str) -> Bool {
  game = new_game else return false
  last = @games.get(game.rematch_of else return false) else return false
  last.has_result()
    and (last.west_id == user_id or last.east_id == user_id)
    and game.west_id == last.east_id
    and game.east_id == last.west_id
}

// Whether a game between these two has gained a move since `before`.
fn State.has_move_between(self, before: State, one_id: Str, other_id: Str) -> Bool {
  not @games.all_changes(
    before.games,
    (_, was, now) => not is_move_between(was, now, one_id, other_id),
  )
}
