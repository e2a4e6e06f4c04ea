// Puts an email about a game into words. It's given no notes and no addresses, so it can't tell
// any.
import time
import ../share/grid { Side }
import ../share/narration
import ../share/position { Position, mover, position_after, round_count }
import ../share/seats { Seats }
import ./emails { Email }
import ./saved_game { Game }

pub data Letter { subject: Text, text: Text }

pub fn write(email: Email, game: Game, seats: Seats, now: Moment, site_url: Href) -> Letter {
  news = match email.kind {
    :your_move => your_move(game, seats)
    :last_day => [advice(game, seats, email.reader, now), deadline(game, seats, "run out")]
    :time_is_up => [deadline(game, seats, "ran out"), advice(game, seats, email.reader, now)]
    :game_over => [ending(game, seats), coins(game.position(), seats)]
  }

  game_link: Href = "{site_url}/games/{email.game_id}"
  settings_link: Href = "{site_url}/account"
  Letter {
    subject: "{email.kind.title}: your game with {seats.who(email.reader.other())}",
    text: """
      {news.join("\n\n")}

      Open the game:
      {game_link}

      You can turn these emails off in Settings:
      {settings_link}

      """,
  }
}

fn your_move(game: Game, seats: Seats) -> List<Text> {
  current = game.position()
  turn = "It's your move, in round {current.round()} of {round_count}."
  if game.moves.is_empty() { return [turn, coins(current, seats)] }

  last_move = narration.news(seats, position_after(game.moves[..game.moves.size - 1]), current)
  [turn, last_move, coins(current, seats), deadline(game, seats, "run out")]
}

fn deadline(game: Game, seats: Seats, verb: Str) -> Text {
  runs_out_at = game.deadline() else panic("this is only said of a turn that has a deadline")
  "{seats.whose(mover(game.moves.size))} seven days to move {verb} at {in_utc(runs_out_at)}."
}

fn in_utc(moment: Moment) -> Text {
  (date, clock) = (time.date(moment), time.time_of_day(moment))
  day = "{time.month_names[date.month - 1]} {date.day}, {date.year}"
  "{clock.hour.zero_pad(2)}:{clock.minute.zero_pad(2)} UTC on {day}"
}

fn advice(game: Game, seats: Seats, reader: Side, now: Moment) -> Text {
  warning = game.warning(reader, now) else panic("this is only said once time is running out")
  match warning {
    :last_day => "It's still your move, and this is your last day."
    :time_is_up => "You can still move, until {seats.who(reader.other())} ends the game."
    :may_claim_win => "You can claim the win, or keep waiting."
    :may_call_off => "You can call the game off, or keep waiting."
  }
}

fn ending(game: Game, seats: Seats) -> Text {
  (status, paid) = (game.status(), game.position().coins)
  match status {
    :won(side) => {
      score = "{paid.of(side).with_noun("coin", "coins")} to {paid.of(side.other())}"
      "All twelve rounds have been played. {seats.headline(status)}, with {score}."
    }
    :won_on_farms(side) => {
      score = narration.tiebreak(game.position(), side)
      "All twelve rounds have been played. {seats.headline(status)}. {score}"
    }
    :drawn => "All twelve rounds have been played. It's a draw, so nobody won."
    :resigned(side) | :timed_out(side) => "{seats.headline(status)}. {seats.who(side.other())} won."
    :called_off => "The game was called off, and it counts for nobody."
    :to_move(_) => panic("Game over is only sent about a game that's over")
  }
}

fn coins(position: Position, seats: Seats) -> Text {
  lines = Side.all.map(side => {
    who = if seats.mine == side { "you" } else { seats.who(side) }
    country = if who == side.country { who } else { "{side.country} ({who})" }
    "{country} has {position.coins.of(side).with_noun("coin", "coins")}."
  })

  lines.join("\n")
}
