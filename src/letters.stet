// Puts an email about a game into words. It's given no notes and no addresses, so it can't tell any.
import ../share/grid { Side }
import ../share/position { Position }
import ../share/seats { Seats }
import ./emails { Email }
import ./saved_game { Game }

pub data Letter { subject: Text, text: Text }

pub fn write(email: Email, game: Game, seats: Seats, site_url: Href) -> Letter {
  news = match email.kind {
    :game_over => [ending(game, seats), coins(game.position(), seats)]
  }

  game_link: Href = "{site_url}/games/{email.game_id}"
  settings_link: Href = "{site_url}/account"
  Letter {
    subject: "{email.kind.title}: your game with {seats.who(email.reader.other())}",
    text: """
      {news.join("\n\n")}

      Open the game:
      {game_link}

      You can turn these emails off in Settings:
      {settings_link}

      """,
  }
}

fn ending(game: Game, seats: Seats) -> Text {
  (status, paid) = (game.status(), game.position().coins)
  match status {
    :won(side) => {
      score = "{paid.of(side).with_noun("coin", "coins")} to {paid.of(side.other())}"
      "All twelve rounds have been played. {seats.headline(status)}, with {score}."
    }
    :drawn => "All twelve rounds have been played. It's a draw, so nobody won."
    :resigned(side) | :timed_out(side) =>
      "{seats.headline(status)}. {seats.who(side.other())} won."
    :called_off => "The game was called off, and it counts for nobody."
    :to_move(_) => panic("Game over is only sent about a game that's over")
  }
}

fn coins(position: Position, seats: Seats) -> Text {
  lines = Side.all.map(side => {
    who = if seats.mine == side { "you" } else { seats.who(side) }
    country = if who == side.country { who } else { "{side.country} ({who})" }
    "{country} has {position.coins.of(side).with_noun("coin", "coins")}."
  })

  lines.join("\n")
}
