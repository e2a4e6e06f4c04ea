// How to play, with a picture for each kind of move.
import ./examples { Example }
import ./layout { Shell }

view RulesScreen() at "/rules" in Shell {
  <title>"How to play"</title>
  <header>
    <hgroup>
      <h1>"How to play"</h1>
      <p>
        "Two countries, one river, twelve rounds. On your turn, build a farm or bend the border."
      </p>
    </hgroup>
    <a class="button primary" href="/practice">"Try it against the computer"</a>
  </header>
  <div class="lessons">
    <figure>
      <Example moves={examples.building}/>
      <figcaption>
        <h2>"Build a farm"</h2>
        <p>
          "Pick an empty square on your own side. Westmark builds barns, and Eastmere windmills. A farm at home pays its builder "
          <b>"3 coins"</b>
          " a round."
        </p>
      </figcaption>
    </figure>
    <figure>
      <Example moves={examples.stranding}/>
      <figcaption>
        <h2>"Or shift the river"</h2>
        <p>
          "Move one row sideways, and a square changes countries. A farm that's stranded abroad pays its builder "
          <b>"1"</b>
          " and its new country "
          <b>"2"</b> "."
        </p>
      </figcaption>
    </figure>
    <figure>
      <Example moves={examples.flooding}/>
      <figcaption>
        <h2>"Beware of tight bends"</h2>
        <p>
          "A square with the river on three sides turns to marsh. Any farm there is "
          <b>"washed away"</b>
          ", and nobody can build until the bend opens."
        </p>
      </figcaption>
    </figure>
  </div>
  <div class="columns">
    <section>
      <h2>"What the river won't do"</h2>
      <ul>
        <li>"You can't reverse the shift that your opponent just made. A turn later, you can."</li>
        <li>"Neighboring rows stay within one column of each other."</li>
        <li>"The river can reach the edge of the map, but can't leave it."</li>
      </ul>
    </section>
    <section id="winning">
      <h2>"Harvests, and winning"</h2>
      <ul>
        <li>"In each round Westmark moves, and then Eastmere. Nobody can pass."</li>
        <li>
          "Then every farm pays, under the border as it is. Its three dots show who gets the coins."
        </li>
        <li>"After twelve rounds, the richer country wins."</li>
        <li>
          "If the coins are equal, the country with more farms on its side of the river wins. Count them after the last move, whoever built them: a stranded farm counts for the country that it's in, and one that was washed away for nobody."
        </li>
        <li>"If the farms are equal too, it's a draw."</li>
      </ul>
    </section>
    <section id="time">
      <h2>"Seven days to move"</h2>
      <ul>
        <li>
          "You're late once it has been your turn for seven days (168 hours), counted from the last move. Only a move restarts the count, and from the first move the game shows when it runs out."
        </li>
        <li>
          "If you've both moved and your opponent is late, you can claim the win, whoever is richer. The coins stay as they are, and it counts as if they had resigned."
        </li>
        <li>
          "If Eastmere is late with their first move, Westmark can call the game off instead, and it counts for nobody."
        </li>
        <li>
          "Nothing ends by itself. A late player can still move or resign, and a claim that comes after that is refused."
        </li>
        <li>"Practice has no time limit."</li>
      </ul>
    </section>
    <section id="emails">
      <h2>"Emails"</h2>
      <ul>
        <li><b>"Your move"</b> " comes once it has been your turn for 15 minutes."</li>
        <li><b>"Last day"</b> " comes after six days (144 hours), if you still haven't moved."</li>
        <li>
          <b>"Time is up"</b>
          " goes to both of you after seven, and says what each can do. Before the first move there's no deadline, so only Your move is sent."
        </li>
        <li><b>"Game over"</b> " goes to each player who didn't end the game."</li>
        <li>
          "Notes and practice send nothing. To stop the emails, turn off “Email me about my games” in Settings. The seven days run whether or not an email arrives."
        </li>
      </ul>
    </section>
  </div>
}
