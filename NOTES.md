# Notes

## Rules that must always hold

### Who may see and do what
- A **visitor** can read how to play and practice against the computer. They see no game and no name.
- A **player** is anyone who has signed in. They can watch every game, see the standings, and ask for a game.
- A **host** is a player who can also pair people, including themselves, see email addresses, and invite or disable players. An **admin** is a host who also gives out roles, including a host's.
- Nobody becomes a host or an admin by an invitation that was waiting when an admin was removed. Demoting an admin who has joined, even a disabled one, or disabling one who wasn't disabled, withdraws every such invitation, whoever sent it or gave it that role. People lists them for whoever did it, in a notice that stays until it's dismissed.
- Only a host pairs two people, though either of the two can start a rematch of a game that they've finished.
- A player starts two rematches at most against someone until that person moves in a game between them, and nothing else lifts that limit. A third is refused, with a sentence that says why. A declined rematch counts, and one from before the limit doesn't.
- Nobody plays against themselves, and two people have only one game going at a time.
- Only a game's two players move in it, each on their own turn. Only a player can resign for themselves.
- Only a game's two players can read or write its notes. Not even an admin can.
- Nothing that one player sends takes away the other's room for notes.
- Only its owner can see or change an account's switch, **Email me about my games**.

### The game
- The map has five rows of four squares. The river runs *between* squares, so a shift hands one square to the other country, along with any farm on it.
- A square with the river on three sides is *marsh*, and a farm there is washed away.
- A turn is one move: build a farm on an empty, dry square of your own side, or shift one row of the river by one square.
- Nobody may reverse the shift that their opponent just made, and neighboring rows of the river stay within one column of each other.
- A farm never moves or changes its builder, and is only lost by being washed away.
- After each round, and at no other time, every farm pays under the border as it is then. A farm at home pays its builder 3. A farm abroad pays its builder 1 and its new country 2.
- Nobody loses coins that they've been paid, and nobody is ever left without a move.
- The game ends after twelve rounds, and the richer country wins. Farms only decide between equal coins.
- A game's page, its cards, its emails and the standings all agree on who won.
- A move is never taken back or made twice.
- The page never shows a move as withdrawn while it's still sending it. From Make this move it says that the move is being sent, and the map and the list of moves can't be pressed, until the server answers or 30 seconds pass. It then stops sending, says that the move may not have arrived, even on another screen, and offers Try again and Choose again. If the move had arrived, it stands.
- A game that's over never changes, and keeps its coins and its winner in every later release. So a game that was drawn before farms broke ties stays drawn, while one that was still going then is decided by them. Both go for practice too.

### Time to move
- A player is *late* once it has been their turn for seven days (168 hours) or more, counted from the last move by the server's clock. Nothing but a move restarts that count, and it keeps running while a player is disabled or the server is down. Practice has no time limit.
- Nobody loses on time unless they had moved in that game, they're late, and their opponent claims the win. The opponent then wins whoever is richer, and the coins stay as they were. The standings, rematches and notes treat it as a resignation.
- If Eastmere is late with their first move, they never took up the game. Westmark can call it off, and it counts for nobody.
- Nothing ends by itself. A late player can still move or resign, and a claim that arrives after that is refused.
- Nobody can keep an opponent waiting for more than seven days with no way out but to resign. If Westmark never opens, Eastmere can decline.
- Nobody gets out of a game that they've moved in except by finishing it, by resigning, or because their opponent is late, unless a host who isn't playing calls it off.

### Emails about games
- An email about a game goes only to one of its two players, whose emails are on, and what it says was true when sending began.
- No email holds a note, shows that one was sent, or gives anyone else's address. A link in one signs nobody in.
- Whatever happens to the mail, every game's moves, deadline and result are the same.
- An email is sent once, across restarts too. Only a crash or a lost connection in the middle of sending may repeat it.

## Other rules that a user would notice

### Playing
- Westmark moves first in every round, and nobody can pass. Farms cost nothing, and both countries start with no coins.
- The river starts straight down the middle. It can go as far as the edge of the map.
- The top and bottom rows are never marsh. Marsh dries out when its bend opens, but a farm that was washed away doesn't come back.
- A shift can be reversed on any turn but the very next. A farm that's brought home pays 3 again.
- If the coins are equal after twelve rounds, the country with more farms on its side of the river *wins on farms*. They're counted on the map after the last move, whoever built them, and equal farms are a draw.
- The game, its cards and Game over then say "won on farms". The game and the email also give the coins and both counts of farms, the winner's first.
- A move that's sent from a screen that is out of date is refused.
- A practice game doesn't count. It's kept in the browser, whoever signs in or out there, and the player changes banks with each new one. It calls a signed-in player by their name, and a visitor "Challenger".

### Starting and ending a game
- Only people who have accepted their invitation and aren't disabled can start a game.
- A request for a game lasts until a host pairs that person, or they take it back. A host can also pair people who haven't asked.
- A player can decline a game until they've made their first move in it. That calls it off, and it counts for nobody.
- After their first move, a player can resign on either turn. Their opponent then wins, whatever the coins and the farms.
- A rematch swaps the banks. Each game can have one, and asking again leads to that one. A game that was called off has none.
- In the standings a win of any kind is worth two points and a draw one. Equal points share a place, and whoever has ended a game with more coins is listed first. A resignation is a loss, and a game counts however short it was.

### What the page shows
- From the first move, a game's players see when the seven days run out, in their own time zone. Spectators don't.
- From 144 hours into a turn that has a deadline, both players' cards on the first screen say "Last day". From 168, the late player's says "Time is up", and the other's "You can claim the win" or "You can call it off". An open page shows that within a minute. Spectators see none of it, and nor does the Pair screen.
- The title of a game, or of the first screen, says when it's your move. In a hidden tab that can take a minute, and a phone may stop it.
- The first screen offers six of other people's games to watch, leaving out those that were called off. They're the latest to have started, had a move or ended.

### Names and notes
- A name can be in any script. It's refused if it holds a control character, a line break (including U+2028 and U+2029) or a direction mark: U+061C, U+200E, U+200F, U+202A to U+202E, or U+2066 to U+2069. One that was saved with such characters is shown without them, or as "Unnamed" if that leaves it blank.
- If a game's players share a name, or one is called You, Westmark or Eastmere, its sentences call them by their countries. That ignores capitals in any script, spaces of every kind and wherever they are, invisible characters, and whether an accent was typed as one character or two. Accents themselves count.
- Any name wraps or is cut short, on every screen from 320 pixels wide up.
- A note has up to 300 characters and can't be edited or removed. Notes can still be sent once the game is over.
- Each player has room for 250 notes in a game, and once those are used up, a line that says so takes the form's place. Notes from before that limit all stay, and count toward their author's 250.

### Emails
- A turn's time counts from the last move, or else from the game's start. The player to move is sent **Your move** after 15 minutes, with the round, the last move and the coins, and **Last day** after 144 hours. After 168 both are sent **Time is up**, which says what each can do. Before the first move, only Your move is sent.
- Those three give the deadline, if there is one, in UTC and without its seconds.
- **Game over** goes at once to each player who didn't end the game, with how it ended, who won, and the coins. Making the last move ends it, and a game that's declined is said to be called off.
- A subject begins with the email's name, and names the opponent as the game's sentences do. Every email is plain text, and links to the game and to Settings.
- An email leaves within two minutes of falling due. While the relay is down it's tried for four days, up to ten minutes apart. One whose address or text the relay refuses for good isn't tried again.
- An email about a turn is dropped once that turn or the game is over, or a later one about that turn is due to the same person.
- Games that were going when emails were added get them, and those that had ended get none.
- The switch starts on, and only covers emails about games. Turning it off drops that person's unsent emails, and any that fall due while it's off are never sent. A disabled account is treated as off, and keeps its switch as it was.
