# Reviews

## 2027-01-08, of cf2d4b8
There are two bugs. Neither loses data or changes a saved result.

Ann is Westmark and Bo is Eastmere. "B3" builds there, and "1<" shifts row 1 west. *Bo's win* is the game A1 D1 A2 D2 A3 D3 A4 D4 A5 D5 B1 C1 B2 C2 B3 C3 B5 5> C5 1< B4 2< 3< C4, which he wins on farms, 12 to 8.

### Bug 1. The loser can be told "You won", and names that look the same aren't told apart
**Input.** In Settings, Bo renames himself "You" followed by a zero-width space (U+200B), which is accepted. They play Bo's win.

**Right answer.** Ann reads "Eastmere won on farms", as she does if his name is a plain "You". NOTES.md says that if a game's players share a name, or one is called You, Westmark or Eastmere, its sentences call them by their countries. It also says that the page, the cards, the emails and the standings agree on who won.

**What it did.** Ann lost, but her game page, her card and her Game over email all read "You won on farms".

The game page does the same with these names, of which the first three could be typed by accident:

| Westmark | Eastmere | Westmark, who lost, reads |
|-|-|-|
| Ann Lee | Ann Lee, with two spaces between the words | Ann Lee won on farms |
| 李明 | 李明 and a full-width space (U+3000) | 李明 won on farms |
| Zoë, with U+00EB | Zoë, with e and U+0308 | Zoë won on farms |
| Ann | You and a no-break space (U+00A0) | You won on farms |
| Ann | Westmark and U+200B | Westmark won on farms |

### Bug 2. A player can add more than two games while their opponent is away
**Input.** A host pairs Ann and Bo three times, and they finish each game. Ann then does nothing. Bo opens each of the three in turn, presses Rematch, builds on A1, resigns, presses Rematch again, and declines.

**Right answer.** His third new game is refused. NOTES.md says that one player "can add two at most before their opponent has to move".

**What it did.** It started all six, two for each finished game. Ann went from 3 points to 9, with three wins in games that she never saw, and was sent six Game over emails.

### For the owner to decide
I saw each of these, and each may be deliberate.
- **A disabled player's seven days keep running.** A host who was behind disabled his opponent, Bo, and claimed the win a week later. Bo was sent no email.
- **So do everyone's while the server is down.** After 169 hours without it, Ann's claim was accepted as soon as it started. The only email that Bo ever got was Game over.
- **An admin can erase a game that they're losing,** by making a second account a host and calling the game off from there.
- **A name can put a link in the app's own mail.** Bo's name gave Ann the subject "Game over: your game with Sign in again at https://evil.example/ - Bo", and was in the text above the real link.
- **A release that changes what farms pay still changes finished games.** In a copy where a farm abroad pays its builder 2 and its new country 1, the server started on the same data, and Bo's win became Ann's. The build only asked about saved practice games.
- **Games with no moves can fill the first screen's six to watch.** Six new pairings pushed out the only game that anyone had moved in. NOTES.md calls them the games "that other people have moved in most recently".

### What the proofs let through
These aren't bugs. I made each slip in a copy, and `stet prove` still passed:
- Calling off a game quotes its notes in the refusal to an outsider, or a player's list of notes includes other people's games. The tests catch both.
- The standings give each result to the other player, or a game's page swaps the two names.
- Game over goes to the player who ended the game, or turning emails off keeps the unsent ones.
- An email isn't checked again at the end of a slow send. `stet test` passed with this one too. I didn't run it on the four slips just above.

### What else I tried, and found sound
- **Play, on the built server:** the ticket's cases 1 to 5, 7 and 8, and 200 random games against a model of my own, half of them with equal coins. Their results, emails and standings agreed with it, and 16,729 illegal moves were refused.
- **Callers:** a visitor, a spectator and an admin on other people's notes, resignation and rematch, 60 races of a last move against a resignation and of two rematches, and killing the server.
- **Text:** names and notes at and past their limits, markup, Hebrew, unusual addresses, and joining with one that has been invited.
- **Mail:** a relay that hangs on one address, or answers it with 450, 452 or 550, held up nobody else's. An email that got 450 went five minutes later.
- **Time, in scenes:** either side of 144 and 168 hours, and a late last move while Claim the win was being confirmed.
- **The page, in Chromium:** double presses, a game that ends under an open dialog, signing in again, an outage, damaged practice data, another time zone and a phone's width.
- **An upgrade from the last release:** an old draw stayed drawn, and a game with one move left was won on farms. An open game asked to be reloaded. A practice tab that was still running the old page said "A draw" of a game won on farms in a new tab, but didn't spoil the saved win.
