# Reviews
Bugs 1 to 4 have since been fixed, and so has the point about a removed admin's invitations. The owner has left the other points as they are.

## 2027-01-08, of cf2d4b8
There are two bugs. Neither loses data or changes a saved result.

Ann is Westmark and Bo is Eastmere. "B3" builds there, and "1<" shifts row 1 west. *Bo's win* is the game A1 D1 A2 D2 A3 D3 A4 D4 A5 D5 B1 C1 B2 C2 B3 C3 B5 5> C5 1< B4 2< 3< C4, which he wins on farms, 12 to 8.

### Bug 1. The loser can be told "You won", and names that look the same aren't told apart
**Input.** In Settings, Bo renames himself "You" followed by a zero-width space (U+200B), which is accepted. They play Bo's win.

**Right answer.** Ann reads "Eastmere won on farms", as she does if his name is a plain "You". NOTES.md says that if a game's players share a name, or one is called You, Westmark or Eastmere, its sentences call them by their countries. It also says that the page, the cards, the emails and the standings agree on who won.

**What it did.** Ann lost, but her game page, her card and her Game over email all read "You won on farms".

The game page does the same with these names, of which the first three could be typed by accident:

| Westmark | Eastmere | Westmark, who lost, reads |
|-|-|-|
| Ann Lee | Ann Lee, with two spaces between the words | Ann Lee won on farms |
| 李明 | 李明 and a full-width space (U+3000) | 李明 won on farms |
| Zoë, with U+00EB | Zoë, with e and U+0308 | Zoë won on farms |
| Ann | You and a no-break space (U+00A0) | You won on farms |
| Ann | Westmark and U+200B | Westmark won on farms |

### Bug 2. A player can add more than two games while their opponent is away
**Input.** A host pairs Ann and Bo three times, and they finish each game. Ann then does nothing. Bo opens each of the three in turn, presses Rematch, builds on A1, resigns, presses Rematch again, and declines.

**Right answer.** His third new game is refused. NOTES.md says that one player "can add two at most before their opponent has to move".

**What it did.** It started all six, two for each finished game. Ann went from 3 points to 9, with three wins in games that she never saw, and was sent six Game over emails.

### For the owner to decide
I saw each of these, and each may be deliberate.
- **A disabled player's seven days keep running.** A host who was behind disabled his opponent, Bo, and claimed the win a week later. Bo was sent no email.
- **So do everyone's while the server is down.** After 169 hours without it, Ann's claim was accepted as soon as it started. The only email that Bo ever got was Game over.
- **An admin can erase a game that they're losing,** by making a second account a host and calling the game off from there.
- **A name can put a link in the app's own mail.** Bo's name gave Ann the subject "Game over: your game with Sign in again at https://evil.example/ - Bo", and was in the text above the real link.
- **A release that changes what farms pay still changes finished games.** In a copy where a farm abroad pays its builder 2 and its new country 1, the server started on the same data, and Bo's win became Ann's. The build only asked about saved practice games.
- **Games with no moves can fill the first screen's six to watch.** Six new pairings pushed out the only game that anyone had moved in. NOTES.md calls them the games "that other people have moved in most recently".

### What the proofs let through
These aren't bugs. I made each slip in a copy, and `stet prove` still passed:
- Calling off a game quotes its notes in the refusal to an outsider, or a player's list of notes includes other people's games. The tests catch both.
- The standings give each result to the other player, or a game's page swaps the two names.
- Game over goes to the player who ended the game, or turning emails off keeps the unsent ones.
- An email isn't checked again at the end of a slow send. `stet test` passed with this one too. I didn't run it on the four slips just above.

### What else I tried, and found sound
- **Play, on the built server:** the ticket's cases 1 to 5, 7 and 8, and 200 random games against a model of my own, half of them with equal coins. Their results, emails and standings agreed with it, and 16,729 illegal moves were refused.
- **Callers:** a visitor, a spectator and an admin on other people's notes, resignation and rematch, 60 races of a last move against a resignation and of two rematches, and killing the server.
- **Text:** names and notes at and past their limits, markup, Hebrew, unusual addresses, and joining with one that has been invited.
- **Mail:** a relay that hangs on one address, or answers it with 450, 452 or 550, held up nobody else's. An email that got 450 went five minutes later.
- **Time, in scenes:** either side of 144 and 168 hours, and a late last move while Claim the win was being confirmed.
- **The page, in Chromium:** double presses, a game that ends under an open dialog, signing in again, an outage, damaged practice data, another time zone and a phone's width.
- **An upgrade from the last release:** an old draw stayed drawn, and a game with one move left was won on farms. An open game asked to be reloaded. A practice tab that was still running the old page said "A draw" of a game won on farms in a new tab, but didn't spoil the saved win.

## 2027-01-08, a second review, of cc46a55
I looked where the review above didn't, and found two more bugs. The code hasn't changed, so its two are still open. Bug 3 changes how a game goes, and bug 4 only spoils a screen. I saw both on the built server, in Chromium.

### Bug 3. "Choose again" seems to withdraw a move that's still being sent, and that move is then played
**Input.** After A1 D1, Ann picks B3. Her connection drops, and she presses Make this move. A second later she presses Choose again, picks A5, and presses Make this move. Her connection comes back.

**Right answer.** Either A5 is played, or the page doesn't let her choose again once B3 is on its way. A move is never taken back, so the page mustn't show that one has been withdrawn and then make it.

**What it did.** Choose again took B3 off the map, and she read "Your move" and "Pick a square to build on". But the page went on sending B3, which was played. A5 was refused with "The game has moved on since you chose that".

- The same happens if the server is restarting, or if each request takes five seconds.
- B3 is also played if she picks nothing else. It was after 15 seconds offline, though not after 60.
- "Waiting for the server" appears four seconds after the first press, but doesn't say that B3 still stands.

### Bug 4. A long name with no spaces breaks the opponent's screen when they pick a move
**Input.** Bo renames himself to 100 W's, which is accepted. After A1 D1, Ann picks A2 on a phone that's 390 pixels wide.

**Right answer.** The name wraps or is cut short, as it is elsewhere on that screen.

**What it did.** The line about Bo's harvest ran out of its card, the page became 1,364 pixels wide, and the navigation bar went out of view. She could still move. An ordinary name of 37 characters fitted, as did an address of 40.

### For the owner to decide
I saw each of these, and each may be deliberate.
- **A removed admin's invitations still work.** Eve, an admin, invited a second address as an admin, and was then demoted and disabled. She used that link, signed in, and disabled the admin who had removed her. People lists an invitation, but not who sent it.
- **A clock that's briefly far ahead uses up a turn's emails.** In a scene, it was eight days fast for three minutes, and Bo was sent Time is up. Once it was right he got no Your move, Last day or Time is up, even after a restart, and a week later Ann was offered the win.
- **Decline is refused once if the opponent moved while the page was open.** That move had been on the screen for a minute, and the answer was "That wasn't saved, because this has changed since you opened it". A second try worked.
- **Disabling and then enabling someone who's invited ends their link.** People still calls them invited, and asking for a new link mails nothing.

### What else I tried, and found sound
- **Accounts:** invitations that were repeated, withdrawn or promoted, a link that was used twice or after a change of password, two codes to join, two admins removing each other at once, and restarting with ADMIN_EMAIL set to a disabled admin or to a player.
- **One browser:** Back after signing out, another person signing in beside an open game, Back to another game under the Resign dialog or with a note half typed, typing while a note is being sent, the email switch on a slow line, eight windows at once, and odd addresses.
- **Practice:** a whole game played from two tabs in turn, a reload before the computer's reply, a new game while looking back, and full storage.
- **Size:** 70 players and 2,415 games, 24 at a time. Points and places matched my own count, and there were 2,415 Game overs. The standings took 22 ms, and were the same after the server was killed. Their pages and sorting worked, as did Show older games.
- **Mail:** ten ways for the relay to fail, from its greeting to the end of the text, and each time the email went within five minutes of its recovery. Also names that look like mail encodings, and a SITE_URL with a port or a last slash.
- **Storage and hosting:** a move that couldn't be written was refused and not kept. The server wouldn't start on a journal that was cut short, had one bit changed or was in use, or with DATA_THERE on one that was missing. With a proxy's settings, it refused a foreign origin and a foreign host.

I didn't try `stet deploy` or out/backup. README.md points to `stet doc BACKUPS`, which this copy of Stet leaves out.
