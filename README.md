# The River Is the Border

A land game for two friends. On your turn you build a farm, or bend the river that divides your countries. After twelve harvests, the richer country wins, or with equal coins the one that has more farms. A host pairs the players, who have seven days for each move, see each other's moves as they're made, can pass private notes, and can replay the game or start a rematch. They're emailed when a game needs them, unless they turn that off. There are standings, and a computer to practice against.

    ADMIN_EMAIL=you@example.com ADMIN_PASSWORD=a-long-password stet run --watch

Open http://127.0.0.1:8081, and sign in with those. An admin is also a host. Have a friend create an account (each email is printed, including their code), and start a game under **Pair**. With no settings the server still starts, but has no host, so there's only practice. Admins make other hosts under **People**, and can demote or disable each other. `stet test` runs the tests. Both commands need Node 22.15 or later, and the tests of layout need Chromium.

NOTES.md has the rules, and what was decided where the brief is silent, such as when a farm is washed away.

## What's proved
**The rules of play.** `stet prove` shows these for every position:
- A move is allowed exactly when the rules allow it. Neighboring rows of the river stay within one column, and no reply to a shift undoes it.
- Building adds one farm. A shift moves one row by one square, and removes just the farms that it leaves with the river on three sides.
- A harvest follows each second move and no other. A farm pays its builder 3 at home, and abroad pays its builder 1 and its new country 2. No move takes coins away.
- There's always a legal move until the twelfth round ends.

**Whole games.** share/rulebook.stet states the rules again, for a list of moves, and calls none of the code.
- A list of moves is a game exactly when the rulebook says so, and replaying it gives the rulebook's river, farms and coins.
- Unless a game was ended early, its winner is the country that's richer after its 24 moves. Only if the coins are equal is it the one with more farms on its side of the river, and equal farms are a draw. Nobody loses in any other way than that, or by resigning or running out of time.
- A game that was drawn before farms broke ties stays drawn. Recognizing such a game in an earlier release's data is only tested.
- Whoever opens a game is sent its saved moves and that result. Its players are sent when the seven days run out, and are told that they may claim the win or call it off just when that would work. That each country is shown with its own player's name is only tested.
- The standings score each country's win, draw or loss by the same result. That every finished game is counted once, and for the right people, is only tested.

**What's accepted.** Each of these is accepted exactly when NOTES.md says, and then saves what was asked for and nothing else, apart from the emails that follow from it:
- A move, a resignation, a claim of a win on time, and declining or calling off a game. So a player who has waited seven days for a move can always claim the win or call the game off.
- A host's pairing, which also ends those two people's requests, and a player's rematch, whether the game was won, drawn, resigned or lost on time. A rematch is refused if they've started two since that opponent last moved against them, and each such move lifts that limit.
- A note, even once the game is over, and nobody's note ever takes away another player's room. Counting how many of their 250 a player has used is only tested.
- Asking for a game, or taking that back, and turning one's emails on or off.

**What's never saved.** These hold for every call that saves something, including one that's added later. The server also checks them on each save.
- Moves are added one at a time, are legal, and are made by the player whose turn it is.
- No game is removed or given other players, and one that's over never changes.
- Only a host starts a game, except for a player's rematch of one that they've finished.
- A player starts two rematches at most against someone until that person moves in a game between them. Rematches from before that limit aren't counted.
- Nobody plays against themselves, and no change gives two people a second game while they have one going.
- Only a player who has moved can resign, and only for themselves. A game is only called off by a player who hasn't moved in it, by Westmark once Eastmere is seven days late with their first move, or by a host who isn't playing.
- Nobody loses on time unless they had moved, it had been their turn for seven days, and their opponent claimed it. Each move restarts the seven days, and nothing else does.
- Only a game's players write its notes, under their own side, and no note is changed.
- People only ask for a game for themselves, and only a host can remove someone else's request or set their name. Nobody changes another person's email switch.

**Emails and warnings.**
- Each try at an email about a game is addressed to one of its two players and nobody else. It only begins if their switch is on, their account isn't disabled, and it's the latest email due to them about that game. That this goes by the current game and time is only tested, as are the email's words and that it's sent at all. Canceling one that goes out of date in the middle of a slow send is neither proved nor tested.
- The rule behind the cards and the emails gives "Last day" from 144 hours until 168. After that it offers the win just when a claim would work, and to call the game off just when Eastmere is late with their first move. The first screen is only sent such warnings about its reader's own games. That it's sent all of them is only tested.
- Scheduling an email changes no game, and the code that sends one saves nothing.
- No note makes any difference to what an email says, or to whether one that has fallen due may go. That a note doesn't make one fall due is only tested.

**What's kept private.**
- Anyone but its two players who asks for a game's notes is refused, even an admin.
- Those notes make no difference to what anyone else is told when they look at a game, a list of games, the standings or their settings, even in a refusal. That no note gets out in another way is only tested: in a list of accounts, among another game's notes, or in the reply to a call that saves something.
- The query that says who is signed in tells a visitor nothing. That it's the only one open to them is tested.

### Where the proofs stop
- They're about calls that return. A call that panics saves nothing, and no proof rules that out for a request, though replaying moves never panics.
- They trust Stet's store, the server's clock, and Stet's sign-in to say who is calling and in what role. Who may give a role or disable an account is only tested. The proofs are about accounts, so they don't stop a host who plays from using a second one.
- They begin at a query, a mutation or a job, and end at its result or at the call to the mail relay. Nothing about the page is proved, though it plays by the same proved rules.
- They don't cover rows that another release saved. A release checks that each of those games can be replayed, and won't start otherwise, which is tested on the built server. It doesn't check that they have the same coins and winners, so a release that changes what farms pay has to see to that itself.

## What's only tested
- That a visitor can only load the page, sign in, join or reset a password. That test asks the server for its routes, so it covers new ones. Another lists the routes that a player is refused.
- That a visitor can't tell a player's name or that a game was played, that only a host can tell an email address, and that no route at all, even one that saves, tells an outsider that a note was sent.
- That demoting or disabling an admin withdraws every waiting invitation to be a host or an admin, and nothing else. That's tried on generated runs of invitations and changes of role, and in a race with the admin who is being removed.
- That players get their notes back in order, and that a note has up to 300 characters, which is checked on every call.
- That a name with a control character or a direction mark is refused wherever it's entered, and that one which was saved earlier is shown without them.
- That each email is sent on time and once, through outages of the relay, restarts and crashes, and that none follows from a time when its reader's emails were off. Generated runs of moves, waits, outages and switches are compared with a plain model.
- What each email says, that it has no one else's address, that no move waits for the relay, and that nobody else can tell how a person's switch is set.
- That no request panics, by a search of generated ones.
- Several people acting at once: seven races in up to three dozen orders each, and some 200 generated ones that are compared with a plain model. Also lost replies, crashes and restarts.
- Which games the standings count, and their places and best scores, against a plain count.
- That a game's cards and its Game over email name the same winner as its page, and the numbers that are given for a win on farms.
- That sentences use the countries when a name differs from the other player's, or from You, Westmark or Eastmere, only in capitals, spaces, invisible characters or how an accent was typed. Letters from different alphabets that merely look alike aren't caught, so "You" with a Cyrillic о still reads as You.
- That a confirmed move is shown as being sent, whatever is pressed, until the server answers or the page gives up, and isn't sent after that. That's tried offline, with the server down, and with requests or replies lost.
- That practice is decided by farms too, and that a practice game which was already drawn stays drawn.
- That the longest names fit each screen that shows one, which is measured in Chromium at four widths from 320 pixels.
- That each link on the page leads to a screen that its reader can use.
- The other lists, accounts and roles, the computer's play, and all that the page shows.

## Where things are
- share/ has the rules of play and the game's sentences, which the server and the page both use. Start at share/position.stet.
- src/ is the server. src/state.stet has what it saves and the rules for that, and src/access.stet says who may do what. src/emails.stet says when each email about a game is due, src/outbox.stet saves it, src/letters.stet words it, and src/game_mail.stet sends it. src/scenes/ tests the page, with a tab for each person.
- site/ is the page. site/src/table.stet lays out a game, and site/src/sending.stet sends a move.

The page uses Stet's look, data table, dialog, menus, toasts, avatars, icons and relative times. It leaves out the combobox, since a plain select is enough for a circle of friends, and tabs, since a game's notes and moves fit beside the map. The harvest chart is drawn by hand, as there's no part for charts.

## Putting it online
Stet's pages are experimental, and `stet doc KNOWN.pages` lists their known bugs.

For a hosting service, run `stet release --verify --target x86_64-linux-gnu` and then `stet deploy docker`, which adds a Dockerfile and out/backup. Ship everything in out/, and give it these settings. `stet doc DEPLOY BACKUPS` has the rest.
- HOST=0.0.0.0 serves other machines, and PORT is 8080 by default. HOSTS lists the names that people call it by, separated by commas, such as notes.example.com or a router's nas.lan or nas.fritz.box. The server refuses any other, apart from an address or a local name such as localhost.
- STET_BEHIND_PROXY=https says that a proxy in front of it handles TLS. With no proxy, as on a local network, set it to `none`. Passwords and cookies then travel unencrypted.
- DATA is the folder that it saves in, which has to be on a disk that lasts. After the first start, set DATA_THERE=1, so that it won't start empty if that disk is missing. Back it up with `out/backup --from FOLDER --to NEW_FOLDER`, and never with cp.
- ADMIN_EMAIL and ADMIN_PASSWORD add an admin. Use an address that's yours, since its mail can reset the password, and that hasn't joined yet, since an existing account isn't promoted. If no admin can sign in, a new address adds another.
- SMTP is the mail relay's HOST:PORT, and SMTP_LOGIN is user:password@HOST if it needs a login. MAIL_FROM is the sender's address, and SITE_URL is where a mail's links lead. Without them, an email about a game is given up after four days, as it is if the relay stays down.
- Anyone who can reach the server can join, and then watch games. To admit only those whom a host invites, change share/joining.stet.
