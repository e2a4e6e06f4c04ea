# The River Is the Border

A land game for two friends. On your turn you build a farm, or bend the river that divides your countries. After twelve harvests, the richer country wins. A host pairs the players, who see each other's moves as they're made, can pass private notes, and can replay the game or start a rematch. There are standings, and a computer to practice against.

    ADMIN_EMAIL=you@example.com ADMIN_PASSWORD=a-long-password stet run --watch

Open http://127.0.0.1:8081, and sign in with those. An admin is also a host. Have a friend create an account (the code that would be mailed is printed), and start a game under **Pair**. With no settings the server still starts, but has no host, so there's only practice. Admins make other hosts under **People**, and can demote or disable each other. `stet test` runs the tests. Both commands need Node 22.15 or later.

NOTES.md has the rules, and what was decided where the brief is silent, such as when a farm is washed away.

## What's proved
`stet prove` shows these for every position:
- A move is allowed exactly when the rules allow it. Neighboring rows of the river stay within one column, and no reply to a shift undoes it.
- Building adds one farm. A shift moves one row by one square, and removes just the farms that it leaves with the river on three sides.
- A harvest follows each second move and no other. A farm pays its builder 3 at home, and abroad pays its builder 1 and its new country 2. No move takes coins away.
- There's always a legal move until the twelfth round ends, and then the richer country wins.

It shows these for every call that saves something, and the server also checks them on each save:
- Moves are added one at a time, are legal, and are made by the player whose turn it is.
- No game is removed or given other players, and one that's over never changes.
- Only a host starts a game, except for a player's rematch of one that they've finished.
- Only a player can resign, and only for themselves. A game is only called off by a player who hasn't moved in it, or by a host who isn't playing.
- Only a game's players write its notes, under their own side, and no note is changed.

It also shows that the one function which can read notes for a query only does so for one of that game's players.

The proofs are about calls that return, and they trust Stet's store.

## What's only tested
- That a saved game's moves are replayed into the right position, and that a move which is accepted is then saved.
- That queries ask for notes as the right person, and that nobody else can tell a note was sent.
- That two people have one game going at most, which the store checks on each save.
- Lost replies, screens that are out of date, two people acting at once, crashes and restarts.
- The lists, the standings, accounts, the computer's play, and all that the page shows.

## Where things are
- share/ has the rules of play, which the server and the page both use. Start at share/position.stet.
- src/ is the server. src/state.stet has what it saves and the rules for that, and src/access.stet says who may do what. src/scenes/ tests the page, with a tab for each person.
- site/ is the page. site/src/table.stet lays out a game.

The page uses Stet's look, data table, dialog, menus, toasts, avatars, icons and relative times. It leaves out the combobox, since a plain select is enough for a circle of friends, and tabs, since a game's notes and moves fit beside the map. The harvest chart is drawn by hand, as there's no part for charts.

## Putting it online
Stet's pages are experimental, and `stet doc KNOWN.pages` lists their known bugs.

For a hosting service, run `stet release --verify --target x86_64-linux-gnu` and then `stet deploy docker`, which adds a Dockerfile and out/backup. Ship everything in out/, and give it these settings. `stet doc DEPLOY BACKUPS` has the rest.
- HOST=0.0.0.0 serves other machines, and PORT is 8080 by default. HOSTS lists the names that people call it by, separated by commas, such as notes.example.com or a router's nas.lan or nas.fritz.box. The server refuses any other, apart from an address or a local name such as localhost.
- STET_BEHIND_PROXY=https says that a proxy in front of it handles TLS. With no proxy, as on a local network, set it to `none`. Passwords and cookies then travel unencrypted.
- DATA is the folder that it saves in, which has to be on a disk that lasts. After the first start, set DATA_THERE=1, so that it won't start empty if that disk is missing. Back it up with `out/backup --from FOLDER --to NEW_FOLDER`, and never with cp.
- ADMIN_EMAIL and ADMIN_PASSWORD add an admin. Use an address that's yours, since its mail can reset the password. If no admin can sign in, a new address adds another.
- SMTP is the mail relay's HOST:PORT, and SMTP_LOGIN is user:password@HOST if it needs a login. MAIL_FROM is the sender's address, and SITE_URL is where a mail's links lead.
- Anyone who can reach the server can join, and then watch games. To admit only those whom a host invites, change share/joining.stet.
