# The River Is the Border

This is a web app in which two friends play a land game. They are the countries Westmark and Eastmere, on opposite banks of a river. On your turn you build a farm, or bend the river so that land changes sides. The richer country wins after twelve harvests.

You run the server for a circle of friends, and a host pairs them. Each player has seven days for a move, and is emailed when a game needs them. They can pass private notes, start a rematch, watch other games, see the standings, and practice against the computer. The **Rules** screen teaches the game, and NOTES.md has every rule.

## Getting to the first move
You need Stet, and Node 22.15 or later. Run this in the project's folder:

    ADMIN_EMAIL=you@example.com ADMIN_PASSWORD=a-long-password stet run --watch

1. Once it prints "Open http://127.0.0.1:8081", go there, and sign in as you@example.com with a-long-password. You are called Admin, and you can both host and play.
2. Your friend opens the same address in a private window on this machine, and presses **Create an account**. They enter bo@example.com, the name Bo and a password, and press **Join**.
3. No mail is really sent, so find their code in your terminal, under "Your code to join". They enter it, and press **Join** again.
4. In your own window, press **Pair**. Choose Admin for Westmark and Bo for Eastmere, and press **Start the game**.
5. Open the game under **Games**. Press a square on the left of the river, and then **Make this move**. It's now Bo's move.

The games are saved in the folder data/. To let friends play from their own devices, see [Putting it online](#putting-it-online).

## What's proved
`stet prove` shows that these hold for every input.
- **The game follows its rules.** A move is allowed just when the rules allow it, every harvest pays what it should, and there is always a legal move. Unless a game is ended early, the richer country wins. Farms only decide between equal coins, and a draw from before that rule stays a draw.
- **A request is accepted just when NOTES.md says.** That covers moving, resigning, claiming a win on time, calling a game off, pairing, rematches, notes, asking for a game, and the email switch. Each saves what was asked for and nothing else, apart from the emails that follow.
- **Nobody can tamper with a game.** Only its players move in it, in turn, or write its notes, and a finished game never changes. Nobody resigns for another, or loses on time before their seven days are up. Whoever has waited that long can always get out without losing.
- **No player can flood another with games.** Only a host starts a game that isn't a rematch, and a player starts two rematches at most until their opponent moves. Two people have one game going at most.
- **Nobody acts for someone else.** People only ask for a game and switch emails for themselves, and only a host can remove another's request or set their name. Nobody's notes use up another player's room.
- **The server reports a game truly.** It sends the saved moves, the right result and the right deadline, and offers to claim the win or call the game off just when that would work. The standings score a game by that same result, and each warning on the first screen is true of one of its reader's games.
- **An email about a game only goes to one of its players.** Sending only begins if their emails are on, their account isn't disabled, and it's the latest one due to them. Sending it changes no game.
- **Notes are private.** Anyone but the two players is refused them, even an admin. They make no difference to what an email says, or to what others are told when they look at games, the standings or their settings.

The proofs trust Stet's store, its sign-in and the server's clock. They cover calls that return, and one that crashes saves nothing. They don't cover the page, or data that another release saved.

## What's only tested
`stet test` checks these on examples and on generated runs. Its tests of layout need Chromium.
- **The page** is only tested. That includes the names beside each country, a move that's sent during an outage, long names on small screens, and practice against the computer.
- **Accounts and roles** are only tested. That includes what a visitor can reach, who sees an email address, and withdrawing invitations when an admin is removed.
- **The words and the delivery of emails** are only tested. Each is sent once and on time, through outages and restarts. It goes by the game and the time as they are then, and is canceled if it goes out of date during a slow send.
- **The lists and the counts** are only tested. That includes which games the standings count and for whom, which games and warnings the first screen lists, and how many notes a player has used.
- **That a note leaks in no other way** is only tested, such as through the reply to a call that saves, or by making an email fall due.
- **Names** are only tested, both which are refused and which count as the same.
- **Races, crashes and upgrades** are only tested. That includes several people acting at once, a search for requests that crash, and opening an earlier release's games and draws.

## Known limits
- A name with nothing visible in it can be accepted, and is then shown as it is, so a sentence can read " won on farms".
- Letters from different alphabets that merely look alike count as different, so "You" with a Cyrillic о still reads as You.
- A name that looks like a link goes into the opponent's emails as it is, where it may pass for one of the app's own.
- If the server's clock jumps ahead, a turn's emails can be sent early or skipped, and they aren't sent again once the clock is right.
- If you disable someone who is still invited and then enable them, their link no longer works, so you have to invite them again.
- Hosts are trusted. Nothing stops one who plays from using a second account, or from disabling their opponent.

## Putting it online
Stet's support for web pages is still experimental. For a hosting service, run `stet release --verify --target x86_64-linux-gnu` and then `stet deploy docker`, which adds a Dockerfile and out/backup. Ship everything in out/, and give it these settings.
- HOST=0.0.0.0 serves other machines, and PORT is 8080 by default. HOSTS lists the names that people call it by, separated by commas, such as river.example.com. The server refuses any other, apart from an address or a local name such as localhost.
- STET_BEHIND_PROXY=https says that a proxy in front of it handles TLS. With no proxy, as on a local network, set it to `none`. Passwords and cookies then travel unencrypted.
- DATA is the folder that it saves in, which has to be on a disk that lasts. After the first start, set DATA_THERE=1, so that it won't start empty if that disk is missing.
- ADMIN_EMAIL and ADMIN_PASSWORD add an admin, without whom nobody can be paired. Use an address that's yours, since its mail can reset the password, and that hasn't joined yet, since an existing account isn't promoted. If no admin can sign in, a new address adds another. Admins make other hosts under **People**.
- SMTP is the mail relay's HOST:PORT, and SMTP_LOGIN is user:password@HOST if it needs a login. MAIL_FROM is the sender's address, and SITE_URL is where a mail's links lead. Without them, no mail reaches anyone.

Anyone who can reach the server can join, and then watch games. To admit only those whom a host invites, change share/joining.stet.

**Back up before each upgrade,** since the earlier release may refuse the data once the newer one has written to it. Use `out/backup --from FOLDER --to NEW_FOLDER`, and never cp. A new release won't start unless every saved game is still legal, but it doesn't check that each has the same winner. Installing one withdraws no invitation.

## Where things are
Read AGENTS.md before you change the code.
- share/ has the rules of play and the game's sentences, which the server and the page both use. Start at share/position.stet.
- src/ is the server. src/state.stet has what it saves and the rules for that, and src/access.stet says who may do what. src/emails.stet says when each email about a game is due, src/outbox.stet saves it, src/letters.stet words it, and src/game_mail.stet sends it.
- site/ is the page. site/src/table.stet lays out a game, and site/src/sending.stet sends a move. Its tests are in src/scenes/, and open a tab for each person.

The page uses Stet's look, data table, dialog, menus, toasts, avatars, icons and relative times. It leaves out the combobox, since a plain select is enough for a circle of friends, and tabs, since a game's notes and moves fit beside the map. The harvest chart is drawn by hand, as there's no part for charts.
