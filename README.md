# From Spoon to Bicycle

This is a barter game for two to eight friends, who each play in their own browser. You can see what every object is worth to your rivals, but not what it's worth to you, so you have to work out your own tastes from what they offer and refuse.

The host types a collection of odds and ends, and everyone is dealt two. On your turn you offer one swap, or pass. After a swap you hear only a verdict, which is better, worse or equal. From round 3, spare objects can arrive on a barrow, which you may swap with instead. After six rounds your values are revealed, and whoever values their own pair most wins. SPEC.md is the owner's brief, and NOTES.md has the rest of the rules.

## Try it
You need Stet, which is the language that it's written in, and Node 22.15 or later. Start the server from this folder, and wait until it prints "Open http://127.0.0.1:8081".

    stet run --watch

1. Open http://127.0.0.1:8081, and press "Create an account". Enter `ann@example.com`, the name `Ann` and the password `spoon-to-bicycle`, and press "Join".
2. The page says that it has emailed you a code, but this server prints its mail instead. Look in the terminal for lines like these. Type your own code into "Code", and press "Join" again.

       mail: not sent, to "ann@example.com": "Your code to join"
       mail:   hvet-dit2-tvav

3. Open a private window, and do the same for `bo@example.com`, with the name `Bo`.
4. As Ann, press "Host a game". Name it `Friday`, press "The attic" to borrow a list of objects, and press "Set out the table". The game's invitation code is under "Invite your friends".
5. As Bo, type that into "Invitation code", press "Join a game", and then press "Take a seat".
6. As Ann, press "Deal". The order of play is random, so find the window that says "Your turn". There, pick one of your objects and one of your rival's, and press "Offer this swap".
7. In the other window, press "Accept". Each player gets their own verdict, such as "Better! Old radio is worth more to you than Odd sock."

Ctrl-C stops the server. It keeps the accounts and the games in data/.

## Working on it
Start reading at src/market.stet, which has the rules of play. src/state.stet has what's saved, and src/access.stet says who may see it. The page starts in site/src/app.stet, and share/ has what both sides use. AGENTS.md says what to keep in mind as you change them.

These commands check the proofs and run the tests, which takes several minutes. The tests need Chromium and Python 3.

    stet prove --thorough
    stet test --thorough --scripts

The page uses Stet's look, data table, dialogs, toasts, avatars and icons. Tabs were left out, since a player needs the stalls, the values and the offers in view together. The standings aren't a data table, since each is a player's chains of trades, in a fixed order. The objects that sit out aren't one either, since they're a heap of names with no columns.

## What's proved
The compiler proves these rules for every input. They're about what the server saves and sends, and how scores are added up.

**Secrets** (src/games.stet, src/secrecy.stet, src/call_secrecy.stet and src/trading.stet)
- Only a game's players can open its lobby or its board.
- Your board has every offer and swap, who holds what, and your rivals' true values for the objects in play.
- Until the end, your board doesn't depend on your own values, apart from your verdicts. It never depends on anyone else's hunches.
- Each verdict is the exact comparison of that trader's own two values.
- Until an object arrives on the barrow, no board depends on which it is or what it's worth.
- Your list of games tells you no more than their lobbies and boards do.
- Every other call about a game gets the same reply or refusal, and queues the same mail, whatever the values, the hunches and the objects to come are.

**The deal** (src/shuffle.stet and src/dealing.stet)
- The seats, the objects and the values are shuffled separately, and dealt just as they were drawn. No player or object is lost or doubled.
- No two players value an object alike. Your rivals' values rule those numbers out for you, and no others.
- Only the host edits, calls off or deals a game. After the deal, its players, objects and values never change.

**Play** (src/market.stet, src/state_rules.stet and share/standings.stet)
- Everyone always holds exactly two objects. One changes hands only by an accepted offer, or by a player's own swap with the barrow.
- Nobody takes an object before it arrives on the barrow, or swaps with the barrow more than three times.
- An offer keeps its terms. Only the player that it was made to answers it, and only its maker withdraws it.
- An open offer lapses when either object changes hands, and one that has closed never reopens.
- Only a game's players move, for no more than six rounds. Nobody skips a turn, or cuts the last call short, before its time is up.
- A score is what the player holds, by their own values, and first place goes to exactly those whom nobody beats. A finished game's result never changes.
- Nobody changes someone else's hunches, or their own after the end.

**Seats, mail and the limit** (src/state_rules.stet, src/seating.stet, src/rematch.stet and src/game_limit.stet)
- Nobody is seated by someone else or has two seats, and only the host removes another player.
- A code or a link gets you a seat only if it's the game's current invitation.
- Starting a rematch changes no game's play, and seats or unseats nobody else.
- Mail about a game is only queued at a day a turn, for a player whom the game has just begun to wait for.
- The limit refuses a new game exactly when its host has started 30 in the last 24 hours, and no game gets around it.

The proofs take Stet's store, sign-in and random numbers on trust. They say nothing of how long a reply takes, or of a call that panics. Those about secrets leave out the calls for accounts, though the compiler checks that those never read a value or a hunch.

## What's only tested
- Everything that the page shows and does is only tested, including the buttons' wait after a rival's move.
- Whole games of two to eight players are compared with a plain model, in src/plain_game.tests. The largest game is also played on the built server.
- Tests check that a fair request is accepted and carried out as it was sent, and that each refusal has the right words.
- Tests check that a board has the right names and says whose turn it is, that the places after first are right, and that the right games are listed.
- Many deals are counted, to see that each order comes up about as often as any other.
- Tests check that no two names in a game read alike. The proof that an object that's listed as sitting out is never in play relies on that.
- Tests check what an invitation shows, which rematch is offered and to whom, and that strangers and visitors learn nothing more.
- Tests check that each mail reaches the right address once, says the right thing, and is tried again if it's refused.
- Accounts and roles are tested, as are races, stale screens, lost replies, crashes and restarts.

## Known limits
- A player's or a game's name can show nothing, and U+202E in a game's name reverses the sentence that follows it in the results.
- An invisible character of the kind that flags are made of lets a rival be shown as "You", or a collection have two Spoons.
- A newcomer with an older account takes a seated namesake's plain name, so the Sam who was there first becomes "Sam (2)".
- Removing anyone from a rematch sends friends who press "Play again" later to another table.
- On a phone, the game can end with the winner off the screen.
- Nothing stops a rival from telling you your values, or someone from taking a second seat with a second account.
- If no objects sit out, players can tell from the lobby's list which are to come on the barrow.
- A turn's time runs on while the server is down.
- If the server stops just as the relay takes a mail, that mail may be sent twice.

## Putting it online
Anyone can join, with a code that's mailed to their address, unless share/joining.stet says otherwise. Staff can invite members and disable them. Admins give roles, and can demote or disable each other. Nothing limits how many accounts there are, and every game is kept in memory, so think twice before letting anyone join a public server. Stet's pages are experimental too.

For a hosting service, run `stet release --verify --target x86_64-linux-gnu` and then `stet deploy docker`, which adds a Dockerfile and out/backup. Verifying and deploying need Stet's extra tools, which are a separate download, and haven't been tried with this game. Ship everything in out/, and give it these settings.
- HOST=0.0.0.0 serves other machines, and PORT is 8080 by default. HOSTS lists the names that people call it by, separated by commas, such as game.example.com or nas.lan. The server refuses any other, apart from an address or a local name such as localhost.
- STET_BEHIND_PROXY=https says that a proxy in front of it handles TLS. With no proxy, as on a local network, set it to `none`. Passwords and cookies then travel unencrypted.
- DATA is the folder that it saves in, which has to be on a disk that lasts. After the first start, set DATA_THERE=1, so that it won't start empty if that disk is missing. Back it up with `out/backup --from FOLDER --to NEW_FOLDER`, and never with cp.
- ADMIN_EMAIL and ADMIN_PASSWORD add an admin. Use an address that's yours, since its mail can reset the password. If no admin can sign in, a new address adds another.
- SMTP is the mail relay's HOST:PORT, and SMTP_LOGIN is user:password@HOST if it needs a login. MAIL_FROM is the sender's address, and SITE_URL is where a mail's links lead. Until mail is set up, games go on, but nobody can join, be invited or reset a password.
- SMTP=log has a built server print its mail instead, for trying it on your own machine. That setting is refused once other machines can reach the server, even through a proxy. The server then logs a warning, and runs as if mail weren't set up.
