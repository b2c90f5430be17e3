# From Spoon to Bicycle

A barter game for two to eight friends, in which you see what every object is worth to your rivals, but not to you. The host types a collection and shares a link, and everyone is dealt two objects. You take turns offering swaps, and after each you hear only better, worse or equal. From round 3, spare objects arrive on a barrow, which each player can swap with three times. After six rounds your values are revealed, and the best pair wins. Along the way you get a ledger of every offer, reminders of what your verdicts already settle, private hunches that are marked at the end, and a list of the objects that sit the game out. At a day a turn, you're mailed when it's yours. NOTES.md has the rules in full.

    stet run --watch    # serves it at http://127.0.0.1:8081, and prints the mail that it would send
    stet prove --thorough && stet test --thorough --scripts

It's written in Stet. Those commands need Node 22.15 or later, the tests of layout need Chromium, and the scripts need Python 3. To try it alone, join twice, once in a private window.

Start reading at src/market.stet, which has the rules of play. src/state.stet has what's saved, and src/access.stet says who may see it. The page starts in site/src/app.stet, and share/ has what both sides use.

## What's proved
These rules are about what the server saves and sends, and how scores are added up. That the page shows those things correctly is only tested.

**Secrets** (src/secrecy.stet, src/call_secrecy.stet and src/games.stet)
- Only a game's players can open its lobby or its board. That no other call tells a stranger more than an invitation does is only tested.
- Your board has every offer and barrow swap, who holds what, and your rivals' true values for the objects in play. That it has the right names, and says whose turn it is, is only tested.
- Until the end, your board tells you nothing about your own values except your verdicts. It never depends on anyone else's hunches.
- The verdict for each trader, in either kind of swap, is the exact comparison of their own two values.
- Your list of games tells you no more than their lobbies and boards do. Which games are listed, and in what order, is only tested.
- Every other call about a game, such as a move, gets the same reply or refusal whatever anyone's values and hunches are. It saves the same things too, unless it makes a swap whose verdicts differ. A test fails when a call is added, as a reminder to prove that one too.
- Until an object arrives on the barrow, no board, reply, refusal or mail depends on which it is or what it's worth. So the objects that sit out aren't named while any is to come. If none sit out, players can still tell from the lobby's list which are to come.
- Every player is sent the number of objects that sit out, and exactly their names once nothing is to come. None of those is ever held or on the barrow, given that no two objects have the same name, which is only tested.
- Who is to be mailed about a game, and about what, never depends on a value, a hunch or a verdict. The compiler checks that the code that sends the mail reads no game. The few lines that hand each mail to that code are only tested.

**The deal** (src/shuffle.stet, src/shuffle_proofs.stet and src/dealing.stet)
- The seats, the objects and each object's values are shuffled separately, and dealt just as they were drawn. No player or object is lost or doubled, and no two players value an object alike.
- The barrow gets the next six objects after the players', or as many as are spare. It gets none if the host's box is unticked.
- Your rivals' values for an object only rule those numbers out. Yours could be any other from 1 to 20.
- A shuffle makes one random pick for each item, and different picks never give the same order. It follows by counting that every order is equally likely. That last step isn't proved, so the spread of real deals is tested too.

**Play** (src/market.stet, share/standings.stet, and `State.rules`, which is proved of every mutation and also checked on each save)
- Everyone always holds exactly two objects, and every other object in play is on the barrow. Objects change hands only when a player accepts an offer that was made to them, or swaps with the barrow.
- Two objects arrive as each of rounds 3, 4 and 5 begins, while they last. None can be taken before it arrives, and no open offer names one that's on the barrow.
- Apart from those arrivals, the barrow changes only by a player's own swap, on their turn. That uses the turn, and moves just those two objects. Nobody makes more than three such swaps in a game.
- Nobody makes an offer in another's name, and its terms never change. Only the player that it was made to accepts or refuses it, and only the one who made it withdraws it.
- An open offer lapses when either of its objects changes hands, and other swaps leave it open. One that has closed never reopens.
- Only a game's players move, and there are no more than six rounds. Nobody can skip your turn, or cut the last call short, until its two minutes or its day are up.
- The code that judges a move allows exactly those that the rules do. That your move reaches it just as you sent it, and isn't refused on the way, is only tested.
- A score is what the player holds, added up by their own values. First place goes to exactly those whom nobody beats. The other places, and the words that announce the winner, are only tested.
- Only the host edits, calls off or deals a game. The players, objects and values never change after the deal, and nor does a finished game's result.
- Nobody is seated by someone else or has two seats. Only the host removes another player, and the host keeps their seat.
- A code or a link gets you a seat only if it's the game's current invitation. That a rematch is offered to the finished game's players, and that nobody else gets in without its invitation, is only tested.
- Nobody changes someone else's hunches, or their own after the end.

**Mail, rematches and the limit** (src/turn_mail.stet, src/rematch.stet, src/game_limit.stet and `State.rules`)
- A game only queues mail at a day a turn, as a turn or the last call begins. It's for the player whose turn it is, or at the last call for one with an open offer to answer. That each of them then gets exactly one, at their own address, and what it says, is only tested.
- Starting a rematch changes no game's play or result, and seats or unseats nobody else. Every other table keeps its invitation. That "Start another rematch" gives you a table of your own is only tested.
- No account starts more than 30 games in any 24 hours by the server's clock, counting rematches and games that were called off. The limit refuses a game only when its host has started 30 in the last 24 hours.

The proofs take Stet's store, sign-in and random numbers on trust. They say nothing of how long a reply takes, or of a call that panics. Those about secrets leave out the calls for accounts, though the compiler checks that those never open a value or a hunch.

## What's only tested
- Whole games of 2 to 8 players, with and without a barrow, against a plain model, with wrong moves, waits that end a millisecond early and who is mailed (src/plain_game.tests), and the largest game on the built server.
- That a fair request to host, join, deal or note a hunch is accepted, and that the host's choice of a barrow is saved. What an invitation shows, that removing a player changes it, and that its link does what its code does.
- Which rematch is offered, that it has the finished game's collection and choice of a barrow, and that players who press "Play again" together share a table.
- That a move goes through while mail is down or isn't set up, and that its mail follows. That a mail that the relay refuses is tried for its day, and holds up no other player's.
- The words of each refusal, and that an object that's yet to arrive gets the same one as no object at all.
- That visitors are kept out, and who may look after accounts.
- That no two players or objects in a game have names that read alike.
- All that the page shows, including long names, those that run right to left, whose each column of values is, and the order and folding of the objects that sit out.
- That no button makes a move in the second after a rival's move (src/late_clicks.tests).
- That the host is asked before a borrowed list replaces their own.
- Races, stale screens, lost replies, crashes and restarts.

Nothing stops a rival from telling you your values, or someone from taking a second seat with a second account, so the host should look at who has joined before dealing. A turn's time runs on while the server is down.

## The page's parts
It uses Stet's look, data table, dialogs, toasts, avatars and icons. Tabs were left out, since a player needs the stalls, the prices and the offers in view together. The standings aren't a data table, since each is a player's chains of trades, in a fixed order. The objects that sit out are the lobby's heap of names, with no columns, in the browser's own `<details>`.

## Accounts
Anyone can join, with a code that's mailed to their address, unless share/joining.stet says otherwise. The built server starts with no settings, but nobody can join until it has those for mail (below), or SMTP=log to print the codes. Staff can invite members and disable them. Admins give roles, and can demote or disable each other.

## Putting it online
An account can start 30 games in any 24 hours. Nothing limits how many accounts there are, and every game is kept in memory, so think twice before letting anyone join a public server.

Stet's pages are experimental, and `stet doc KNOWN.pages` lists their known bugs.

For a hosting service, run `stet release --verify --target x86_64-linux-gnu` and then `stet deploy docker`, which adds a Dockerfile and out/backup. Ship everything in out/, and give it these settings. `stet doc DEPLOY BACKUPS` has the rest.
- HOST=0.0.0.0 serves other machines, and PORT is 8080 by default. HOSTS lists the names that people call it by, separated by commas, such as notes.example.com or a router's nas.lan or nas.fritz.box. The server refuses any other, apart from an address or a local name such as localhost.
- STET_BEHIND_PROXY=https says that a proxy in front of it handles TLS. With no proxy, as on a local network, set it to `none`. Passwords and cookies then travel unencrypted.
- DATA is the folder that it saves in, which has to be on a disk that lasts. After the first start, set DATA_THERE=1, so that it won't start empty if that disk is missing. Back it up with `out/backup --from FOLDER --to NEW_FOLDER`, and never with cp.
- ADMIN_EMAIL and ADMIN_PASSWORD add an admin. Use an address that's yours, since its mail can reset the password. If no admin can sign in, a new address adds another.
- SMTP is the mail relay's HOST:PORT, and SMTP_LOGIN is user:password@HOST if it needs a login. MAIL_FROM is the sender's address, and SITE_URL is where a mail's links lead. While mail is down, refused or not set up, games go on, and each turn's mail is kept and tried again for its day. If the server stops just as the relay takes a mail, that one may be sent twice.
