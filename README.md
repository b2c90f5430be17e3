# From Spoon to Bicycle

A barter game for two to eight friends, in which you see what every object is worth to your rivals, but not to you. The host types a collection and shares a link, and everyone is dealt two objects. You take turns offering swaps, and after each you hear only better, worse or equal. After six rounds your values are revealed, and the best pair wins. Along the way you get a ledger of every offer, reminders of what your verdicts already settle, and private hunches that are marked at the end. NOTES.md has the rules in full.

    stet run --watch    # serves it at http://127.0.0.1:8081, and prints the mail that it would send
    stet prove --thorough && stet test --thorough --scripts

It's written in Stet. Those commands need Node 22.15 or later, and the scripts need Python 3. To try it alone, join twice, once in a private window.

Start reading at src/market.stet, which has the rules of play. src/state.stet has what's saved, and src/access.stet says who may see it. The page starts in site/src/app.stet, and share/ has what both sides use.

## What's proved
- Showing you an unfinished game gives the same answer whatever your own values are. The only other code that can read them is the verdict on an accepted swap.
- The verdict that's saved for each trader is the exact comparison of their own two values.
- Everyone always holds exactly two objects. Those move only when a player accepts an offer that was made to them, and nobody makes an offer in another's name.
- An open offer lapses when either of its objects changes hands, and other swaps leave it open. One that has closed never reopens.
- Only a game's players move. A turn is used only by the player whose turn it is, until its time is up, and there are no more than six rounds. That each turn gets its full time is only tested.
- Only the host edits, calls off or deals a game. The players, objects and values never change after the deal, and nor does a finished game's result.
- Nobody changes someone else's hunches.

The proofs take Stet's store on trust.

## What's only tested
- The deal, including that no two players value an object alike.
- Invitations and seats. That nobody is seated by someone else is also checked on every save.
- That strangers and admins can't see a game, and that nobody else can see your hunches.
- Scores, the winner, and all that the page shows.
- Races, stale screens, lost replies, crashes and restarts.

Nothing stops a rival from telling you your values, or someone from taking a second seat with a second account, so the host should look at who has joined before dealing. Nobody is mailed when it's their turn.

## The page's parts
It uses Stet's look, data table, dialogs, toasts, avatars and icons. Tabs were left out, since a player needs the stalls, the prices and the offers in view together. The standings aren't a data table, since each is a player's chains of trades, in a fixed order.

## Accounts
Anyone can join, with a code that's mailed to their address, unless share/joining.stet says otherwise. The built server starts with no settings, but nobody can join until it has those for mail (below), or SMTP=log to print the codes. Staff can invite members and disable them. Admins give roles, and can demote or disable each other.

## Putting it online
Stet's pages are experimental, and `stet doc KNOWN.pages` lists their known bugs.

For a hosting service, run `stet release --verify --target x86_64-linux-gnu` and then `stet deploy docker`, which adds a Dockerfile and out/backup. Ship everything in out/, and give it these settings. `stet doc DEPLOY BACKUPS` has the rest.
- HOST=0.0.0.0 serves other machines, and PORT is 8080 by default. HOSTS lists the names that people call it by, separated by commas, such as notes.example.com or a router's nas.lan or nas.fritz.box. The server refuses any other, apart from an address or a local name such as localhost.
- STET_BEHIND_PROXY=https says that a proxy in front of it handles TLS. With no proxy, as on a local network, set it to `none`. Passwords and cookies then travel unencrypted.
- DATA is the folder that it saves in, which has to be on a disk that lasts. After the first start, set DATA_THERE=1, so that it won't start empty if that disk is missing. Back it up with `out/backup --from FOLDER --to NEW_FOLDER`, and never with cp.
- ADMIN_EMAIL and ADMIN_PASSWORD add an admin. Use an address that's yours, since its mail can reset the password. If no admin can sign in, a new address adds another.
- SMTP is the mail relay's HOST:PORT, and SMTP_LOGIN is user:password@HOST if it needs a login. MAIL_FROM is the sender's address, and SITE_URL is where a mail's links lead.
