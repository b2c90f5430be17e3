# Notes

## Rules that always hold
Who may see and do what:
- A visitor can only join the site, sign in or reset a password.
- Anyone who is signed in can host a game. The host plays too, and sees no more than any other player.
- No account starts more than 30 games in any 24 hours, by any route or race. A game counts for exactly 24 hours from its start, even if it's a rematch or is called off, and those from before the limit don't count. One more is refused, nothing is saved, and what was typed stays in the form.
- Only a game's players can see it or act in it. Staff and admins look after accounts, and have no say in games.
- Whoever has a game's invitation can see its name, its host and how many have joined, and can take a seat until the deal, with no approval. Nobody is seated by someone else, or has two seats.
- Only the host can edit a game, remove a player, call the game off or deal, and only before the deal.
- Borrowing a list never replaces what the host typed without their say. They're asked "Replace your list?", with "Replace it" and "Keep mine", unless the box is blank or has one of the three lists unchanged. Blank lines and spaces around a name aren't a change, but a new order is.
- Starting a rematch seats or unseats nobody else.
- Nobody else sees or changes your hunches.

Secrets:
- Your own values never reach your screen before the end. Until then the app tells you nothing about them, even in a refusal, except your verdicts and that they differ from your rivals'. You always see your rivals', for each object in play, which is one that has been dealt or has arrived.
- Until an object arrives on the barrow, nothing that any player is sent, even the host, depends on which it is or what it's worth.
- A move or a hunch that names an object that isn't in play, whether it's yet to arrive or sits out, is refused as if it named no object at all.
- No mail tells anyone anything about a value or a hunch, even by being sent. Nor does one have another player's address.

The game:
- The deal is fair: each order of play, each choice and order of objects, and each set of values is as likely as any other. That goes for the barrow's objects too.
- No two players have the same value for an object.
- After the deal, the players, the objects and the values never change.
- Each object in play is always in exactly one place, and every player holds exactly two. One that's listed as sitting out is never held by a player or on the barrow.
- Players take turns in order, one each in each of six rounds. Nobody loses a turn before their time is up, or ends the last call early while an offer is open.
- An object changes hands only when one holder has offered the swap and the other accepts it, or when a player swaps one of their own for one on the barrow, on their turn.
- Nobody swaps with the barrow more than three times in a game, by any route or race. A fourth is refused with "You've used your three swaps with the barrow." A refused swap changes nothing, and doesn't count.
- An offer keeps the terms that were proposed. Only its responder accepts or refuses it, and only its proposer withdraws it.
- An offer lapses if either object changes hands, which includes going on the barrow. An offer that has closed never reopens, even if the objects come back.
- The verdict after a swap of either kind compares the trader's two hidden values exactly, and says only better, worse or equal.
- The winner is whoever's two objects add up to the most, by their own values. A tie is shared. What's left on the barrow scores for nobody.
- A finished game's result never changes.
- A click never makes a move whose button someone else's move put on that spot less than a second before. So every button that makes a move waits for a second after a rival's move is shown, and after the deal or a skip, whoever made it. Nothing else starts the wait. A waiting button looks unavailable and keeps the keyboard's focus. A click, tap or key in that second makes no move, then or later, and nor does a click or tap that begins in it.
- A turn's mail is tried until the relay takes it or the player's day is up, and is then dropped. Whatever the relay answers, it's tried again within about ten minutes, and holds up no other player's. A move goes through even if mail is down or isn't set up.

## Other rules
Setting up:
- A game has 4 to 40 objects, no two with names that read alike. Names of players or objects read alike if they differ only in case, spacing or invisible characters, apart from those that flags are made of. Characters that reverse text are left out of both.
- Players in one game whose names read alike are numbered, as in "Sam (2)", and so is anyone who is called "You". The host sees names, and never addresses.
- An invitation's link can be pasted in place of its code, with or without spaces around it or a slash at its end, and whatever site name it begins with. Anything after a ? or # is ignored. It never leads to another site.
- Removing a player changes the invitation, so that the old one doesn't let them back in.
- The host can't leave a game, only call it off.
- The deal picks two objects for each player, and up to six more if there's a barrow. Any others sit the game out.
- Values are whole numbers from 1 to 20. One player may value two objects alike.

Playing:
- A turn is one offer, of one object for one, or one swap with the barrow, or a pass. A swap that's already on offer can't be offered again.
- An offer can be answered or withdrawn at any later time. Withdrawing it doesn't give the turn back.
- After the last turn comes the last call. The game ends once no offer is open.
- The host picks a pace of two minutes or a day for each turn. Nothing happens by itself when that's up, but any other player may then skip the turn. The last call gets as long, and any player may then end it.
- The ledger shows every player each offer and its answer, each swap with the barrow, and each arrival.
- A player is reminded when their earlier verdicts, from either kind of swap, already settle how a swap would go.
- A hunch is a player's guess that an object in play is junk (1 to 7), decent (8 to 13) or treasure (14 to 20) to them. It can be changed until the end, and is then marked, but doesn't count toward the score.
- In the list of values, each rival's heading has their whole name, and a shape that's also on their stall and their standing, and on nobody else's.
- The results have the chain of swaps, of either kind, that each player's first two objects went through.

The barrow:
- The host's box, "Bring in spare objects on a barrow", is ticked for a new game, and unticked for one from before the barrow. With it unticked, or nothing spare, there's no barrow.
- The lobby tells everyone whether there's a barrow, and how many objects it would get with the players who have joined.
- Two objects arrive as each of rounds 3, 4 and 5 begins, while they last, however the previous turn ended. Until then the board says only how many are to come, and when the next are due.
- A swap with the barrow happens at once, needs nobody's consent and uses the turn, so there are none in the last call. What was given stays on the barrow, for anyone to take.
- Everyone sees how many swaps with the barrow each player has left.
- An offer can't name an object that's on the barrow.

Objects that sit out:
- Under the list of values, on the board and in the results, "Sitting this game out (4)" shows every player the objects that the deal left out, with their pictures, in alphabetical order. They have no values or hunches, and can't be picked. If the deal left none out, there's no section.
- While any object is still to come on the barrow, the section only has their number, and says when they'll be named, since their names would give away what's to come.
- The section is folded shut when the game is opened, and stays as the player left it through every move, including the one that brings up the results.

Rematches:
- Any player of a finished game can start a rematch with the same collection and the same choice of a barrow, and hosts it. The others are offered a seat until it's dealt or called off, or its host removes someone. Players who press "Play again" at the same moment end up at one table.
- While a rematch is on offer, each player but its host can start another, even if they have a seat in it. From then on the finished game offers the newest, and the earlier one is an ordinary game, with its players and its invitation. It isn't offered again when the newest is dealt or called off.

Mail about a game:
- At a day a turn, a player gets one mail when their turn begins, whether by the deal, a move or a skip. When the last call begins, each player with an open offer to answer gets one, however many offers wait. Nothing else sends one.
- It names the game, says that they have a day, and links to the board. It may come after they've moved, so it gives the deadline, in UTC.
- A player whose account has been disabled isn't mailed.
