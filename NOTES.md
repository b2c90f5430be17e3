# Notes

## Open questions
- **Does "a different value for each object" allow ties?** The verdict can be "equal", so it has to. We take it to mean that no two players have the same value for one object, while one player may value two objects alike. So a player can rule out their rivals' values for an object, which leaves at least 13 of the 20.
- **When is an offer answered?** An offer can only lapse if several are open at once. So proposing ends a turn, and the offer can be answered at any later time.
- **What if the host types more than two objects for each player?** The deal picks at random, and the rest sit the game out.
- **Should it be harder to take a second seat?** A player with a second account at the table sees all of their own values. The host only sees names, so can't tell, and odd characters, such as another alphabet's, can imitate a friend's name. The host could be shown addresses, or approve each guest.
- **Should a player be mailed on their turn?** They aren't, so at a day a turn, someone who doesn't look can be skipped without knowing.
- **Should the clock stop while the server is down?** It doesn't, so after an outage the others may skip the turn, or end the last call, at once.
- **Should there be a limit on games?** There's none, and a dealt game is never deleted. One account can add 10,000 in a few seconds, which take up to 90 MB of memory.
- **Should a rematch's host be able to hold the others up?** While a rematch waits for its deal, the finished game can't start another, even if its host has gone or its table is full. The others can still host a game and type the collection again.

## Rules that always hold
Who may see and do what:
- A visitor can only join the site, sign in or reset a password.
- Anyone who is signed in can host a game. The host plays too, and sees no more than any other player.
- Only a game's players can see it or act in it. Staff and admins look after accounts, and have no say in games.
- Whoever has a game's invitation can see its name, its host and how many have joined, and can take a seat until the deal. Nobody is seated by someone else, or has two seats.
- Only the host can edit a game, remove a player, call the game off or deal, and only before the deal.
- Nobody else sees or changes your hunches.

The game:
- Your own values never reach your screen before the end. You always see your rivals'.
- Before the end, the app tells you nothing about your own values except your verdicts, and that they differ from your rivals'. That goes for a refusal too.
- The deal is fair: each order of play, each choice and order of objects, and each set of values is as likely as any other.
- No two players have the same value for an object.
- After the deal, the players, the objects and the values never change.
- Everyone holds exactly two objects at all times.
- Players take turns in order, one each in each of six rounds. Nobody loses a turn before their time is up, and nobody cuts the last call short while an offer is open.
- An object changes hands only when one holder has offered the swap and the other accepts it.
- An offer keeps the terms that were proposed. Only its responder accepts or refuses it, and only its proposer withdraws it.
- An offer lapses if either object changes hands. An offer that has closed never reopens, even if the objects come back.
- The verdict after a swap compares the trader's two hidden values exactly, and says only better, worse or equal.
- A finished game's result never changes.
- The winner is whoever's two objects add up to the most, by their own values. A tie is shared.

## Other rules
- A game has 2 to 8 players and 4 to 40 objects, no two with names that read alike. Values are whole numbers from 1 to 20.
- A turn is one offer, of one object for one, or a pass. A swap that's already on offer can't be offered again.
- Whoever made an offer can withdraw it, but doesn't get the turn back.
- After the last turn comes the last call. The game ends once no offer is open.
- The host picks a pace of two minutes or a day for each turn. Nothing happens by itself when that's up, but any other player may then skip the turn. The last call gets as long, and any player may then end it.
- Removing a player changes the invitation, so that the old one doesn't let them back in.
- The host can't leave a game, only call it off.
- Players in one game whose names read alike are numbered, as in "Sam (2)", and so is anyone who is called "You".
- Names of players or objects read alike if they differ only in case, spacing or invisible characters, apart from those that flags are made of. Characters that reverse text are left out of both.
- Any player of a finished game can start a rematch with the same collection, and hosts it. The others are offered a seat until it's dealt or called off, or its host removes someone.
- A hunch is junk (1 to 7), decent (8 to 13) or treasure (14 to 20). It can be changed until the end, and doesn't count toward the score.
- Every player sees every offer and its answer.
