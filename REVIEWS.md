# Reviews

## 2027-01-08, at 5a55838
Three bugs, all small. I found none in the rules of play, the verdicts, the scores or the hiding of values.

### What I tried
All on the built server, with the page in Chromium, apart from the long outages, which were simulated.
- A whole game of eight with 40 objects, a barrow, and accented, Hebrew, Arabic and HTML-like names. I added the scores up separately, and kept "Sitting this game out" open through to the results.
- Double clicks on Accept and Refuse with two offers waiting, on Skip and on hosting a game. Editing in two tabs, reloading a half-typed form, leaving, being removed, calling off, and a second rematch.
- A stranger's calls, numbers out of range, objects yet to arrive, huge ids and codes, look-alike names, and a list of 240 games of eight (0.1 s).
- Killing the server in mid-game, once for 70 seconds with the board open. Nothing was lost, and the board caught up.
- Mail that's down for 6 and 23 hours, refused addresses among good ones, and nine kinds of refusal from the relay.

### Bugs
1. **A turn's mail is dropped after one try if the relay isn't set up and answers with a plain 550.**
   - Input: deal a game at a day a turn, while the relay answers `RCPT TO` with `550 relay not permitted`, as one that wants a login may. A second later, have it accept mail again.
   - Right answer: the first player gets their mail. README.md and NOTES.md say that while mail is down or isn't set up, each turn's mail is tried again for its day.
   - What it did: it logged "gave up … after 1 tries". Nothing came in 13 minutes or after a restart, though the next turn's mail did. So that player can be skipped without ever hearing that it was their turn. `552 5.2.2 Mailbox full` does the same. After `554 5.7.1 Relay access denied` and the six other refusals, the mail came within five minutes.
2. **With five or more players, the list of values can give two rivals the same heading.**
   - Input: deal to Ann, Bo, Cy and two players called Christopher Williamson. Open Ann's board in a window 1280 pixels wide.
   - Right answer: the headings can be told apart. NOTES.md says that players whose names read alike are numbered, and this list is where you read what a rival wants.
   - What it did: both columns are headed "Christopher Willia…", with the "(2)" cut off. The stalls have the names in full. It's the same in the results.
3. **A player can have no name at all.**
   - Input: join with a name that's only U+202E, the character that reverses text, and play a game.
   - Right answer: "Enter a name of up to 100 characters.", as for a name that's only a no-break or zero-width space.
   - What it did: it accepted the name. Rivals see a stall with no name, and "'s turn". A name that's only U+3164, which is invisible, is accepted too.

### For the owner to decide
These are gaps that README.md or NOTES.md names, and one choice that could cost a host some typing. I saw each one.
- **The objects that sit out aren't named until round 5 if there's a barrow,** which is the default. With 24 objects and two players, the section had only the number 14 through round 4. So the ticket's friends still ask what became of the Bicycle for most of the game. This is the open question in NOTES.md. The secret that it protects is already weak where nothing sits out: with seven objects and three players, anyone who saw the lobby knows which one is to come.
- **A second account at the table is sent all of its owner's values.** The host sees only the name that it chose, so looking at who has joined is little defense.
- **A turn's time runs while the server is down.** After three minutes down, a rival could at once skip a player who'd had no chance to move.
- **"Or borrow a list from" replaces a typed collection without asking,** and Undo doesn't bring it back.

## 2027-01-08, a second look, at c05ac1e
Three bugs, all on the page. In the first two, a click makes a move that the player didn't mean and can't take back. I found none in the server's rules or the hiding of values. The code hasn't changed since the review above, so its three still stand.

### What I tried
All on the built server, with the page in Chromium.
- Clicks and keys that land just after a rival's move. Back and Forward between games, with objects picked. Nine tabs of one game, sorting and noting a hunch while objects arrive, and a move and a hunch while offline.
- Two people sharing a browser, with Back and a half-typed form after signing out. Disabling a player whose board is open. Inviting an address that has joined, and joining with one that's invited.
- Eight players on phones 320 and 390 pixels wide, and one on its side. Plain HTTP under a name in HOSTS. Objects called `__proto__` and `constructor`.
- Data saved by the builds at 072a1e0 and 19c025b, with games waiting, in play and finished. All of it carried over. The server refused to start on a log that was cut short or missing, or that another server had open.
- Mail through a relay, with emoji, Persian and header-like names for the game, and accented addresses. Two players whose mail was deferred or hung didn't hold up anyone else's.
- I couldn't try `out/backup` or the Dockerfile, since this copy of Stet lacks the tool that writes them.

### Bugs
1. **Pressing "Skip their turn" a moment too late passes your own turn.**
   - Input: Ann, Bo and Cy play in that order, and Ann's two minutes run out, so Bo and Cy both get the button. Cy presses it. Bo, in a window 1280 pixels wide, clicks the middle of his a twentieth of a second later.
   - Right answer: Ann is skipped once, and it's Bo's turn. He never chose to pass, and NOTES.md says that nobody loses a turn before their time is up. Two people reaching for that button together is ordinary play.
   - What it did: "Pass" had appeared under his pointer, and took the click, so he lost one of his six turns. That happened at each of five gaps from 0.05 to 1 second. It also happens with two players, when the late one moves just before the click. At 390 pixels the one click that I tried missed "Pass".
2. **Pressing "Accept" as that offer is withdrawn accepts a different one.**
   - Input: Bo has two offers open to Ann, Camera for her Globe and then Spoon for her Alarm clock. She points at the first one's "Accept". He withdraws it, and her click lands a twentieth of a second later.
   - Right answer: no swap, since the offer that she meant has gone. She had no time to see the other take its place, let alone agree to it.
   - What it did: the second offer moved up, with its "Accept" on the same spot, and her Alarm clock was swapped for the Spoon. It's the same at 390 and 1280 pixels, at gaps up to 0.3 seconds, which is the longest I tried, and when the offers are from two rivals. A player who can see her reach for the button could do it on purpose.
3. **A game's name can turn the page's own words backwards.** This one is small.
   - Input: name a game U+202E followed by "Friday", and play it to the end.
   - Right answer: the sentence after the name reads forwards, as it does after a player's or an object's name with that character.
   - What it did: the results say ".gnola lla detnaw uoy tahw s'ereH .revo si yadirF". A game whose name is only U+202E or U+3164 is accepted too.

### For the owner to decide
I saw each of these. The first two are gaps that NOTES.md names.
- **A rival can be shown as "You".** The invisible characters that flags are made of count as a difference even where there's no flag. With U+E0061 after "You" or "Ann", a player isn't numbered, so Ann's board had two stalls and two columns headed "You". A collection can have two Spoons in the same way.
- **Removing anyone from a rematch splits the friends up.** Ann and Bo were waiting at her rematch, and she removed a stranger. Cy then pressed "Play again", and got a table of his own, with no word of theirs.
- **A newcomer can take a seated player's name.** Sam had a seat, and another Sam with an older account joined. The first became "Sam (2)", and the newcomer "Sam". A host who removes "Sam (2)" as the extra one removes the friend.
- **On a phone, the end of the game can go unnoticed.** A player who was reading the list of values is left looking at the ledger, with the winner more than a screen above, and no notice.
