# Reviews

## 2027-01-08, at 5a55838
Three bugs, all small. I found none in the rules of play, the verdicts, the scores or the hiding of values.

### What I tried
All on the built server, with the page in Chromium, apart from the long outages, which were simulated.
- A whole game of eight with 40 objects, a barrow, and accented, Hebrew, Arabic and HTML-like names. I added the scores up separately, and kept "Sitting this game out" open through to the results.
- Double clicks on Accept and Refuse with two offers waiting, on Skip and on hosting a game. Editing in two tabs, reloading a half-typed form, leaving, being removed, calling off, and a second rematch.
- A stranger's calls, numbers out of range, objects yet to arrive, huge ids and codes, look-alike names, and a list of 240 games of eight (0.1 s).
- Killing the server in mid-game, once for 70 seconds with the board open. Nothing was lost, and the board caught up.
- Mail that's down for 6 and 23 hours, refused addresses among good ones, and nine kinds of refusal from the relay.

### Bugs
1. **A turn's mail is dropped after one try if the relay isn't set up and answers with a plain 550.**
   - Input: deal a game at a day a turn, while the relay answers `RCPT TO` with `550 relay not permitted`, as one that wants a login may. A second later, have it accept mail again.
   - Right answer: the first player gets their mail. README.md and NOTES.md say that while mail is down or isn't set up, each turn's mail is tried again for its day.
   - What it did: it logged "gave up … after 1 tries". Nothing came in 13 minutes or after a restart, though the next turn's mail did. So that player can be skipped without ever hearing that it was their turn. `552 5.2.2 Mailbox full` does the same. After `554 5.7.1 Relay access denied` and the six other refusals, the mail came within five minutes.
2. **With five or more players, the list of values can give two rivals the same heading.**
   - Input: deal to Ann, Bo, Cy and two players called Christopher Williamson. Open Ann's board in a window 1280 pixels wide.
   - Right answer: the headings can be told apart. NOTES.md says that players whose names read alike are numbered, and this list is where you read what a rival wants.
   - What it did: both columns are headed "Christopher Willia…", with the "(2)" cut off. The stalls have the names in full. It's the same in the results.
3. **A player can have no name at all.**
   - Input: join with a name that's only U+202E, the character that reverses text, and play a game.
   - Right answer: "Enter a name of up to 100 characters.", as for a name that's only a no-break or zero-width space.
   - What it did: it accepted the name. Rivals see a stall with no name, and "'s turn". A name that's only U+3164, which is invisible, is accepted too.

### For the owner to decide
These are gaps that README.md or NOTES.md names, and one choice that could cost a host some typing. I saw each one.
- **The objects that sit out aren't named until round 5 if there's a barrow,** which is the default. With 24 objects and two players, the section had only the number 14 through round 4. So the ticket's friends still ask what became of the Bicycle for most of the game. This is the open question in NOTES.md. The secret that it protects is already weak where nothing sits out: with seven objects and three players, anyone who saw the lobby knows which one is to come.
- **A second account at the table is sent all of its owner's values.** The host sees only the name that it chose, so looking at who has joined is little defense.
- **A turn's time runs while the server is down.** After three minutes down, a rival could at once skip a player who'd had no chance to move.
- **"Or borrow a list from" replaces a typed collection without asking,** and Undo doesn't bring it back.
