# Notes

## Rules that must always hold
1. I see a mark exactly when some of its color passes through every pane above it and my lens.
2. The order in which the panes are stacked never changes what I see.
3. A mark that's filtered out looks exactly like an empty square.
4. Nobody is told my lens, my guesses or the answer while the round is on.
5. Nobody slides a pane out of turn or off the board, and a refused command costs me nothing.
6. Nobody gets more than three guesses at a picture or scores twice for it, and an earlier right answer always earns more than a later one.
7. A player who sends nothing costs me two turn times at most in a round, and one who leaves can't hold up my game.
8. I'm never put out of a round for silence unless I was warned and then missed my next turn too, with no slide, pass or guess accepted in between.
9. Nobody else is ever told my key. Nobody sees or plays from my seat without it, and only one connection has my seat at a time.
10. Dropping and coming back in time, however often, leaves the game just as if I had sat silent. It never gives me a guess, a new lens, points or time, and never clears my warning.
11. A rival who's away costs me no more time than a silent one.
12. `history` has each of the round's moves once, in the order that they were made, including any made while I was away.
13. Asking for `history` costs me nothing and gains me no time. It doesn't clear my warning, and nobody else hears of it.
14. However often others come and go, they can't flood me off the server.
15. No other address can, by itself, keep my seat from being held.
16. Coming back never shows me the answer or a rival's lens while the round is on.

## Other rules
- No mark covers another. A square holds one mark at most, and the noise fills the squares that the picture leaves free.
- A pane passes only its own color, so where two panes overlap everyone sees nothing.
- A lens passes two of red, green and blue. There are only three of those, so at a table of four the player who opens a round gets a red, green or blue lens. Everyone opens one round.
- Players aren't told a mark's color during a round, since that would tell them what every pane would show.
- A guess needn't wait for the player's turn, so a rival can use what your move has just shown.
- A picture is hidden from people, but not from programs. A short script that tries each of the 32 pictures in each position names it before any slide.
- Anyone who knows a table's name can take a free seat there and start a game. One person can take two seats, for two lenses and six guesses.
- A deal needn't stand up to someone who attacks its random numbers, so rule 4 is about what a player is told. The noise, the lenses and the pictures come from one 64-bit seed, by a generator that isn't cryptographic. Keys don't come from it.
- A name, of a player or a table, is 1 to 16 letters or digits, and case is ignored.
- `join` never enters a game that has started. Only `rejoin` does.
- A table seats ten players at most in any ten seconds, and a seating stops counting exactly ten seconds later. Any other refusal of a `join` comes first. Rejoins and refused joins don't count, and a table that empties starts afresh.
- Players move in the order that they sat down, and the opening turn goes round from one round to the next.
- If the player who's due to open a round has left, the next one opens it. At a table of four the red, green or blue lens then goes to the empty seat, so nobody has it twice.
- Lenses are dealt afresh each round, and shown to everyone when it ends. No picture comes twice in a game.
- The noise uses the same characters as the pictures, and about as often, whichever picture is hidden.
- Each round begins with the three panes stacked in the middle. A slide that would cross the edge is refused, and the player keeps the turn.
- A pass uses up a turn, and so does running out of time. The last call is as long as a turn, and there are 10 seconds between rounds. The server notices a deadline up to a quarter of a second late.
- Everyone is told of a missed turn, but only the player who missed it is warned, even if they have no turn left to miss. The second miss uses up a turn like the first.
- A player who has named the picture, folded, used three guesses or been put out for silence takes no more turns in that round. The round ends when that's true of everyone.
- A guess is one word. Some pictures have other names too, such as `boat`. A word that names no picture, or a guess that the player has already made, is free.
- There's no break before a new game, so a guess that arrives after someone has typed `start` counts against the new picture.
- Everyone is told that a guess was right or wrong, but not what it was. Only `history` shows that.
- A game goes on without a player who leaves, and ends when only one is left. Someone who has left can't win, and equal totals share the win.
- With `color on`, a square is tinted by the panes and the lens. Marks show their own colors only when the picture is unveiled.
- A connection is closed if it sends a line of over 256 bytes, or falls 64 KB behind in reading. So is one that's silent for 5 minutes before it sits down, or afterward for an hour and 25 turn times. Nobody is disconnected for silence during a game, so a player who passes that limit in one is let go when it ends.
- Nothing is saved, so stopping the server ends its games, and its keys.

### Losing a connection, and coming back
- Each player who sits down gets a new key of 12 letters or digits, which can't be worked out from other keys, names or boards. Case is ignored. They're told it on sitting down, and on the line above each round's heading. It works until they leave the table.
- `join KEY`, a likely slip for `rejoin KEY`, is refused while that key holds a seat. It would show the key to a whole table, against rule 9. So is a player's name that's such a key with one character missing, added or changed. That refusal comes first, whatever the state of the table. `rejoin` needs the exact key.
- During a game, which includes the breaks between rounds, a player whose connection ends in any way but `quit` is away, even if the server closed it. With `quit`, or with no game on, the player leaves at once.
- The others are told of each player's first ten drops in a game, and of their returns from those. At the eleventh they're told that the player keeps losing the connection, and then nothing of that player's drops or returns until the next game. The seat is still held, the key still works, and leaving is still announced.
- A player who's away keeps their seat, total, lens, guesses, standing, warning and color setting, and is treated as silent: their turns run out, their warning counts though they can't see it, and they're dealt into the next round.
- A player who has been away for `--rejoin-time` at a stretch leaves, as if they had typed `quit` then. If the game's deadline falls at about the same time, the earlier one counts first, and the game's on a tie.
- Seats are held even if the whole table is away. Whoever is away when the game ends can still win, and leaves just after the result.
- The server holds 1,000 seats at most for players who are away, and 100 at most for one address, going by the connection that was lost. Beyond either, a player who loses their connection leaves at once. A seat stops counting once it's taken back or let go, and a key works from any address.
- `rejoin KEY`, on a connection with no seat, takes the seat. The player is told the round (in a break, the one that has just ended) and the totals of those who haven't left, then what `look` shows, and then their warning, if they have one and are still in the round. In a break, the unveiling comes just before `The next round begins shortly.`, in the form that the table is told and the player's own color setting. No other missed news is replayed.
- The key also works while the old connection is open, with or without a game on. That connection is told so and closed. From then on nothing it sends counts, it hears no more, and its ending changes nothing. The others are told nothing, and it doesn't count as a drop.
- A mistyped key and an expired one get the same refusal. A seated player's `rejoin KEY` is refused whatever the key. As with `join`, a line with the wrong number of words gets advice, seated or not. Nobody else hears of a refusal.

### The round's moves
- `history` lists the round's slides, passes, guesses, folds and missed turns, oldest first, under `Moves in round 1:`, or says `No moves yet in round 1.` Refused moves, free guesses, `Time is up.` and comings and goings aren't listed. The moves of someone who has left stay.
- A guess reads `ann guesses crown, which is wrong.` or `ann guesses crown, and earns 94.`, with the name that `pictures` lists. Every other move has the line that the table was told, with no board, warning or blank line.
- While the round is on, only the player's own guesses read that way, even if they're done with the picture. That includes their right answer, which tells them nothing new. A rival's guess has the line that the table was told at the time: `ann guesses wrong, and has 2 guesses left.` or `ann names the picture, for 94 points!`
- In a break it lists the round that has just ended, with everyone's guesses named, and each new round begins with an empty list.
- With no seat, or no game on, it's refused just as `look` is. A game's last round has no break, so it can't be listed once it's over.
