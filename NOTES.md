# Notes

## Rules that must always hold
1. I see a mark exactly when some of its color passes through every pane above it and my lens.
2. The order in which the panes are stacked never changes what I see.
3. A mark that's filtered out looks exactly like an empty square.
4. Nobody is told my lens, my guesses or the answer while the round is on, not even on coming back.
5. Nobody slides a pane out of turn or off the board.
6. A refused command costs me nothing, and nor does asking for `history`. Asking gains me no time and doesn't clear my warning, and nobody else hears of it.
7. Nobody gets more than three guesses at a picture or scores twice for it, and an earlier right answer always earns more than a later one.
8. A rival who's away costs me no more time than one who sends nothing, which is two turn times at most in a round. One who leaves can't hold up my game.
9. I'm never put out of a round for silence unless I was warned and then missed my next turn too, with no slide, pass or guess accepted in between.
10. Nobody else is ever told my key. Nobody sees or plays from my seat without it, and only one connection has my seat at a time.
11. Dropping and coming back in time, however often, leaves the game just as if I had sat silent. It never gives me a guess, a new lens, points or time, and never clears my warning.
12. `history` has each of the round's moves once, in the order that they were made, including any made while I was away.
13. However often others come and go, they can't flood me off the server.
14. No other address can, by itself, keep my seat from being held.

## Other rules
These are the rules that neither SPEC.md nor README.md gives.

### The board
- No mark covers another. A square holds one mark at most, and the noise fills the squares that the picture leaves free.
- The noise uses the same characters as the pictures, and about as often, whichever picture is hidden.
- A pane passes only its own color, so where two panes overlap everyone sees nothing.
- Each round begins with the three panes stacked in the middle. Lenses are dealt afresh for it, and shown to everyone when it ends.
- Marks show their own colors only when the picture is unveiled, since a mark's color would tell a player what every pane would show. Until then, `color on` tints a square by the panes and the lens.

### Turns and guesses
- The opening turn goes round the table from one round to the next. If the player who's due to open has left, the next one opens.
- A player who has named the picture, folded, used three guesses or been put out for silence is done with that round, which ends when everyone is.
- There are 10 seconds between rounds. There's no break before a new game, so a guess that arrives after someone has typed `start` counts against the new picture.
- The server notices a deadline up to a quarter of a second late.
- Everyone is told of a missed turn. Its player is warned even if they have no turn left to miss.
- A guess is one word. Some pictures have other names too, such as `boat`. A word that names no picture, or a guess that the player has already made, is free.

### Names, keys and connections
- A name, of a player or a table, is 1 to 16 letters or digits. A key is 12 of them. Case is ignored in both.
- Each player who sits down gets a new key, which can't be worked out from other keys, names or boards, and doesn't come from a game's seed. Before a round, it's told on the line above the heading.
- A player's name that's a key, or nearly one, is refused with advice to type `rejoin KEY`. That comes before any other refusal.
- A seating stops counting toward a table's ten exactly ten seconds later.
- A mistyped key and an expired one get the same refusal, and a seated player's `rejoin KEY` is refused whatever the key. A `join` or `rejoin` with the wrong number of words gets advice, seated or not. Nobody else hears of a refusal.
- A connection is closed if it sends a line of over 256 bytes, or falls 64 KB behind in reading. So is one that's silent for 5 minutes before it sits down, or afterward for an hour and 25 turn times. A player who passes that limit during a game is let go when it ends.
- Nothing is saved, so stopping the server ends its games, and its keys.

### Losing a connection, and coming back
- A seat is held in the breaks between rounds too, and when it's the server that closed the connection, and even if the whole table is away. A player who's away is dealt into the next round.
- `--rejoin-time` is counted afresh from each drop. If it runs out at the same moment as the game's deadline, the game's counts first.
- A held seat counts against the address of the connection that was lost, until it's taken back or let go. A key works from any address.
- A player's leaving is announced even when their drops no longer are.
- The welcome back gives the round (in a break, the one that has just ended) and the totals of those who haven't left, then what `look` shows, and then the player's warning, if they have one and are still in the round. In a break, the unveiling comes just before `The next round begins shortly.`, in the form that the table is told and the player's own color setting.
- A key takes a seat from an open connection with or without a game on. That connection is told why it's closed, and it doesn't count as a drop.

### The round's moves
- `history` lists the moves under `Moves in round 1:`, or says `No moves yet in round 1.` Free guesses and `Time is up.` aren't moves.
- A guess that the player may see reads `ann guesses crown, which is wrong.` or `ann guesses crown, and earns 94.`, with the name that `pictures` lists. They may always see their own, including a right answer. Being done with the picture doesn't show them a rival's.
- Every other move, and a guess that they may not see, has the line that the table was told at the time, with no board, warning or blank line.
- With no seat, or no game on, `history` gets the same refusal as `look`. A game's last round has no break, so it can't be listed once it's over.
