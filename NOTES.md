# Notes

## Open questions about the spec
- **Is the picture covered by the noise, or mixed into it?** The spec says "beneath", but also that a mark is visible exactly when its color gets through. So no mark covers another: a square holds one mark at most, and the noise fills the squares that the picture leaves free.
- **What does a pane let through?** Here, only its own color, so where two panes overlap everyone sees nothing.
- **Which lens does a fourth player get?** Only three tints pass two of red, green and blue. So that no two seats see alike, at a table of four the player who opens a round gets a red, green or blue lens. Everyone opens one round.
- **Are players told a mark's color?** Not during a round. It would tell them what every pane would show, and nobody would need to slide one.
- **Does a guess have to wait for the player's turn?** Here it doesn't, so a rival can use what your move has just shown.
- **Must a picture be hidden from a program, or only from a person?** Here only from a person. There are 32 pictures, and most of the board is uncovered from the start, so a short script that tries each picture in each position names it before any slide. Stopping that would take another game, such as one whose pictures are bent afresh at each deal.
- **Must a table keep strangers out?** Here it doesn't. Anyone who knows its name can take a free seat and start a game, and one person can take two seats, for two lenses and six guesses. A password would keep out the strangers.
- **Must a deal stand up to someone who attacks its random numbers?** Here it needn't, so rule 4 is about what a player is told. The noise that they see comes from the same seed as the lenses and the pictures, by a generator that isn't cryptographic. Trying all of its 2^64 seeds would take one core over a century, and nobody has looked for a shortcut.

## Rules that must always hold
1. I see a mark exactly when some of its color passes through every pane above it and my lens.
2. The order in which the panes are stacked never changes what I see.
3. A mark that's filtered out looks exactly like an empty square.
4. Nobody is told my lens, my guesses or the answer while the round is on.
5. Nobody slides a pane out of turn or off the board, and a refused command costs me nothing.
6. Nobody gets more than three guesses at a picture or scores twice for it, and an earlier right answer always earns more than a later one.
7. A player who sends nothing costs me two turn times at most in a round, and one who leaves can't hold up my game.
8. I'm never put out of a round for silence unless I was warned and then missed my next turn too, with no slide, pass or guess accepted in between.

## Other rules
- A name, of a player or a table, is 1 to 16 letters or digits, and case is ignored.
- Nobody can join a game that has started, even after losing their connection to it.
- Players move in the order that they sat down, and the opening turn goes round from one round to the next.
- If the player who's due to open a round has left, the next one opens it. At a table of four the red, green or blue lens then goes to the empty seat, so nobody has it twice.
- Lenses are dealt afresh each round, and shown to everyone when it ends. No picture comes twice in a game.
- The noise uses the same characters as the pictures, and about as often, whichever picture is hidden.
- Each round begins with the three panes stacked in the middle. A slide that would cross the edge is refused, and the player keeps the turn.
- A pass uses up a turn, and so does running out of time. The last call is as long as a turn, and there are 10 seconds between rounds. The server notices a deadline up to a quarter of a second late.
- Everyone is told of a missed turn, but only the player who missed it is warned, even if they have no turn left to miss. The second miss uses up a turn like the first.
- A player who has named the picture, folded, used three guesses or been put out for silence takes no more turns in that round. The round ends when that's true of everyone.
- A guess is one word. Some pictures have other names too, such as `boat`. A word that names no picture, or a guess that the player has already made, is free.
- There's no break before a new game, so a guess that arrives after someone has typed `start` counts against the new picture.
- Everyone is told that a guess was right or wrong, but not what it was.
- A game goes on without a player who leaves, and ends when only one is left. Someone who has left can't win, and equal totals share the win.
- With `color on`, a square is tinted by the panes and the lens. Marks show their own colors only when the picture is unveiled.
- A connection is closed if it sends a line of over 256 bytes, or falls 64 KB behind in reading. So is one that's silent for 5 minutes before it sits down, or afterward for an hour and 25 turn times. Nobody is disconnected for silence during a game, so a player who passes that limit in one is let go when it ends.
- Nothing is saved, so stopping the server ends its games.
