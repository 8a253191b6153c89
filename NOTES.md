# Notes

## Open questions about the spec
- **Is the picture covered by the noise, or mixed into it?** The spec says "beneath", but also that a mark is visible exactly when its color gets through. So no mark covers another: a square holds one mark at most, and the noise fills the squares that the picture leaves free.
- **What does a pane let through?** Here, only its own color, so where two panes overlap everyone sees nothing.
- **Which lens does a fourth player get?** Only three tints pass two of red, green and blue. So that no two seats see alike, at a table of four the player who opens a round gets a red, green or blue lens. Everyone opens one round.
- **Are players told a mark's color?** Not during a round. It would tell them what every pane would show, and nobody would need to slide one.
- **Does a guess have to wait for the player's turn?** Here it doesn't, so a rival can use what your move has just shown.

## Rules that must always hold
1. I see a mark exactly when some of its color passes through every pane above it and my lens.
2. The order in which the panes are stacked never changes what I see.
3. A mark that's filtered out looks exactly like an empty square.
4. Nobody is told my lens, my guesses or the answer while the round is on.
5. Nobody slides a pane out of turn or off the board, and a refused command costs me nothing.
6. Nobody gets more than three guesses at a picture or scores twice for it, and an earlier right answer always earns more than a later one.
7. A player who goes quiet or leaves can't hold up my game.
