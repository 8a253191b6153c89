# Through Colored Panes

A picture-guessing contest for two to four players. The server hides a picture of colored characters in colored noise. Players take turns sliding red, green and blue panes over it, each through a secret lens of their own, and race to name it.

## Run it

    stet build
    tmp/main --listen 127.0.0.1:9000

Add `--turn-time 20s` to change the 45 seconds that a turn may take. Each player connects with a line-by-line client, such as `nc 127.0.0.1 9000`, and types `join NAME`. When everyone's there, anyone types `start`.

## Play it

| Type | To |
|-|-|
| `join ann`, `join ann den` | sit at the main table, or at one that you name |
| `start` | begin a game |
| `red left 12`, `r l 12` | slide a pane by that many squares, on your turn |
| `pass` | leave the panes alone, on your turn |
| `guess crown` | name the picture, at any time, with three tries a round |
| `fold` | give up on this picture |
| `color on`, `color off` | tint the board, if your terminal can |
| `pictures`, `look`, `help`, `quit` | list the 32 pictures, see the board again, read the rules, leave |

You see a mark only if some of its color passes every pane above it, and your lens. The board has six patches, three across and two down, and in each one pane wipes the noise away. A pane that your lens blocks shows you nothing, and may show a rival a great deal. Here red and green have found two points of a crown, and blue is hiding the middle from a yellow lens:

```
     RRRRRRRRRRRR
                             GGGGGGGGGGGG
                 BBBBBBBBBBBB
    +.....:.....:.....:.....:.....:.....:+
    | ./==)_..----/))/)\'''-|/o\\/(=-- _/|
    |' | |(-//\ _||\( =)-||= .|=_ |||-  _|
RGB |                              -     |
RGB |     o                       o    - |
RGB |     |\    o            -   /|      |
RGB |     | \  /o            \  / | /    |
RGB |(( -- //\ .o            \ /|/ //_/ _|
RGB |'''    _ .=_            ./.. .\||..o|
RGB |  )  --\-.               ../(( ))_' |
RGB |'=()) )=| =              = '||--_ __|
    |'_ //___ oo.=o  o_'o )o/o | /' / o- |
    |'(()- o) == =============='(-.|| | '|
    +.....:.....:.....:.....:.....:.....:+
Your lens is yellow. You have 3 guesses left.
The picture is worth 94. Turn 3 of 24: YOUR move.
```

A picture is worth 100, less 3 for each turn taken and 5 for each right answer so far. A round has up to 24 turns, and then a last call for guesses. A game has four rounds, or three for three players, and the highest total wins.

If you run out of time on two of your turns in a round, with no slide, pass or guess of yours accepted in between, you're out of that round, as if you had folded. You're warned after the first. A wrong guess keeps you in, on anyone's turn, but `look`, a refused move and a free guess don't. You keep your seat and your total, and begin the next round with no misses. So a player who sends nothing costs the others two turn times at most in a round. The server can't tell thinking from absence, though, and a slow player who keeps moving can still use every turn.

## What's proved
- The view that's worked out for a seat shows a mark exactly when some of its color passes every pane above it and that seat's lens. Every other square is a space, so taking the filtered marks away would change nothing in it.
- The stacking order of the panes never changes a view.
- Panes stay on the board. In a round only a slide moves one, and a slide is accepted exactly when it's that seat's turn and the pane has room.
- A move or a guess that the game refuses changes nothing, not even its clock.
- In a round, a seat gets three guesses at most, and scores once at most. A right answer earns more than nothing, and less than every earlier one.
- The turn never rests with a seat that has scored or dropped out.
- A missed turn is used up. It marks its player as warned, or puts them out if they already were, and until the last call the clock puts out nobody else. Nobody is dealt in warned, and only a player's own accepted slide, pass or guess clears their warning, which it always does.

## What's only tested
- Drawing a view as text, in color or not, and sending it to the right player.
- That lenses, guesses and the answer stay secret until the round ends.
- Reading commands, dealing lenses, hiding the picture, the totals over a game and its winner.
- That a warning is sent to its player alone, and that a silence costs two turn times at most in a round.
- Deadlines, leaving, players who act at the same moment or stop reading, and shutting down.
