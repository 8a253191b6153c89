# Through Colored Panes

A picture-guessing contest for two to four players. The server hides a picture of colored characters in colored noise. Players take turns sliding red, green and blue panes over it, each through a secret lens of their own, and race to name it.

## Run it

    stet build
    tmp/main --listen 127.0.0.1:9000

Add `--turn-time 20s` to change the 45 seconds that a turn may take, and `--rejoin-time 5m` to change the 2 minutes that a seat is held after a lost connection. Both take 1s to 1h. Each player connects with a line-by-line client, such as `nc 127.0.0.1 9000`, and types `join NAME`. When everyone's there, anyone types `start`.

## Play it

| Type | To |
|-|-|
| `join ann`, `join ann den` | sit at the main table, or at one that you name |
| `rejoin KEY` | take your seat back, from a new connection |
| `start` | begin a game |
| `red left 12`, `r l 12` | slide a pane by that many squares, on your turn |
| `pass` | leave the panes alone, on your turn |
| `guess crown` | name the picture, at any time, with three tries a round |
| `fold` | give up on this picture |
| `history` | list this round's moves, or in a break the last round's. What a rival guessed is shown only once the round is over |
| `color on`, `color off` | tint the board, if your terminal can |
| `pictures`, `look`, `help`, `quit` | list the 32 pictures, see the board again, read the rules, leave |

You see a mark only if some of its color passes every pane above it, and your lens. The board has six patches, three across and two down, and in each one pane wipes the noise away. A pane that your lens blocks shows you nothing, and may show a rival a great deal. Here red and green have found two points of a crown, and blue is hiding the middle from a yellow lens:

```
     RRRRRRRRRRRR
                             GGGGGGGGGGGG
                 BBBBBBBBBBBB
    +.....:.....:.....:.....:.....:.....:+
    | ./==)_..----/))/)\'''-|/o\\/(=-- _/|
    |' | |(-//\ _||\( =)-||= .|=_ |||-  _|
RGB |                              -     |
RGB |     o                       o    - |
RGB |     |\    o            -   /|      |
RGB |     | \  /o            \  / | /    |
RGB |(( -- //\ .o            \ /|/ //_/ _|
RGB |'''    _ .=_            ./.. .\||..o|
RGB |  )  --\-.               ../(( ))_' |
RGB |'=()) )=| =              = '||--_ __|
    |'_ //___ oo.=o  o_'o )o/o | /' / o- |
    |'(()- o) == =============='(-.|| | '|
    +.....:.....:.....:.....:.....:.....:+
Your lens is yellow. You have 3 guesses left.
The picture is worth 94. Turn 3 of 24: YOUR move.
```

A picture is worth 100, less 3 for each turn taken and 5 for each right answer so far. A round has up to 24 turns, and then a last call for guesses. A game has four rounds, or three for three players, and the highest total wins.

If you run out of time on two of your turns in a round, with no slide, pass or guess of yours accepted in between, you're out of that round, as if you had folded. You're warned after the first. A wrong guess keeps you in, on anyone's turn, but `look`, a refused move and a free guess don't. You keep your seat and your total, and begin the next round with no misses. So a player who sends nothing costs the others two turn times at most in a round. The server can't tell thinking from absence, though, and a slow player who keeps moving can still use every turn.

## If you lose your connection
You're given a key when you sit down, and told it again before each round. Keep it to yourself, since it's all that anyone needs to take your seat.

If your connection ends during a game, your seat is held for 2 minutes, with your total, lens and guesses. Play goes on as if you were silent, so your turns run out and a warning counts. Connect again and type `rejoin KEY` to be shown the totals and your board. The key also works if the server hasn't noticed the drop, and it then closes the old connection. If you're still away when the game ends you can win it, and then you leave.

**Closing your client during a game holds your seat too, so `quit` is the way to leave.** With no game on, either one leaves at once.

## Limits
- A picture is hidden from people, but not from programs. A short script can name it from the opening board.
- Anyone who knows a table's name can sit there, and one person can take two seats.
- The server holds 1,000 seats at most for players who are away. Beyond that, a player who loses their connection leaves at once.

## What's proved
**Seeing**
- The view that's worked out for a seat shows a mark exactly when some of its color passes every pane above it and that seat's lens. Every other square is a space, so taking the filtered marks away would change nothing in it.
- The stacking order of the panes never changes a view.
- The board that goes into a player's outbox, at the start of a round, after a slide, for `look` or on coming back, is drawn from their own seat's view and lens, whoever has left. The drawing itself is only tested.
- No two seats have the same lens. Each passes two of red, green and blue, except that at a table of four the seat that's due to open the round gets one that passes just one, even if its player has left. The lenses, the marks and the answer don't change during a round.

**Secrets**
- While a round is on, what goes into a player's outbox doesn't depend on a rival's lens, the words that rivals guessed, the answer, a later picture, or a mark that's filtered out. Take two tables that differ only in those, and let anyone join, leave, start, move, look, change color, drop, come back or run out of time at both. If each guess is right, wrong or repeated at both alike, and the player's own lens and view are the same, they get the same bytes and the same refusals.
- The same goes when anyone asks for `history`. A player who asks is shown their own guesses, so those have to be the same words at both tables. Nothing else that they're told depends even on those.
- The two tables also go on having the same panes, turns, deadlines, standings, totals and list of moves.
- What goes into a player's outbox never depends on a rival's key, in a round or out of one. Take two tables with the same game, or none, whose other players have different keys. Any of those steps, taken at both, gives that player the same bytes.

**Moving**
- Panes stay on the board. In a round only a slide moves one, and a slide is accepted exactly when it's that seat's turn and the pane has room. It moves the named pane by that many squares in that direction, and leaves the other two.
- A move is made once, from the seat of the player who asked. If it's refused, the game doesn't change, not even its clock, and nobody else hears of it. The same goes for looking, asking for `history` and changing color.
- A table admits a player exactly when it has no game on, a seat is free and nobody there has that name. The server also refuses a key as a name, which is only tested.
- Players are seated in the order that they sat down. Turns go round in that order, and skip just those who have scored or dropped out. A slide, a pass or a miss uses one turn, and nothing else does.

**The round's moves**
- A round's list begins empty. Each accepted move and each missed turn goes on its end, once. Nothing else changes it until the next round, whoever leaves, drops or comes back.
- `history` is answered exactly when a game is on. A line is worked out for each of those moves, in order, for the seat of the player who asked. What a line says, and putting the lines under their heading, are only tested.

**Scoring**
- In a round, a seat gets three guesses at most, and scores once at most. Only the third wrong guess puts it out. A right answer earns more than nothing, and less than every earlier one.
- A right answer adds the prize on offer to its player's total, and nothing else changes a total. The winners are those who stayed, and whom nobody who stayed has beaten.

**Waiting**
- A turn or a last call gets exactly one turn time, which no move or departure lengthens. The first check of the clock after its deadline ends it, unless a held seat ran out sooner and has to go first, and no earlier check does.
- A seat is waited for twice at most in a round, counting the last call, unless its own player moves. This is proved as a count that starts at two, drops with each wait, and can't be raised by anyone else.
- A missed turn is used up. It warns its player, in their outbox alone, or puts them out if they were warned already, and until the last call the clock puts out nobody else. Nobody is dealt in warned, and only a player's own accepted slide, pass or guess clears their warning, which it always does.
- Someone who leaves is out of that round and every later one, and a game with one player left is over.

**Coming back**
- Losing a connection and coming back change nothing in the game, not even its clock, and the player keeps their key and color setting. So neither gives a guess, a lens, points or time, or clears a warning, and the rules on waiting hold for a rival who's away.
- A table gives a seat to a new connection exactly when it's given that seat's key, and the time to come back hasn't run out. A seat has one connection at most, and nothing else changes which.
- The new connection's outbox then holds its greeting and nothing older. The others are told only if the player was away.
- A held seat is let go when its time has run out, just as if its player had quit, and deadlines are acted on in order. Otherwise it's only let go when the game ends, and the others are then told of that after the result. No seat is held without a game.

## Where the proofs stop
- They begin at one table, with a request that has been read and a player's name or key, and they end at that player's outbox. They say nothing of a call that panics.
- Except for keys, the proof about outboxes stops when the round ends. It says nothing of how long a reply takes. It's proved a step at a time, for each way that a table can change today, so a new way needs a proof of its own in src/room_secrecy.stet.
- It says what a player is told, and not what they could work out. A rival's slides hint at their lens. And one 64-bit seed makes a game's pictures, lenses and noise, by a generator that isn't meant to resist someone who sets out to recover the seed from the noise.

## What's only tested
- Drawing a view as text, in color or not. Generated boards, panes and lenses are compared with the spec's rule, square by square.
- That each connection acts under its own name and is sent its own outbox, with nothing secret added on the way, and that one whose seat was taken can't act, hear or leave.
- That keys are drawn at random, find their tables, and stop working when their players leave.
- Reading commands, the wording of the news, the unveiling and the welcome back, and the size of a prize.
- The wording of `history`, and that it names the right picture for each guess that a player may see. In generated games, every player's list is compared with the news that the table was told.
- Hiding the picture, that no one character gives it away, that no picture comes twice in a game, and that deals differ from one table to the next.
- That the clock is checked until nothing is due, and that a quiet connection is never closed during a game.
- That a lost connection's seat is held during a game, for `--rejoin-time` and up to the limit of 1,000, and is otherwise given up. Generated games with drops are compared with games in which those players sit silent.
- Finding a table by its name, players who act at the same moment or stop reading, and shutting down.

## What's checked as it runs
- A name's letters and length, a slide's distance, `--turn-time` and `--rejoin-time` are checked as they're read.
- That whoever acts at a table sits there is checked on every call, and so is any index or sum that isn't proved safe. A failure undoes that change to the tables.
