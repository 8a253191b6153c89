# Through Colored Panes

This program is a server for a picture-guessing contest, which two to four people play from their terminals. It hides a picture of colored characters in colored noise. The players take turns sliding red, green and blue panes over it to filter the noise out, and race to name it. Each looks through a secret lens of their own, so a move that helps you may help a rival more.

## Try a game
Build the server and start it. It prints `listening on 127.0.0.1:9000`, and runs until you stop it.

    stet build
    tmp/main --listen 127.0.0.1:9000

Open two more terminals, one for ann and one for bob. In each, connect with a line-by-line client:

    nc 127.0.0.1 9000

After the welcome, type these lines in order. Once the game has started, a turn runs out after 45 seconds.

| Who | Types | The reply begins |
|-|-|-|
| ann | `join ann` | `ann sits down. At the table: ann.` |
| bob | `join bob` | `bob sits down. At the table: ann, bob.` |
| ann | `start` | `If you lose your connection, type: rejoin 6ia7xjb2sv4r` |
| ann | `red left 12` | `ann slides red left 12.` |
| bob | `green right 12` | `bob slides green right 12.` |
| bob | `guess cat` | `bob guesses wrong, and has 2 guesses left.` |
| ann | `guess crown` | `ann names the picture, for 94 points!` |

Each player is shown their own board at the start, and again after each slide. In this deal, ann saw this after bob's slide:

```
bob slides green right 12.
     RRRRRRRRRRRR
                             GGGGGGGGGGGG
                 BBBBBBBBBBBB
    +.....:.....:.....:.....:.....:.....:+
    | ./==)_..----/))/)\'''-|/o\\/(=-- _/|
    |' | |(-//\ _||\( =)-||= .|=_ |||-  _|
RGB |                              -     |
RGB |     o                       o    - |
RGB |     |\    o            -   /|      |
RGB |     | \  /o            \  / | /    |
RGB |(( -- //\ .o            \ /|/ //_/ _|
RGB |'''    _ .=_            ./.. .\||..o|
RGB |  )  --\-.               ../(( ))_' |
RGB |'=()) )=| =              = '||--_ __|
    |'_ //___ oo.=o  o_'o )o/o | /' / o- |
    |'(()- o) == =============='(-.|| | '|
    +.....:.....:.....:.....:.....:.....:+
Your lens is yellow. You have 3 guesses left.
The picture is worth 94. Turn 3 of 24: YOUR move.
```

The letters above and beside the frame show where the panes are. Red and green have found two points of a crown, and blue is hiding the middle from ann's yellow lens.

**Some of this differs from one deal to the next:** the keys, the lenses, the picture and everything inside the frame. The last two replies depend on the picture, which is one of 32, so both guesses will usually be wrong. The panes' positions, the turns and the prize of 94 after two slides are the same every time.

The server takes two more options, and each can be from 1s to 1h. `--turn-time 20s` changes the 45 seconds that a turn may take, and `--rejoin-time 5m` changes the 2 minutes that a seat is held after a lost connection.

## How to play
Everyone sits down at one table, and then anyone there types `start`.

| Type | To |
|-|-|
| `join ann`, `join ann den` | sit at the main table, or at one that you name |
| `rejoin KEY` | take your seat back, from a new connection |
| `start` | begin a game |
| `red left 12`, `r l 12` | slide a pane by that many squares, on your turn |
| `pass` | leave the panes alone, on your turn |
| `guess crown` | name the picture, at any time, with three tries a round |
| `fold` | give up on this picture |
| `history` | list this round's moves, or in a break the last round's. What a rival guessed is shown only once the round is over |
| `color on`, `color off` | tint the board, if your terminal can |
| `pictures`, `look`, `help`, `quit` | list the 32 pictures, see the board again, read the rules, leave |

You see a mark only if some of its color passes every pane above it, and your lens. The board has six patches, three across and two down, and in each one pane wipes the noise away. A pane that your lens blocks shows you nothing, and may show a rival a great deal.

A picture is worth 100, less 3 for each turn taken and 5 for each right answer so far. A round has up to 24 turns, and then a last call for guesses. A game has four rounds, or three for three players, and the highest total wins.

If you run out of time on two of your turns in a round, with no slide, pass or guess of yours accepted in between, you're out of that round, as if you had folded. You're warned after the first. A wrong guess keeps you in, on anyone's turn, but `look`, a refused move and a free guess don't. You keep your seat and your total, and begin the next round with no misses. So a player who sends nothing costs the others two turn times at most in a round. The server can't tell thinking from absence, though, and a slow player who keeps moving can still use every turn.

## If you lose your connection
You're given a key when you sit down, and told it again before each round. Keep it to yourself, since it's all that anyone needs to take your seat.

If your connection ends during a game, your seat is held for 2 minutes, with your total, lens and guesses. Play goes on as if you were silent, so your turns run out and a warning counts. Connect again and type `rejoin KEY` to be shown the totals and your board, and in a break, how the round ended. The key also works if the server hasn't noticed the drop, and it then closes the old connection. If you're still away when the game ends you can win it, and then you leave.

**Closing your client during a game holds your seat too, so `quit` is the way to leave.** With no game on, either one leaves at once.

## Limits
- A picture is hidden from people, but not from programs. A short script can name it from the opening board.
- Anyone who knows a table's name can sit there, and one person can take two seats.
- A name is refused if it's a working key, or one with a character missing, added or changed. A key with two slips in it is taken for a name, and the table is told it.
- A table seats ten players at most in any ten seconds. A `join` beyond that is told to try again, but a `rejoin` never is.
- A table is told of each player's first ten drops in a game, and of their returns from those. At the eleventh it's told that it will hear of no more. The seat is still held, and the key still works.
- The server holds 1,000 seats at most for players who are away, and 100 at most for one address. Beyond that, a player who loses their connection leaves at once. Players behind one address, such as a router's or a proxy's, share its 100 seats. Each address is counted by itself, IPv6 included, so someone with ten addresses can still fill all 1,000.
- A full server keeps no room for a player whose seat it holds. If every connection is in use when they come back, they're told that the server is full before they can send their key.

## What's proved and what's tested
In short, the main rules of play at one table are proved, and the server around them is only tested.

- It's **proved** that a player sees just the marks that the panes and their lens let through, and that while a round is on they aren't told a rival's lens or key, or the words that a rival guessed. So are most of the rules on moving, scoring, waiting and coming back.
- It's **only tested** that commands are read correctly, that boards are drawn and news is worded correctly, and that each connection is sent what's meant for it. So are hiding the picture, drawing keys, and whether the limits stop a flood.
- The proofs are about what a player is told, and not about what they could work out from it.

`stet prove --thorough` checks the proofs, and `stet test --thorough --scripts` runs the tests. The rest of this page gives the details.

### What's proved
Here, what a player is *told* is the text that their table queues for them. Sending it is only tested.

**Seeing**
- A player's view shows a mark exactly when some of its color passes every pane above it and their lens. Every other square is a space, so a filtered mark looks just like an empty square.
- The stacking order of the panes never changes a view.
- Every board that a player is shown during play is drawn from their own view and lens, whoever has left. That's at the start of a round, after a slide, for `look` and on coming back. The drawing itself is only tested.
- No two seats have the same lens. A lens passes two of red, green and blue. At a table of four, the seat that's due to open the round gets a lens that passes just one, even if its player has left. The lenses, the marks and the answer don't change during a round.

**Secrets**
- While a round is on, a player is told nothing of a rival's lens, the words that rivals guessed, a later picture or a filtered mark. Of the answer, they're told only what their own view shows, and whether each guess was right, wrong or a repeat. This holds whoever joins, moves, looks, leaves, comes back or runs out of time.
- While a round is on, `history` shows a player no secret but their own guesses.
- No secret shows through the panes' positions, the turns, the deadlines, the totals or who's still in, beyond whether a guess was right, wrong or a repeat.
- What a player is told never depends on a rival's key, in a round or out of one.

**Moving**
- Panes stay on the board. In a round only a slide moves one, and a slide is accepted exactly when it's that seat's turn and the pane has room. It moves the named pane by that many squares in that direction, and leaves the other two.
- A move is made once, from the seat of the player who asked. If it's refused, the game doesn't change, not even its clock, and nobody else hears of it. Looking, asking for `history` and changing color also leave the game alone, and reach nobody else.
- A table admits a player exactly when it has no game on, a seat is free, nobody there has that name and it has seated fewer than ten in the last ten seconds. Rejoins and refused joins don't count, and it says that it's too busy only if it has no other reason to refuse. The server also refuses a name that's a key or nearly one, which is only tested.
- Players are seated in the order that they sat down. Turns go round in that order, and skip just those who have scored or dropped out. A slide, a pass or a miss uses one turn, and nothing else does.

**The round's moves**
- A round's list begins empty. Each accepted move and each missed turn adds one entry at its end. Nothing else changes it until the next round, whoever leaves, drops or comes back.
- The entry for a slide, a right answer or a missed turn says truly who did what. For a pass, a fold or a wrong guess that's only tested, and so is the news of it.
- `history` is answered exactly when a game is on. It has a line for each entry, in order. The wording and layout of the reply are only tested.

**Scoring**
- In a round, a seat gets three guesses at most, and scores once at most. A right answer earns more than nothing, and less than every earlier one.
- A first or second wrong guess leaves a player in the round (partly proved: see below).
- A right answer adds the prize on offer to its player's total, and nothing else changes a total. The winners are those who stayed, and whom nobody who stayed has beaten.

**Waiting**
- A turn or a last call gets exactly one turn time, which no move or departure lengthens. The clock never ends it early, and does end it at the first check after its deadline, once any held seat that ran out sooner has been let go.
- A player who makes no move is waited for twice at most in a round, counting the last call, whatever the others do.
- A missed turn is used up. Its player alone is warned, or is put out if they were warned already. Until the last call, the clock puts out nobody else.
- Nobody begins a round warned. A player's own accepted slide, pass or guess clears their warning, and nothing else does (partly proved: see below).
- Someone who leaves is out of that round and every later one, and a game with one player left is over.

**Coming back**
- If a player's seat is held, losing the connection and coming back in time change nothing in the game, not even its clock, and they keep their key and color setting. So neither gives a guess, a lens, points or time, or clears a warning, and the rules on waiting hold for a rival who's away.
- A table gives a seat to a new connection exactly when it's given that seat's key, and the time to come back hasn't run out. A seat has one connection at most, and nothing else changes which.
- The new connection is told its greeting and nothing older. In a break the greeting has the unveiling, and while a round is on it tells nothing of the answer or a rival's lens, beyond the player's own view.
- The others are told of a player's first ten drops in a game, and of their returns from those. They're told once more at the eleventh, and then of none until the next game. They aren't told when a key takes a seat whose player wasn't away.
- A held seat is let go when its time has run out, just as if its player had quit, and deadlines are acted on in order. Otherwise it's only let go when the game ends, and the others are then told of that after the result. No seat is held without a game.

### Where the proofs stop
- They begin at one table, with a request that has been read and a player's name or key, and they end with what each player is told. They say nothing of a call that panics.
- The two rules marked "partly proved" are proved of the code that makes each move. That a player's command runs that code, and does nothing more to them, is only tested.
- Secrecy is proved by showing that two tables which differ only in their secrets tell a player the same bytes. Except for keys, that stops when the round ends, and it says nothing of how long a reply takes. It covers each way that a table can change today, so a new way needs a proof of its own in src/room_secrecy.stet.
- The proof of secrecy says what a player is told, and not what they could work out. A rival's slides hint at their lens. And one 64-bit seed makes a game's pictures, lenses and noise, by a generator that isn't meant to resist someone who sets out to recover the seed from the noise.

### What's only tested
- A view is drawn as text correctly, in color or not. Generated boards, panes and lenses are compared with the spec's rule, square by square.
- Each connection acts under its own name and is sent what its table queued for it, with nothing secret added on the way. One whose seat was taken can't act, hear or leave.
- Keys are drawn at random, find their tables, and stop working when their players leave. A key with one slip in it is refused as a name, whatever the state of the table.
- The limits on joins and on news of drops are enough to keep a player from being flooded off, and an empty table starts afresh. Generated loops of comings and goings have to run out of news before they cut off a player who reads nothing, with color off. With color on, a stranger who starts and leaves game after game can still send a waiting player about 6 KB a second.
- Commands are read correctly, and the news, the unveiling and the welcome back are worded correctly. A prize has the right size, and a game has the right number of rounds.
- `history` is worded correctly, and names the right picture for each guess that a player may see. In generated games, every player's list is compared with the news that the table was told.
- The picture is hidden, and no one character gives it away. No picture comes twice in a game, and deals differ from one table to the next.
- The clock is checked until nothing is due, and a quiet connection is never closed during a game.
- A lost connection's seat is held during a game, for `--rejoin-time` and up to the limits of 1,000 in all and 100 for an address, and is otherwise given up. Generated games with drops are compared with games in which those players sit silent.
- A table is found by its name. The server copes with players who act at the same moment or stop reading, and shuts down cleanly.

### What's checked as it runs
- A name's letters and length, a slide's distance, `--turn-time` and `--rejoin-time` are checked as they're read.
- That whoever acts at a table sits there is checked on every call, and so is any index or sum that isn't proved safe. A failure undoes that change to the tables.
