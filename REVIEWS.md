# Reviews

## 2027-01-07, at 0c59628
**No bug found.** All of this ran against the built server, on real sockets.

- 120 random games of two to four players, 30 at a time, were compared with a separate model: 315 rounds, 39,000 attempted moves, 3,400 rejoins, 171 quits and 5,300 calls of `history`. The news, turns, prizes, totals, winners and lists all matched. In 14,800 boards, plain and tinted, each square fitted one mark of one color under the spec's rule, and that was the unveiled color where one was shown.
- Odd input: case, tabs, CRLF, NUL and non-ASCII bytes, names of 16 and 17 letters, lines of 256 and 257 bytes, odd distances, a key typed as a name, `quit` with an immediate close, and times out of range.
- Clocks: a warning while away, a hold that runs out mid-round, a rejoin in a break, a whole table that never comes back, half a line left for over five minutes, a player who stops reading, and a restart during a game.
- Load: floods of blank lines and commands held up another table's reply by 4 ms at most. 3,000 connections that joined one table at once, or sent one key at once, didn't dislodge the player who was watching. With 1,000 full tables, a turn still ended on time. A full server refused newcomers and kept its players.

### For the owner to decide
README.md or NOTES.md names each of these. Each was seen, and could hurt a player.

1. **One stranger can turn off rejoining for everyone.** A script started 250 four-player games and closed their connections, which filled all 1,000 held seats in 0.2 s, with four connections open at a time. ann then dropped out of a real game. Her table was told `ann has left.`, and her key got `No seat is held for that key.` Doing it again every two minutes would keep the seats full. Should one address have a share of them?
2. **A script wins every round.** Some 15 lines that match the 32 pictures against an opening board named the picture in all 315 rounds, before any slide. That earns 100 each time. Is the game only for people who trust each other?
3. **A stranger can take over a waiting table.** While ann waited for bob, zed joined and typed `start`, and bob got `That table is in the middle of a game.` The default table is open to anyone. One person can also take several seats, each with its own lens and three guesses. Should tables be private?
4. **`history` doesn't show which pictures rivals have tried,** which its ticket asked for, until the round is over. This is the open question in NOTES.md. In a game's last round they're never shown, since `history` then gets `There's no game yet.`
5. **A player who's away when a round or a game ends never sees how it ended.** A rejoin in the break shows the totals, but not the answer or the lenses. Once the game is over, the key gets `No seat is held for that key.`, even for the winner.
6. **A late guess can be spent on the next game.** There's no break before a new game, so a guess that arrives just after someone's `start` costs one of the three for the new picture.

Not tried: recovering a game's seed from its noise, which README.md also names as a gap.

## 2027-01-07, second review, at 31777a7
**One bug found.** It takes a deliberate flood, and ordinary play showed none. All of this ran against the built server, on real sockets.

### Bug: a player who keeps dropping and coming back can knock a rival off the server
- **Input.** With `--turn-time 5s`, ann and bob start a game and ann passes. Her client reads steadily at 125 KB a second (a 1 Mbit/s link), and passes as soon as it's her move. bob closes his connection, connects, sends `rejoin KEY`, waits for `Welcome back`, and repeats. With one connection at a time, he did that about 11,000 times a second.
- **Right answer.** ann stays connected and takes her turns, as she did when bob sat silent. Rule 10 in NOTES.md says that dropping and coming back, "however often, leaves the game just as if I had sat silent".
- **What happened.** ann was sent nothing but `bob has lost the connection.` and `bob is back.`, and within 5 seconds got `You fell too far behind. Goodbye.` Her next turn ran out, so bob's `history` had `ann runs out of time.` where the silent game had `ann passes.` Both runs went that way. With the default times, a reader at 100 KB a second was cut off in 3 seconds.
- **A stranger can do it too, before a game.** While ann waited at a table, zed repeated `join zed TABLE` and `quit`. She was cut off in 4 seconds and lost her seat: her key got `No seat is held for that key.`
- **Its limits.** The flood has to outrun the player's link. She wasn't cut off at 500 rejoins a second, or when she read at the loopback's full speed. In a game her seat is held. NOTES.md does say that a connection 64 KB behind is closed, but here someone else decides that she falls behind.

### For the owner to decide
These follow the six above. Each was seen.

7. **A slightly wrong `join KEY` gives the seat away.** ann dropped, and typed `join` for `rejoin` with her key's last character missing. The main table was told the other 11 as her name. zed, who was waiting there, tried the endings and took her seat, which needs 36 tries at most. It takes two slips at once. Should a name that's nearly a key be refused too?
8. **`join KEY` gets the wrong advice when the game is at the main table.** The reply is `That table is in the middle of a game. Try another: join NAME TABLE`, and not the one that says to type `rejoin KEY`. The key stays secret, but the player is sent elsewhere while their two minutes run.
9. **A full server keeps no room for a player whose seat it holds.** One address filled all 14,936 connections, sending a blank line on each. ann dropped, that address took her place, and she got `The server is full. Try again later.` before she could send her key.

### What else was tried
- Real clocks: 150 tables for four minutes, with `--turn-time 1s --rejoin-time 3s`, and players who fell silent, dropped, quit and started again at random. In 1,214 games, with 8,088 missed turns, 2,476 last calls, 1,743 breaks and 981 holds that ran out, every deadline and warning was right. Afterward the server still held exactly 1,000 seats. A server paused for 8 seconds charged nobody a missed turn.
- Long use and size: one connection played 20,000 short games, and the server stayed under 4 MB. No opening board came twice, and the pictures and lenses came evenly. With 14,936 tables, a reply took about 1 ms at worst, and 70 ms as all the rest dropped at once.
- Bursts: 10,000 connections that joined and quit at once, or rejoined and dropped at once, didn't dislodge a player who read at full speed.
- Input: first lines that look like HTTP or TLS, a real HTTP request, telnet's negotiation, a byte order mark, a backspace, a command sent a byte at a time amid news, names such as `quit` and `your`, a port in use, and commands followed at once by a close, a half-close or a reset. Two kinds of `quit` count as a drop, which does little harm: one with no newline, and one behind 60 `help`s whose sender has already gone.

Still not tried: recovering a game's seed. I saw no way short of trying all 2^64, and a script can already name the picture without it.
