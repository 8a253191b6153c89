# Reviews

## 2027-01-07, at 0c59628
**No bug found.** All of this ran against the built server, on real sockets.

- 120 random games of two to four players, 30 at a time, were compared with a separate model: 315 rounds, 39,000 attempted moves, 3,400 rejoins, 171 quits and 5,300 calls of `history`. The news, turns, prizes, totals, winners and lists all matched. In 14,800 boards, plain and tinted, each square fitted one mark of one color under the spec's rule, and that was the unveiled color where one was shown.
- Odd input: case, tabs, CRLF, NUL and non-ASCII bytes, names of 16 and 17 letters, lines of 256 and 257 bytes, odd distances, a key typed as a name, `quit` with an immediate close, and times out of range.
- Clocks: a warning while away, a hold that runs out mid-round, a rejoin in a break, a whole table that never comes back, half a line left for over five minutes, a player who stops reading, and a restart during a game.
- Load: floods of blank lines and commands held up another table's reply by 4 ms at most. 3,000 connections that joined one table at once, or sent one key at once, didn't dislodge the player who was watching. With 1,000 full tables, a turn still ended on time. A full server refused newcomers and kept its players.

### For the owner to decide
README.md or NOTES.md names each of these. Each was seen, and could hurt a player.

1. **One stranger can turn off rejoining for everyone.** A script started 250 four-player games and closed their connections, which filled all 1,000 held seats in 0.2 s, with four connections open at a time. ann then dropped out of a real game. Her table was told `ann has left.`, and her key got `No seat is held for that key.` Doing it again every two minutes would keep the seats full. Should one address have a share of them?
2. **A script wins every round.** Some 15 lines that match the 32 pictures against an opening board named the picture in all 315 rounds, before any slide. That earns 100 each time. Is the game only for people who trust each other?
3. **A stranger can take over a waiting table.** While ann waited for bob, zed joined and typed `start`, and bob got `That table is in the middle of a game.` The default table is open to anyone. One person can also take several seats, each with its own lens and three guesses. Should tables be private?
4. **`history` doesn't show which pictures rivals have tried,** which its ticket asked for, until the round is over. This is the open question in NOTES.md. In a game's last round they're never shown, since `history` then gets `There's no game yet.`
5. **A player who's away when a round or a game ends never sees how it ended.** A rejoin in the break shows the totals, but not the answer or the lenses. Once the game is over, the key gets `No seat is held for that key.`, even for the winner.
6. **A late guess can be spent on the next game.** There's no break before a new game, so a guess that arrives just after someone's `start` costs one of the three for the new picture.

Not tried: recovering a game's seed from its noise, which README.md also names as a gap.
