// These tests run the real main on a simulated network and clock, so a wait takes no time and a
// race can be repeated.
import net
import tasks
import server/scenarios { checkpoint, close, send_sigterm, wait, write_bytes }
import ./scenes/helpers {
  ann_is_away, back_in_round_1, four, key_in, receive, rejoin, seat, send, send_first, start, study,
}

pub fn with_server(options: [Text] = [], host: Str = "127.0.0.1", scenario: fn()) {
  scenarios.run(main, settings: ["--listen", "{host}:8090"] + options, scenario)
}

test "a typing mistake is forgiven, but an endless line isn't" with scenarios {
  with_server(() => {
    _ = seat(["ann"])
    expect send("ann", "\n") == ""
    expect send("ann", "dance\n").starts_with("That isn't a command.")
    reply = write_bytes("ann", "x".repeat(1000), 1s)
    expect reply.bytes() == "That line is too long. Goodbye.\n" and reply.is_closed()
  })
}

test "a shutdown tells the players, and doesn't wait for them" with scenarios {
  with_server(() => {
    _ = seat(["ann"])
    since = checkpoint()
    send_sigterm()
    expect since.exit_codes() == [0]
    expect checkpoint().at - since.at < 1000
    expect receive("ann") == "The server is shutting down. Goodbye.\n"
  })
}

test "help is there before and after sitting down" with scenarios {
  with_server(() => {
    expect receive("ann").contains("rejoin KEY")
    answers = send("ann", "help\npictures\n")
    expect answers.contains("guess WORD") and answers.ends_with("tree, umbrella\n")
    expect answers.contains("Run out of time on two of your turns")
    expect answers.contains("\n  history ")
    expect answers.contains("rejoin KEY") and answers.contains("your seat is held")
    _ = seat(["ann"])
    expect send("ann", "help\npictures\n") == answers
  })
}

test "a time of under a second or over an hour is refused" with scenarios {
  option = each("--turn-time", "--rejoin-time")
  time = each("0s", "2h")
  with_server(() => {
    ended = scenarios.run_command("--listen 127.0.0.1:8091 {option} {time}")
    expect ended.exit_code == 2 and ended.stderr == "error: {option} must be 1s to 1h\n"
  })
}

// What a player is told for `history`, after any news that they had yet to read.
fn history(player: Str) -> Text {
  _ = receive(player)
  send(player, "history\n")
}

fn round_1(moves: [Text]) -> Text { "Moves in round 1:\n{moves.join("\n")}\n" }

test "history lists the moves in order, to the player who asks alone" with scenarios {
  with_server(() => {
    _ = start(["ann", "bob"], "den")
    expect history("bob") == "No moves yet in round 1.\n"
    _ = send("ann", "r l 12\n")
    _ = send("bob", "pass\n")
    _ = send("ann", "green up 2\n")
    _ = receive("bob")

    moves = round_1(["ann slides red left 12.", "bob passes.", "ann slides green up 2."])
    expect history("ann") == moves and receive("bob") == ""
    expect history("bob") == moves and receive("ann") == ""
  })
}

// Starts a game between ann and bob, whose first picture isn't the sailboat or the crown, and
// returns its title.
fn start_without_sailboat_or_crown() -> Text {
  _ = start(["ann", "bob"], "den")
  loop {
    answer = study("ann")[0]
    if answer is not "sailboat" | "crown" { return answer }
    for player in ["ann", "bob"] {
      _ = send(player, "quit\n")
      close(player)
    }

    _ = start(["ann", "bob"], "den")
  }
}

test "history names a player's own guesses, and leaves out refused and free moves" with scenarios {
  with_server(() => {
    answer = start_without_sailboat_or_crown()
    _ = send("ann", "guess boat\nguess ship\nguess blancmange\nred up 5\n")
    _ = send("bob", "pass\n")
    wrong = "ann guesses sailboat, which is wrong."
    expect history("ann") == round_1([wrong])

    _ = send("ann", "pass\nguess {answer}\n")
    expect history("ann") == round_1([wrong, "ann passes.", "ann guesses {answer}, and earns 97."])
  })
}

test "history names every guess in the break, and is empty in the next round" with scenarios {
  with_server(() => {
    answer = start_without_sailboat_or_crown()
    _ = send("ann", "guess crown\nguess {answer}\n")
    _ = send("bob", "fold\n")
    expect history("bob") == round_1([
      "ann guesses crown, which is wrong.",
      "ann guesses {answer}, and earns 100.",
      "bob folds.",
    ])

    wait(10s)
    expect history("bob") == "No moves yet in round 2.\n"
  })
}

test "history keeps a rival's guesses secret while the round is on" with scenarios {
  with_server(() => {
    _ = start(["ann", "bob", "cy"])
    titles = study("ann")
    _ = send("ann", "guess {titles[1]}\nguess {titles[2]}\nguess {titles[0]}\n")
    _ = send("bob", "guess {titles[3]}\n")
    _ = send("cy", "fold\n")
    anns_told: List<Text> = [
      "ann guesses wrong, and has 2 guesses left.",
      "ann guesses wrong, and has 1 guess left.",
      "ann names the picture, for 100 points!",
    ]
    anns_named: List<Text> = [
      "ann guesses {titles[1]}, which is wrong.",
      "ann guesses {titles[2]}, which is wrong.",
      "ann guesses {titles[0]}, and earns 100.",
    ]
    bobs_told: List<Text> = ["bob guesses wrong, and has 2 guesses left.", "cy folds."]
    bobs_named: List<Text> = ["bob guesses {titles[3]}, which is wrong.", "cy folds."]
    expect history("ann") == round_1(anns_named + bobs_told)
    expect history("bob") == round_1(anns_told + bobs_named)
    expect history("cy") == round_1(anns_told + bobs_told)

    // A guess stays secret when its player leaves, until the round is over.
    _ = send("ann", "quit\n")
    expect history("bob") == round_1(anns_told + bobs_named)
    _ = send("bob", "fold\n")
    expect history("cy") == round_1(anns_named + bobs_named + ["bob folds."])
  })
}

test "history has the moves that were made while a player was away" with scenarios {
  with_server(() => {
    key = start(["ann", "bob"], "den")[0]
    _ = send("ann", "red left 12\n")
    close("ann")
    _ = send("bob", "blue right 5\n")
    _ = rejoin("ann", key)
    expect history("ann") == round_1(["ann slides red left 12.", "bob slides blue right 5."])
  })
}

test "asking for history neither clears a warning nor buys time" with scenarios {
  with_server(["--turn-time", "2s"], () => {
    _ = start(["ann", "bob"], "den")
    wait(2s)
    passed_at = checkpoint().at
    _ = send("bob", "pass\n")
    wait(600ms)
    moves: List<Text> = ["ann runs out of time.", "bob passes."]
    expect history("ann") == round_1(moves)

    wait(2s + 250ms - Duration.from_ms(checkpoint().at - passed_at))
    put_out = "ann runs out of time again, and is out of this round."
    expect receive("ann").starts_with(put_out)
    expect history("bob") == round_1(moves + [put_out])
  })
}

test "history keeps the moves of a player who has left" with scenarios {
  with_server(() => {
    _ = seat(["ann", "bob", "cy"], "den")
    _ = send("ann", "start\npass\n")
    _ = send("bob", "red right 3\nquit\n")
    _ = send("cy", "pass\n")
    expect history("cy") == round_1(["ann passes.", "bob slides red right 3.", "cy passes."])
  })
}

test "history needs a seat and a game, and a new game's is empty" with scenarios {
  with_server(() => {
    _ = start(["ann", "bob"], "den")
    expect history("cy") == "Sit down first. Type: join NAME\n"
    _ = send("ann", "pass\n")
    _ = send("bob", "quit\n")
    expect history("ann") == "There's no game yet. Type start when everyone's here.\n"
    _ = send("cy", "join cy den\nstart\n")
    expect history("ann") == "No moves yet in round 1.\n"
  })
}

fn guessers_in(text: Str) -> List<Text> {
  text.lines().filter(line => line.contains(" guesses ")).map(line => copy line.cut(' ').0)
}

test "players who guess and ask at once are all given one order of moves" with scenarios {
  with_server(() => {
    players = ["ann", "bob", "cy"]
    _ = start(players)
    lines = "guess {study("ann")[1]}\nhistory\n"
    replies = simulate(only: [], () => tasks.map(players, player => send(player, lines)))
    order = guessers_in(history("ann"))
    expect order.sorted() == ["ann", "bob", "cy"]
    for seat, reply in replies {
      // The news comes in that order, and the list has just the moves that were told before it.
      (news, rest) = reply.cut_text("Moves in round 1:\n")
      told = guessers_in(news)
      expect told.has(players[seat]) and told == order[..told.size]
      expect guessers_in(rest else "") == order
      expect reply.count("which is wrong") == 1
    }
  })
}

test "the end of a last call isn't a move" with scenarios {
  with_server(() => {
    _ = start(["ann", "bob"], "den")
    movers = List.filled_by(24, turn => four[turn % 2])
    for player in movers { _ = send(player, "pass\n") }
    wait(45s + 250ms)
    expect receive("ann").contains("Time is up.\n")
    expect history("ann") == round_1(movers.map(player => "{player} passes."))
  })
}

const bob_came_and_went = "bob has lost the connection.\nbob is back.\n"

const bob_keeps_dropping =
  "bob keeps losing the connection. You won't be told again in this game.\n"

// Bob drops and comes back, each time after the server has noticed.
fn bob_comes_and_goes(key: Str, times: Int) {
  for _ in 0..times {
    close("bob")
    expect rejoin("bob", key).starts_with("Welcome back, bob. Round 1 of 4.")
  }
}

test "a table is told of ten of a player's drops, and then that there are more" with scenarios {
  with_server(() => {
    bobs_key = start(["ann", "bob"], "den")[1]
    bob_comes_and_goes(bobs_key, 50)
    expect receive("ann") == bob_came_and_went.repeat(10) + bob_keeps_dropping

    _ = send("ann", "pass\n")
    expect receive("bob") == "ann passes.\nThe picture is worth 97. Turn 2 of 24: YOUR move.\n"
    close("ann")
    expect receive("bob") == ann_is_away
  })
}

test "drops are counted through a game's rounds, and afresh in the next game" with scenarios {
  with_server(() => {
    bobs_key = start(["ann", "bob"], "den")[1]
    bob_comes_and_goes(bobs_key, 11)
    expect receive("ann").ends_with(bob_keeps_dropping)
    for _ in 0..4 {
      close("bob")
      expect rejoin("bob", bobs_key).starts_with("Welcome back, bob.") and receive("ann") == ""
      for player in ["bob", "ann"] { _ = send(player, "fold\n") }
      wait(11s)
      _ = receive("ann")
    }

    expect send("ann", "start\n").contains("=== Round 1 of 4 ===")
    bob_comes_and_goes(bobs_key, 1)
    expect receive("ann") == bob_came_and_went
  })
}

test "a player whose drop wasn't announced is still seen to leave" with scenarios {
  with_server(["--rejoin-time", "2s"], () => {
    bobs_key = start(["ann", "bob"], "den")[1]
    bob_comes_and_goes(bobs_key, 11)
    _ = receive("ann")
    close("bob")
    wait(1s + 700ms)
    expect receive("ann") == ""
    wait(400ms)
    ending = receive("ann")
    expect ending.starts_with("bob has left.\n")
    expect ending.ends_with("Game over: ann wins. Type start to play again.\n")
  })
}

const too_busy = "That table is too busy. Try again in a few seconds.\n"

fn zed_visits_den(times: Int) {
  for _ in 0..times {
    expect send("zed", "join zed den\nquit\n").contains("zed sits down.")
    close("zed")
  }
}

test "a table seats ten players in ten seconds, and nobody hears of the next" with scenarios {
  with_server(() => {
    key = seat(["ann"], "den")[0]
    wait(11s)
    zed_visits_den(10)
    visit =
      "zed sits down. At the table: ann, zed.\nType start when everyone's here.\nzed has left.\n"
    expect receive("ann") == visit.repeat(10)
    expect send_first("zed", "join zed den") == too_busy and receive("ann") == ""

    expect send_first("cy", "join ann den") == "Somebody at that table has that name.\n"
    expect send_first("dee", "join zed nook").starts_with("zed sits down.")
    expect rejoin("ann2", key) == "Welcome back, ann.\n"
    wait(11s)
    expect send("zed", "join zed den\n").starts_with("zed sits down. At the table: ann, zed.\n")
  })
}

test "rejoins and refused joins don't make a table busy, and an empty one forgets" with scenarios {
  with_server(() => {
    key = seat(["ann"], "den")[0]
    for number in 0..10 { expect rejoin("ann{number}", key) == "Welcome back, ann.\n" }
    expect send("cy", "join ann den\n".repeat(10)).count("has that name") == 10
    zed_visits_den(9)
    expect send("cy", "join cy den\n") == too_busy

    _ = send("ann9", "quit\n")
    expect send("cy", "join cy den\n").starts_with("cy sits down. At the table: cy.\n")
    zed_visits_den(9)
  })
}

test "of twenty who pass through a table at once, it seats ten at most" with scenarios {
  with_server(() => {
    _ = seat(["ann"], "den")
    wait(11s)
    replies =
      simulate(only: [], () => tasks.map_index(20, i => send("p{i}", "join p{i} den\nquit\n")))
    seated = replies.count(reply => reply.contains("sits down"))
    expect 3 <= seated <= 10 and receive("ann").count("sits down") == seated
    expect seated == 10 or replies.all(reply => not reply.contains(too_busy))
  })
}

// A board and an unveiling in color are the most that a visit can send.
test "a stranger who starts and leaves game after game can't cut me off" with scenarios {
  with_server(() => {
    _ = send("ann", "join ann den\ncolor on\n")
    wait(11s)
    for _ in 0..50 {
      _ = send("zed", "join zed den\nstart\nquit\n")
      close("zed")
    }

    expect receive("ann").count("Game over: ann wins.") == 10
    expect send("ann", "color off\n") == "Color is off.\n"
  })
}

// The named connections all come from one address, so these come from other machines.
fn connect_from(machine: Str) -> net.Conn {
  client = scenarios.host(machine).run_function(() => {
    net.connect(net.any_host(scenarios.main_host().address()), scenarios.port)
  })

  expect hear(client).starts_with("THROUGH COLORED PANES\n")
  client
}

fn hear(client: net.Conn) -> Text {
  wait(10ms)
  (client.next() else panic("the connection closed")).utf8_lossy()
}

fn say(client: net.Conn, line: Str) -> Text {
  client.add("{line}\n".bytes)
  hear(client)
}

// Starts a game of four on one machine. Returns their connections, with nothing unread, and a key.
fn start_from(machine: Str, table: Str) -> (List<net.Conn>, Text) {
  clients = four.map(_ => connect_from(machine))
  for seat, client in clients { _ = say(client, "join {four[seat]} {table}") }
  key = key_in(say(clients[0], "start"))
  for client in clients[1..] { _ = hear(client) }
  (clients, key)
}

// Closes the last of a game's connections, and returns the first line that the opener is told.
fn drop_last(edit clients: List<net.Conn>) -> Text {
  _ = clients.pop()
  hear(clients[0]).cut('\n').0
}

test "one address has 100 seats held at most, and others' are still held" with scenarios {
  with_server(host: "0.0.0.0", () => {
    key = start(["ann", "bob"], "den")[0]
    abandoned_keys = List.filled_by(25, number => start_from("far", "held{number}").1)
    var nook = start_from("far", "nook").0
    expect drop_last(edit nook) == "dee has left."

    close("ann")
    expect receive("bob") == ann_is_away
    expect rejoin("ann", key).starts_with(back_in_round_1)

    // A key works from any address, and its seat then stops counting.
    expect rejoin("traveler", abandoned_keys[0]).starts_with("Welcome back, ann.")
    expect drop_last(edit nook) == "cy has lost the connection."
    expect drop_last(edit nook) == "bob has left."

    // The connection that was lost is the one that counts, and not the one that first sat down.
    close("traveler")
    expect rejoin("traveler", abandoned_keys[0]).starts_with("Welcome back, ann.")
  })
}
