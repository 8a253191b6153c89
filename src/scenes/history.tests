// The list of a round's moves, and whose guesses it names.
import tasks
import server/scenarios { checkpoint, close, wait }
import ../main { with_server }
import ./helpers { four, receive, rejoin, seat, send, start, study }

// What a player is told for `history`, after any news that they had yet to read.
fn history(player: Str) -> Text {
  _ = receive(player)
  send(player, "history\n")
}

fn round_1(moves: [Text]) -> Text { "Moves in round 1:\n{moves.join("\n")}\n" }

fn guessers_in(text: Str) -> List<Text> {
  text.lines().filter(line => line.contains(" guesses ")).map(line => copy line.cut(' ').0)
}

// Starts a game whose first picture isn't the sailboat or the crown, and returns its title.
fn start_without_sailboat_or_crown(players: [Str]) -> Text {
  loop {
    _ = start(players, "den")
    answer = study(players[0])[0]
    if answer is not "sailboat" | "crown" { return answer }
    for player in players {
      _ = send(player, "quit\n")
      close(player)
    }
  }
}

test "history lists the moves in order, to the player who asks alone" with scenarios {
  with_server(() => {
    _ = start(["ann", "bob"], "den")
    expect history("bob") == "No moves yet in round 1.\n"
    _ = send("ann", "r l 12\n")
    _ = send("bob", "pass\n")
    _ = send("ann", "green up 2\n")
    _ = receive("bob")

    moves = round_1(["ann slides red left 12.", "bob passes.", "ann slides green up 2."])
    expect history("ann") == moves and receive("bob") == ""
    expect history("bob") == moves and receive("ann") == ""
  })
}

test "history needs a seat and a game, and a new game's is empty" with scenarios {
  with_server(() => {
    _ = start(["ann", "bob"], "den")
    expect history("cy") == "Sit down first. Type: join NAME\n"
    _ = send("ann", "pass\n")
    _ = send("bob", "quit\n")
    expect history("ann") == "There's no game yet. Type start when everyone's here.\n"
    _ = send("cy", "join cy den\nstart\n")
    expect history("ann") == "No moves yet in round 1.\n"
  })
}

test "the end of a last call isn't a move" with scenarios {
  with_server(() => {
    _ = start(["ann", "bob"], "den")
    movers = List.filled_by(24, turn => four[turn % 2])
    for player in movers { _ = send(player, "pass\n") }
    wait(45s + 250ms)
    expect receive("ann").contains("Time is up.\n")
    expect history("ann") == round_1(movers.map(player => "{player} passes."))
  })
}

test "history has the moves that were made while a player was away" with scenarios {
  with_server(() => {
    key = start(["ann", "bob"], "den")[0]
    _ = send("ann", "red left 12\n")
    close("ann")
    _ = send("bob", "blue right 5\n")
    _ = rejoin("ann", key)
    expect history("ann") == round_1(["ann slides red left 12.", "bob slides blue right 5."])
  })
}

test "history keeps the moves of a player who has left" with scenarios {
  with_server(() => {
    _ = seat(["ann", "bob", "cy"], "den")
    _ = send("ann", "start\npass\n")
    _ = send("bob", "red right 3\nquit\n")
    _ = send("cy", "pass\n")
    expect history("cy") == round_1(["ann passes.", "bob slides red right 3.", "cy passes."])
  })
}

test "asking for history neither clears a warning nor buys time" with scenarios {
  with_server(["--turn-time", "2s"], () => {
    _ = start(["ann", "bob"], "den")
    wait(2s)
    passed_at = checkpoint().at
    _ = send("bob", "pass\n")
    wait(600ms)
    moves: List<Text> = ["ann runs out of time.", "bob passes."]
    expect history("ann") == round_1(moves)

    wait(2s + 250ms - Duration.from_ms(checkpoint().at - passed_at))
    put_out = "ann runs out of time again, and is out of this round."
    expect receive("ann").starts_with(put_out)
    expect history("bob") == round_1(moves + [put_out])
  })
}

test "players who guess and ask at once are all given one order of moves" with scenarios {
  with_server(() => {
    players = ["ann", "bob", "cy"]
    _ = start(players)
    lines = "guess {study("ann")[1]}\nhistory\n"
    replies = simulate(only: [], () => tasks.map(players, player => send(player, lines)))
    order = guessers_in(history("ann"))
    expect order.sorted() == ["ann", "bob", "cy"]
    for seat, reply in replies {
      // The news comes in that order, and the list has just the moves that were told before it.
      (news, rest) = reply.cut_text("Moves in round 1:\n")
      told = guessers_in(news)
      expect told.has(players[seat]) and told == order[..told.size]
      expect guessers_in(rest else "") == order
      expect reply.count("which is wrong") == 1
    }
  })
}

test "history names a player's own guesses, and leaves out refused and free moves" with scenarios {
  with_server(() => {
    answer = start_without_sailboat_or_crown(["ann", "bob"])
    _ = send("ann", "guess boat\nguess ship\nguess blancmange\nred up 5\n")
    _ = send("bob", "pass\n")
    wrong = "ann guesses sailboat, which is wrong."
    expect history("ann") == round_1([wrong])

    _ = send("ann", "pass\nguess {answer}\n")
    expect history("ann") == round_1([wrong, "ann passes.", "ann guesses {answer}, and earns 97."])
  })
}

test "history keeps a rival's guesses secret while the round is on" with scenarios {
  with_server(() => {
    _ = start(["ann", "bob", "cy"])
    titles = study("ann")
    _ = send("ann", "guess {titles[1]}\nguess {titles[2]}\nguess {titles[0]}\n")
    _ = send("bob", "guess {titles[3]}\n")
    _ = send("cy", "fold\n")
    anns_told: List<Text> = [
      "ann guesses wrong, and has 2 guesses left.",
      "ann guesses wrong, and has 1 guess left.",
      "ann names the picture, for 100 points!",
    ]
    anns_named: List<Text> = [
      "ann guesses {titles[1]}, which is wrong.",
      "ann guesses {titles[2]}, which is wrong.",
      "ann guesses {titles[0]}, and earns 100.",
    ]
    bobs_told: List<Text> = ["bob guesses wrong, and has 2 guesses left.", "cy folds."]
    bobs_named: List<Text> = ["bob guesses {titles[3]}, which is wrong.", "cy folds."]
    expect history("ann") == round_1(anns_named + bobs_told)
    expect history("bob") == round_1(anns_told + bobs_named)
    expect history("cy") == round_1(anns_told + bobs_told)

    // A guess stays secret when its player leaves, until the round is over.
    _ = send("ann", "quit\n")
    expect history("bob") == round_1(anns_told + bobs_named)
    _ = send("bob", "fold\n")
    expect history("cy") == round_1(anns_named + bobs_named + ["bob folds."])
  })
}

test "history names every guess in the break, and is empty in the next round" with scenarios {
  with_server(() => {
    answer = start_without_sailboat_or_crown(["ann", "bob"])
    _ = send("ann", "guess crown\nguess {answer}\n")
    _ = send("bob", "fold\n")
    expect history("bob") == round_1([
      "ann guesses crown, which is wrong.",
      "ann guesses {answer}, and earns 100.",
      "bob folds.",
    ])

    wait(10s)
    expect history("bob") == "No moves yet in round 2.\n"
  })
}

test "history has all 36 moves of the longest round" with scenarios {
  with_server(() => {
    players = ["ann", "bob", "cy", "dee"]
    answer = start_without_sailboat_or_crown(players)
    for turn in 0..24 { _ = send(players[turn % 4], "pass\n") }
    passes = List.filled_by(24, turn => "{players[turn % 4]} passes.")

    // Each player in order has three of these guesses, and dee's last is the crown.
    titles = study("ann").filter(title => title != answer and title != "crown")[..11] + ["crown"]
    named = List.filled_by(12, at => "{players[at / 3]} guesses {titles[at]}, which is wrong.")
    left = ["2 guesses", "1 guess", "0 guesses"]
    told = List.filled_by(12, at => "{players[at / 3]} guesses wrong, and has {left[at % 3]} left.")
    for at in 0..11 { _ = send(players[at / 3], "guess {titles[at]}\n") }
    expect history("ann") == round_1(passes + named[..3] + told[3..11])

    _ = send("dee", "guess crown\n")
    for player in players { expect history(player) == round_1(passes + named) }
    expect history("ann").ends_with("\ndee guesses crown, which is wrong.\n")
  })
}
