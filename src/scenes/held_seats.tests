// Losing a connection during a game, and coming back in time or too late.
import server/scenarios { checkpoint, close, wait, write_bytes }
import ../main { with_server }
import ./helpers {
  ann_is_away, back_in_round_1, key_line, lens_in, no_seat, receive, rejoin, send, start, study,
  warning,
}

test "a player who drops comes back to the same board, lens, guesses and color" with scenarios {
  color = each("off", "on")
  with_server(() => {
    key = start(["ann", "bob"], "den")[0]
    wrong_guess = "guess {study("ann")[1]}\n"
    _ = send("ann", "{wrong_guess}color {color}\n")
    board = send("ann", "look\n")
    _ = receive("bob")
    close("ann")
    expect receive("bob") == ann_is_away
    expect send("cy", "join ann den\n").contains("That table is in the middle of a game.")

    expect rejoin("ann", key.upper_ascii()) == back_in_round_1 + board
    expect board.ends_with(
      "You have 2 guesses left.\nThe picture is worth 100. Turn 1 of 24: YOUR move.\n"
    )
    expect send("ann", wrong_guess) == "You've tried that one already, so it's free.\n"
    expect receive("bob") == "ann is back.\n"
  })
}

test "a player who's away keeps their total, and is dealt into the next round" with scenarios {
  with_server(() => {
    keys = start(["ann", "bob"], "den")
    _ = send("ann", "guess {study("ann")[0]}\n")
    close("ann")
    expect send("bob", "fold\n").ends_with("The next round begins shortly.\n")
    wait(9s + 600ms)
    expect receive("bob") == ""
    wait(500ms)
    expect receive("bob").starts_with("\n{key_line(keys[1])}=== Round 2 of 4 ===\n")

    reply = rejoin("ann", keys[0])
    expect reply
      == "Welcome back, ann. Round 2 of 4. Totals: ann 100, bob 0.\n" + send("ann", "look\n")
    expect reply.ends_with(
      "You have 3 guesses left.\nThe picture is worth 100. Turn 1 of 24: bob's move.\n"
    )
  })
}

test "coming back neither clears a warning nor buys time" with scenarios {
  with_server(["--turn-time", "2s"], () => {
    key = start(["ann", "bob"], "den")[0]
    close("ann")
    wait(2s)
    expect receive("bob")
      == "{ann_is_away}ann runs out of time.\nThe picture is worth 97. Turn 2 of 24: YOUR move.\n"
    expect rejoin("ann", key).ends_with("Turn 2 of 24: bob's move.\n{warning}")

    passed_at = checkpoint().at
    _ = send("bob", "pass\n")
    wait(900ms)
    close("ann")
    expect rejoin("ann", key).ends_with("Turn 3 of 24: YOUR move.\n{warning}")
    expect receive("bob") == "{ann_is_away}ann is back.\n"

    wait(2s + 250ms - Duration.from_ms(checkpoint().at - passed_at))
    for player in ["ann", "bob"] {
      expect receive(player).starts_with("ann runs out of time again, and is out of this round.\n")
    }

    // A warning means nothing to someone who's out.
    expect rejoin("ann2", key).ends_with("Turn 4 of 24: bob's move.\n")
  })
}

test "the welcome back repeats a warning to just those who have one" with scenarios {
  with_server(() => {
    keys = start(["ann", "bob", "cy", "dee"], "den")
    for player in ["ann", "bob"] { _ = send(player, "pass\n") }
    wait(2 * 45s + 1s)

    prompt = "\nThe picture is worth 88. Turn 5 of 24: ann's move.\n"
    close("cy")
    expect rejoin("cy", keys[2]).ends_with("{prompt}{warning}")
    close("dee")
    expect rejoin("dee", keys[3]).ends_with("{prompt}{warning}")
    close("bob")
    expect rejoin("bob", keys[1]).ends_with(prompt)
  })
}

test "coming back in a break shows how the round ended, and in a round it doesn't" with scenarios {
  with_server(() => {
    key = start(["ann", "bob"], "den")[0]
    (anns_lens, bobs_lens) = (lens_in(send("ann", "look\n")), lens_in(send("bob", "look\n")))
    answer = study("ann")[0]
    _ = send("ann", "guess {answer}\n")
    close("ann")
    _ = receive("bob")
    unveiling: Text = send("bob", "fold\n").trim_prefix("bob folds.\n")
    expect unveiling.starts_with("\nIt was the {answer}!\n") and unveiling.ends_with("""
      ann ({anns_lens} lens) earned 100, for 100 in all.
      bob ({bobs_lens} lens) earned 0, for 0 in all.
      The next round begins shortly.

      """)

    reply = rejoin("ann", key)
    board: Text = send("ann", "look\n").trim_suffix("The next round begins shortly.\n")
    expect board.ends_with("+\nYour lens is {anns_lens}. You've named this picture.\n")
    expect reply == "Welcome back, ann. Round 1 of 4. Totals: ann 100, bob 0.\n{board}{unveiling}"
    expect receive("bob") == "ann is back.\n"

    wait(10s)
    _ = send("ann", "fold\n")
    close("ann")
    expect rejoin("ann", key)
      == "Welcome back, ann. Round 2 of 4. Totals: ann 100, bob 0.\n" + send("ann", "look\n")
  })
}

test "the totals list those who are away, but not those who have left" with scenarios {
  with_server(() => {
    keys = start(["ann", "bob", "cy", "dee"])
    _ = send("bob", "quit\n")
    for player in ["ann", "cy"] { close(player) }
    expect rejoin("cy", keys[2])
      .starts_with("Welcome back, cy. Round 1 of 4. Totals: ann 0, cy 0, dee 0.\n")
  })
}

test "a seat is held when it's the server that ends the connection" with scenarios {
  flood = each("x".repeat(1000), "help\n".repeat(200))
  with_server(() => {
    key = start(["ann", "bob"], "den")[0]
    _ = write_bytes("ann", flood, 0s)
    wait(61s)
    expect receive("bob").contains(ann_is_away)
    expect rejoin("ann2", key).starts_with(back_in_round_1)
  })
}

test "seats are held for a whole table, and coming back stops the count" with scenarios {
  with_server(["--rejoin-time", "2s"], () => {
    keys = start(["ann", "bob"], "den")
    for _ in 0..3 {
      for player in ["ann", "bob"] { close(player) }
      wait(1s)
      expect rejoin("ann", keys[0]).ends_with("Turn 1 of 24: YOUR move.\n")
      expect rejoin("bob", keys[1]).ends_with("Turn 1 of 24: ann's move.\n")
    }

    wait(5s)
    expect receive("ann") == "bob is back.\n" and receive("bob") == ""
  })
}

test "a player who's away at the end can win, and then leaves" with scenarios {
  with_server(() => {
    key = start(["ann", "bob"], "den")[0]
    for _ in 0..3 {
      _ = send("ann", "guess {study("ann")[0]}\n")
      _ = send("bob", "fold\n")
      wait(11s)
    }

    _ = send("ann", "fold\n")
    close("ann")
    expect receive("bob").ends_with(ann_is_away)
    expect send("bob", "fold\n")
      .ends_with("Game over: ann wins. Type start to play again.\nann has left.\n")
    expect send("bob", "start\n") == "A game needs at least two players.\n"
    expect rejoin("ann", key) == no_seat
  })
}

test "two who are away at the end share the win, and leave in the order of seats" with scenarios {
  with_server(() => {
    players = ["ann", "bob", "cy"]
    keys = start(players, "den")
    for _ in 0..2 {
      for player in players { _ = send(player, "fold\n") }
      wait(11s)
    }

    for player in ["cy", "bob"] {
      _ = send(player, "fold\n")
      close(player)
    }

    expect receive("ann").ends_with("bob has lost the connection.\n")
    expect send("ann", "fold\n").ends_with("""

      Game over: ann and bob and cy share the win. Type start to play again.
      bob has left.
      cy has left.

      """)
    expect rejoin("bob", keys[1]) == no_seat and rejoin("cy", keys[2]) == no_seat
  })
}

test "a player who's away for too long leaves, after two minutes by default" with scenarios {
  (options, limit): (List<Text>, Duration) = each(([], 2m), (["--rejoin-time", "2s"], 2s))
  with_server(options + ["--turn-time", "1h"], () => {
    key = start(["ann", "bob"], "den")[0]
    close("ann")
    expect receive("bob") == ann_is_away
    wait(limit - 400ms)
    expect receive("bob") == ""
    wait(400ms)
    ending = receive("bob")
    expect ending.starts_with("ann has left.\n\nIt was the ")
    expect ending.ends_with("Game over: bob wins. Type start to play again.\n")
    expect rejoin("ann", key) == no_seat
  })
}

test "a table that nobody comes back to is free again" with scenarios {
  with_server(["--rejoin-time", "2s"], () => {
    bobs_key = start(["ann", "bob"], "den")[1]
    close("ann")
    wait(1s)
    close("bob")
    wait(1s + 300ms)
    expect rejoin("bob", bobs_key) == no_seat
    expect send("bob", "join bob den\n").starts_with("bob sits down. At the table: bob.\n")
  })
}

test "a rejoin at the last moment is either in time or refused" with scenarios {
  with_server(["--rejoin-time", "2s"], () => {
    key = start(["ann", "bob"], "den")[0]
    _ = receive("ann2")
    closed_at = checkpoint().at
    close("ann")
    wait(2s - Duration.from_ms(checkpoint().at - closed_at + each(-2..=2)))
    reply = simulate(only: [], () => send("ann2", "rejoin {key}\n"))
    wait(5s)
    if reply == no_seat {
      expect receive("bob").starts_with("{ann_is_away}ann has left.\n")
    } else {
      expect reply.starts_with(back_in_round_1) and receive("bob") == "{ann_is_away}ann is back.\n"
    }
  })
}
