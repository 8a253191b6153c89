// Sitting down at a table, leaving it and starting a game.
import tasks
import server/scenarios { close, wait, write_bytes }
import ../main { with_server }
import ./helpers { key_in, key_line, receive, seat, send, squares_in, start }

// Returns what a player is told on sitting down, up to the last line, which gives their key.
fn before_key(text: Str) -> Text {
  text.strip_suffix(key_line(key_in(text))) else panic("the key doesn't come last")
}

test "players hear who comes and goes at their own table" with scenarios {
  with_server(() => {
    bob_sat_down = "bob sits down. At the table: ann, bob.\nType start when everyone's here.\n"
    expect receive("ann").starts_with("THROUGH COLORED PANES\n")
    expect before_key(send("ann", "join Ann\r\n")) == "ann sits down. At the table: ann.\n"
    expect send("bob", "join ann\n").ends_with("Somebody at that table has that name.\n")
    expect before_key(send("bob", "join bob\n")) == bob_sat_down
    expect before_key(send("cy", "join ann den\n")).ends_with("ann sits down. At the table: ann.\n")
    expect receive("ann") == bob_sat_down
    expect send("ann", "join ann den\n") == "You already have a seat.\n"

    close("bob")
    expect receive("ann") == "bob has left.\n"
    reply = write_bytes("ann", "quit\n", 1s)
    expect reply.bytes() == "Goodbye.\n" and reply.is_closed()
    expect before_key(send("dee", "join ann\n")).ends_with("ann sits down. At the table: ann.\n")
  })
}

test "of five who join at once, four get seats" with scenarios {
  with_server(() => {
    replies = simulate(only: [], () => tasks.map_index(5, i => send("p{i}", "join p{i}\n")))
    expect replies.count(reply => reply.contains("sits down")) == 4
    expect replies.count(reply => reply.contains("That table is full.")) == 1
  })
}

test "a game needs two players, and each sees it differently" with scenarios {
  with_server(() => {
    expect send("ann", "start\n").ends_with("Sit down first. Type: join NAME\n")
    _ = seat(["ann"])
    expect send("ann", "start\n") == "A game needs at least two players.\n"
    expect send("ann", "look\n").starts_with("There's no game yet.")
    _ = seat(["bob"])
    _ = receive("ann")

    (for_bob, for_ann) = (send("bob", "start\n"), receive("ann"))
    expect for_ann.ends_with("The picture is worth 100. Turn 1 of 24: YOUR move.\n")
    expect for_bob.ends_with("The picture is worth 100. Turn 1 of 24: ann's move.\n")
    expect squares_in(for_ann).size == 12 and squares_in(for_ann) != squares_in(for_bob)
    expect "\n{key_line(key_in(for_ann))}=== Round 1 of 4 ===\n" + send("ann", "look\n") == for_ann

    expect send("ann", "start\n") == "The game has already started.\n"
    expect send("cy", "join cy\n").contains("That table is in the middle of a game.")
  })
}

test "when two start at once, there's one game" with scenarios {
  with_server(() => {
    players = ["ann", "bob"]
    _ = seat(players)
    replies = simulate(only: [], () => tasks.map(players, player => send(player, "start\n")))
    expect replies.all(reply => reply.count("=== Round 1 of 4 ===") == 1)
    expect replies.count(reply => reply.ends_with("The game has already started.\n")) == 1
  })
}

test "the last player at a table wins, and can start again" with scenarios {
  with_server(() => {
    _ = start(["ann", "bob", "cy"])
    _ = send("ann", "quit\n")
    expect receive("bob") == "ann has left.\nThe picture is worth 100. Turn 1 of 24: YOUR move.\n"
    _ = send("cy", "quit\n")
    expect receive("bob")
      .ends_with("and has left.\nGame over: bob wins. Type start to play again.\n")

    _ = seat(["dee"])
    expect send("dee", "start\n").ends_with("Turn 1 of 24: bob's move.\n")
  })
}

test "leaving between rounds doesn't unveil the picture again" with scenarios {
  with_server(() => {
    _ = start(["ann", "bob"])
    for player in ["ann", "bob"] { _ = send(player, "fold\n") }
    _ = send("ann", "quit\n")
    expect receive("bob") == "ann has left.\nGame over: bob wins. Type start to play again.\n"
    wait(1m)
    expect receive("bob") == ""
  })
}
