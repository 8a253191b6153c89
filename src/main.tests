// These tests run the real main on a simulated network and clock, so a wait takes no time and a
// race can be repeated.
import tasks
import server/scenarios { checkpoint, close, send_sigterm, write_bytes }

fn with_server(scenario: fn()) {
  scenarios.run(main, settings: ["--listen", "127.0.0.1:8090"], scenario)
}

// Sends text on the named connection, which stays open, and returns what arrives in reply.
fn send(connection: Str, text: Str) -> Text {
  write_bytes(connection, text, 200ms).bytes().utf8_lossy()
}

fn receive(connection: Str) -> Text { send(connection, "") }

// Seats players at the main table, each on a connection of their own name, with nothing unread.
fn seat(players: [Str]) {
  for player in players {
    expect send(player, "join {player}\n").contains("{player} sits down")
  }

  for player in players { _ = receive(player) }
}

test "players hear who comes and goes at their own table" with scenarios {
  with_server(() => {
    expect receive("ann").starts_with("THROUGH COLORED PANES\n")
    expect send("ann", "join Ann\r\n") == "ann sits down. At the table: ann.\n"
    expect send("bob", "join ann\n").ends_with("Somebody at that table has that name.\n")
    expect send("bob", "join bob\n") == "bob sits down. At the table: ann, bob.\n"
    expect send("cy", "join ann den\n").ends_with("ann sits down. At the table: ann.\n")
    expect receive("ann") == "bob sits down. At the table: ann, bob.\n"
    expect send("ann", "join ann den\n") == "You already have a seat.\n"

    close("bob")
    expect receive("ann") == "bob has left.\n"
    reply = write_bytes("ann", "quit\n", 1s)
    expect reply.bytes() == "Goodbye.\n" and reply.is_closed()
    expect send("dee", "join ann\n").ends_with("ann sits down. At the table: ann.\n")
  })
}

test "a typing mistake is forgiven, but an endless line isn't" with scenarios {
  with_server(() => {
    seat(["ann"])
    expect send("ann", "\n") == ""
    expect send("ann", "dance\n").starts_with("That isn't a command.")
    reply = write_bytes("ann", "x".repeat(1000), 1s)
    expect reply.bytes() == "That line is too long. Goodbye.\n" and reply.is_closed()
  })
}

test "of five who join at once, four get seats" with scenarios {
  with_server(() => {
    replies = simulate(only: [], () => tasks.map_index(5, i => send("p{i}", "join p{i}\n")))
    expect replies.count(reply => reply.contains("sits down")) == 4
    expect replies.count(reply => reply.contains("That table is full.")) == 1
  })
}

test "a shutdown tells the players, and doesn't wait for them" with scenarios {
  with_server(() => {
    seat(["ann"])
    since = checkpoint()
    send_sigterm()
    expect since.exit_codes() == [0]
    expect checkpoint().at - since.at < 1000
    expect receive("ann") == "The server is shutting down. Goodbye.\n"
  })
}
