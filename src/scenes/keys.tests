// Who is told a key, how it takes a seat, and how it's kept from being typed as a name.
import tasks
import server/scenarios { close, wait, write_bytes }
import ../main { with_server }
import ./helpers {
  ann_is_away, back_in_round_1, key_in, key_line, no_seat, receive, rejoin, seat, send, send_first,
  start,
}

const seat_taken = "Your seat was taken by a new connection. Goodbye.\n"
const thats_a_key = "That's a key, so keep it to yourself. Type: rejoin KEY\n"

test "a player alone is told their key, on sitting down and before each round" with scenarios {
  with_server(() => {
    players = ["ann", "bob"]
    var heard = players.map(player => send(player, "join {player} den\n"))
    keys = heard.map(text => key_in(text))
    expect keys[0] != keys[1]

    heard[0] += send("ann", "start\n")
    for _ in 0..4 {
      for seat, player in players { heard[seat] += send(player, "fold\n") }
      wait(11s)
    }

    for seat, player in players {
      text = heard[seat] + receive(player)
      expect text.count(keys[seat]) == 5 and not text.contains(keys[1 - seat])
      for number in 1..=4 {
        expect text.contains("{key_line(keys[seat])}=== Round {number} of 4")
      }
    }
  })
}

test "200 players get different keys, which vary in every place" with scenarios {
  with_server(() => {
    keys = List.filled_by(200, number => seat(["p{number}"], "den{number}")[0])
    expect Set.of(keys).size == 200 and keys.all(key => key.size == 12)
    for place in 0..12 { expect Set.of(keys.map(key => key[place])).size >= 20 }
  })
}

test "a key takes a seat in a game from a connection that's still open" with scenarios {
  with_server(() => {
    key = start(["ann", "bob"], "den")[0]
    board = send("ann", "look\n")
    expect rejoin("ann2", key) == back_in_round_1 + board
    reply = write_bytes("ann", "", 1s)
    expect reply.bytes() == seat_taken and reply.is_closed()
    close("ann")
    expect receive("bob") == ""

    passed = "ann passes.\nThe picture is worth 97. Turn 2 of 24:"
    expect send("ann2", "pass\n") == "{passed} bob's move.\n"
    expect receive("bob") == "{passed} YOUR move.\n"
  })
}

test "a key takes a seat before a game too" with scenarios {
  with_server(() => {
    key = seat(["ann", "bob"], "den")[0]
    expect rejoin("ann2", key) == "Welcome back, ann.\n"
    reply = write_bytes("ann", "", 1s)
    expect reply.bytes() == seat_taken and reply.is_closed()
    expect receive("bob") == ""

    opening = send("ann2", "start\n")
    expect key_in(opening) == key and opening.ends_with("Turn 1 of 24: YOUR move.\n")
  })
}

test "a seat can be taken from a connection that has stopped reading" with scenarios {
  with_server(() => {
    key = start(["ann", "bob"], "den")[0]
    _ = write_bytes("ann", "help\n".repeat(200) + "fold\n", 0s)
    wait(1s)
    expect rejoin("ann2", key).starts_with(back_in_round_1)

    // Its fold had yet to be read, and now never counts.
    expect write_bytes("ann", "", 1s).bytes().ends_with(seat_taken)
    expect receive("bob") == "" and receive("ann2") == ""
  })
}

test "of three who send one key at once, just one keeps the seat" with scenarios {
  has_dropped = each(false, true)
  with_server(() => {
    key = start(["ann", "bob"], "den")[0]
    if has_dropped { close("ann") }
    _ = receive("bob")
    replies = simulate(only: [], () => tasks.map_index(3, i => send("ann{i}", "rejoin {key}\n")))
    expect replies.count(reply => reply.ends_with(seat_taken)) == 2
    expect receive("bob") == if has_dropped { "ann is back.\n" } else { "" }

    keeper = replies.find_where(reply => not reply.ends_with(seat_taken)) else panic("one is left")
    expect send("ann{keeper}", "pass\n").starts_with("ann passes.\n")
  })
}

test "a rejoin that races the old connection's end leaves one story" with scenarios {
  has_quit = each(false, true)
  with_server(() => {
    key = start(["ann", "bob"], "den")[0]
    _ = receive("ann2")
    replies = simulate(only: [], () => tasks.map_index(2, i => {
      if i == 0 { return send("ann2", "rejoin {key}\n") }
      if has_quit { return send("ann", "quit\n") }
      close("ann")
      ""
    }))

    news = receive("bob")
    if replies[0] == no_seat {
      expect replies[1] == "Goodbye.\n" and news.starts_with("ann has left.\n")
    } else {
      expect replies[1] == if has_quit { seat_taken } else { "" }
      expect news == "" or not has_quit and news == "{ann_is_away}ann is back.\n"
      wait(30s)
      expect send("ann2", "pass\n").starts_with("ann passes.\n")
    }
  })
}

test "a refused rejoin is heard by nobody else, and the connection can still join" with scenarios {
  with_server(() => {
    key = seat(["ann", "bob"], "den")[0]
    _ = receive("cy")
    for line in ["rejoin", "rejoin a b", "rejoin {key} den"] {
      expect send("cy", "{line}\n") == "Type: rejoin KEY\n"
    }

    mistyped = "{key[..11]}{if key[11] == 'a' { "b" } else { "a" }}"
    for wrong in ["x", mistyped, key[..11], "{key}a", "é"] {
      expect send("cy", "rejoin {wrong}\n") == no_seat
    }

    expect send("bob", "rejoin {key}\n") == "You already have a seat.\n"
    expect send("ann", "rejoin {key}\n") == "You already have a seat.\n"
    expect receive("bob") == ""
    expect send("cy", "join cy den\n").starts_with("cy sits down. At the table: ann, bob, cy.\n")
  })
}

test "a key stops working when its player leaves" with scenarios {
  with_server(() => {
    first_key = seat(["ann", "bob"], "den")[0]
    close("ann")
    expect receive("bob") == "ann has left.\n"
    expect rejoin("ann", first_key) == no_seat

    second_key = key_in(send("ann", "join ann den\n"))
    expect second_key != first_key and rejoin("cy", first_key) == no_seat
    _ = send("ann", "start\n")
    _ = receive("bob")
    expect send("ann", "quit\n") == "Goodbye.\n"
    ending = receive("bob")
    expect ending.starts_with("ann has left.\n")
    expect ending.ends_with("Game over: bob wins. Type start to play again.\n")
    expect rejoin("dee", second_key) == no_seat
  })
}

test "typing join for rejoin doesn't tell a table the key" with scenarios {
  with_server(() => {
    _ = seat(["cy"])
    key = start(["ann", "bob"], "den")[0]
    expect send("ann2", "join {key.upper_ascii()}\n")
      .ends_with("\nThat's a key, so keep it to yourself. Type: rejoin KEY\n")
    expect receive("cy") == ""
    expect send("ann2", "rejoin {key}\n").starts_with(back_in_round_1)
  })
}

test "a key with one slip in it is refused as a name, and takes no seat" with scenarios {
  with_server(() => {
    _ = seat(["zed"])
    key = start(["ann", "bob"], "den")[0]
    close("ann")
    _ = receive("ann")
    changed = "{key[..5]}{if key[5] == '0' { "1" } else { "0" }}{key[6..]}"
    for name in [key[..11], key[1..], "{key}x", changed.upper_ascii()] {
      expect send("ann", "join {name}\n") == thats_a_key
    }

    expect receive("zed") == ""
    expect send("ann", "rejoin {key[..11]}\n") == no_seat
    expect send("ann", "join christopher1\n").starts_with("christopher1 sits down.")
  })
}

test "join with a key gets advice about keys, though the table is playing or full" with scenarios {
  with_server(() => {
    _ = seat(["ann", "bob"])
    key = key_in(send("ann", "start\n"))
    close("ann")
    expect send_first("ann", "join {key}") == thats_a_key
    expect send("ann", "join cy\n")
      == "That table is in the middle of a game. Try another: join NAME TABLE\n"

    for number in 0..4 { _ = send("p{number}", "join p{number} nook\n") }
    expect send("ann", "join {key} nook\n") == thats_a_key
    expect send("ann", "rejoin {key}\n").starts_with(back_in_round_1)
  })
}
