// When a connection that sends nothing is closed, which is never during a game.
import server/scenarios { checkpoint, wait, write_bytes }
import ../main { with_server }
import ./helpers { receive, seat, send, start, study, warning }

type Minutes = Int where 0 <= it <= 120
type Quarters = Int where 0 <= it <= 8
type Deed = pass | fold | look

test "someone who never sits down is let go after five quiet minutes" with scenarios {
  with_server(() => {
    expect receive("ann").starts_with("THROUGH COLORED PANES\n")
    wait(5m - 400ms)
    expect receive("ann") == ""
    reply = write_bytes("ann", "", 200ms)
    expect reply.bytes() == "You've been quiet for too long. Goodbye.\n" and reply.is_closed()
  })
}

test "a player may wait out a slow round, but can't hold a seat forever" with scenarios {
  with_server(["--turn-time", "1h"], () => {
    _ = start(["ann", "bob"])
    _ = send("ann", "fold\n")
    _ = receive("bob")
    for _ in 0..24 {
      wait(59m)
      expect send("bob", "pass\n").starts_with("bob passes.\n")
    }

    wait(24m)
    expect not write_bytes("ann", "", 1s).is_closed()

    // The last call has 36 minutes left, and each of the other rounds has four missed turns.
    wait(12h + 30m, jumps: 10_000)
    expect not write_bytes("ann", "", 1s).is_closed()
    wait(15m)
    expect receive("ann")
      .ends_with("Type start to play again.\nYou've been quiet for too long. Goodbye.\n")
  })
}

test "games that others keep starting don't keep an absent player's seat" with scenarios {
  with_server(() => {
    _ = seat(["ann", "bob"])
    for _ in 0..6 {
      expect send("bob", "start\n").ends_with("Turn 1 of 24: ann's move.\n")
      wait(15m)
    }

    expect receive("bob").ends_with("Type start to play again.\nann has left.\n")
  })
}

test "a quiet player whose time is up as a game starts is either in it or gone" with scenarios {
  with_server(() => {
    _ = receive("ann")
    joined_at = checkpoint().at
    _ = seat(["ann"])
    wait(70m)
    _ = seat(["bob"])
    wait(78m + 45s - Duration.from_ms(checkpoint().at - joined_at + each(-2..=2)))
    reply = simulate(only: [], () => send("bob", "start\n"))
    expect reply == "ann has left.\nA game needs at least two players.\n"
      or reply.ends_with("Turn 1 of 24: ann's move.\n")
  })
}

test "a player who waited long for a rival is warned like anyone else" with scenarios {
  with_server(() => {
    _ = seat(["ann"])
    wait(78m + 30s)
    _ = seat(["bob"])
    _ = send("bob", "start\n")
    _ = receive("ann")
    wait(45s)
    expect receive("ann")
      == "ann runs out of time.\n{warning}The picture is worth 97. Turn 2 of 24: bob's move.\n"
  })
}

test "naming a picture at once in a slow game doesn't cost the next round" with scenarios {
  with_server(["--turn-time", "1h"], () => {
    _ = start(["ann", "bob"])
    _ = send("ann", "guess {study("ann")[0]}\n")
    for _ in 0..24 {
      wait(59m)
      _ = send("bob", "pass\n")
    }

    wait(2h + 59m)
    expect receive("ann").ends_with("Turn 2 of 24: YOUR move.\n")
    expect send("ann", "pass\n").starts_with("ann passes.\n")
  })
}

// Ann waits for her rivals, who each act after some quarters of a turn. Then nobody says anything.
test "whoever is dealt in hears the game out, however long they've been quiet" (
  wait_for_rivals: Minutes,
  deeds: [(Quarters, Deed); 6],
) with scenarios {
  turn_time = each(1s, 45s, 15m, 1h)
  with_server(["--turn-time", "{turn_time}"], () => {
    _ = seat(["ann"])
    wait(1m * wait_for_rivals)
    if write_bytes("ann", "", 200ms).is_closed() {
      expect wait_for_rivals > 60
      return
    }

    _ = start(["bob", "cy"])
    var heard = [Text(""), Text(""), Text("")]
    for i, (quarters, deed) in deeds {
      wait(turn_time * quarters / 4)
      heard[1 + i % 2] += send(["bob", "cy"][i % 2], "{deed.name}\n")
    }

    // Three rounds have two missed turns for each player, and a break.
    wait((turn_time * 7 + 15s) * 3, jumps: 1000)
    for seat, player in ["ann", "bob", "cy"] {
      expect (heard[seat] + receive(player)).contains("Game over: ann and bob and cy share the win")
    }
  })
}
