// The limits that keep one player from crowding out another: on news of drops, on joins, and on the
// seats that are held for an address.
import net
import tasks
import server/scenarios { close, wait }
import ../main { with_server }
import ./helpers {
  ann_is_away, back_in_round_1, four, key_in, receive, rejoin, seat, send, send_first, start,
}

const bob_came_and_went = "bob has lost the connection.\nbob is back.\n"
const too_busy = "That table is too busy. Try again in a few seconds.\n"

const bob_keeps_dropping =
  "bob keeps losing the connection. You won't be told again in this game.\n"

// Bob drops and comes back, each time after the server has noticed.
fn bob_comes_and_goes(key: Str, times: Int) {
  for _ in 0..times {
    close("bob")
    expect rejoin("bob", key).starts_with("Welcome back, bob. Round 1 of 4.")
  }
}

fn zed_visits_den(times: Int) {
  for _ in 0..times {
    expect send("zed", "join zed den\nquit\n").contains("zed sits down.")
    close("zed")
  }
}

// The named connections all come from one address, so these come from other machines.
fn connect_from(machine: Str) -> net.Conn {
  client = scenarios.host(machine).run_function(() => {
    net.connect(net.any_host(scenarios.main_host().address()), scenarios.port)
  })

  expect hear(client).starts_with("THROUGH COLORED PANES\n")
  client
}

fn hear(client: net.Conn) -> Text {
  wait(10ms)
  (client.next() else panic("the connection closed")).utf8_lossy()
}

fn say(client: net.Conn, line: Str) -> Text {
  client.add("{line}\n".bytes)
  hear(client)
}

// Starts a game of four on one machine. Returns their connections, with nothing unread, and a key.
fn start_from(machine: Str, table: Str) -> (List<net.Conn>, Text) {
  clients = four.map(_ => connect_from(machine))
  for seat, client in clients { _ = say(client, "join {four[seat]} {table}") }
  key = key_in(say(clients[0], "start"))
  for client in clients[1..] { _ = hear(client) }
  (clients, key)
}

// Closes the last of a game's connections, and returns the first line that the opener is told.
fn drop_last(edit clients: List<net.Conn>) -> Text {
  _ = clients.pop()
  hear(clients[0]).cut('\n').0
}

test "a table is told of ten of a player's drops, and then that there are more" with scenarios {
  with_server(() => {
    bobs_key = start(["ann", "bob"], "den")[1]
    bob_comes_and_goes(bobs_key, 50)
    expect receive("ann") == bob_came_and_went.repeat(10) + bob_keeps_dropping

    _ = send("ann", "pass\n")
    expect receive("bob") == "ann passes.\nThe picture is worth 97. Turn 2 of 24: YOUR move.\n"
    close("ann")
    expect receive("bob") == ann_is_away
  })
}

test "drops are counted through a game's rounds, and afresh in the next game" with scenarios {
  with_server(() => {
    bobs_key = start(["ann", "bob"], "den")[1]
    bob_comes_and_goes(bobs_key, 11)
    expect receive("ann").ends_with(bob_keeps_dropping)
    for _ in 0..4 {
      close("bob")
      expect rejoin("bob", bobs_key).starts_with("Welcome back, bob.") and receive("ann") == ""
      for player in ["bob", "ann"] { _ = send(player, "fold\n") }
      wait(11s)
      _ = receive("ann")
    }

    expect send("ann", "start\n").contains("=== Round 1 of 4 ===")
    bob_comes_and_goes(bobs_key, 1)
    expect receive("ann") == bob_came_and_went
  })
}

test "a key that takes a seat from an open connection doesn't count as a drop" with scenarios {
  with_server(() => {
    key = start(["ann", "bob"], "den")[0]
    for number in 1..=12 {
      expect rejoin("ann{number}", key).starts_with(back_in_round_1)
    }

    expect receive("bob") == ""

    close("ann12")
    expect rejoin("ann13", key).starts_with(back_in_round_1)
    expect receive("bob") == "{ann_is_away}ann is back.\n"
  })
}

test "a player whose drop wasn't announced is still seen to leave" with scenarios {
  with_server(["--rejoin-time", "2s"], () => {
    bobs_key = start(["ann", "bob"], "den")[1]
    bob_comes_and_goes(bobs_key, 11)
    _ = receive("ann")
    close("bob")
    wait(1s + 700ms)
    expect receive("ann") == ""
    wait(400ms)
    ending = receive("ann")
    expect ending.starts_with("bob has left.\n")
    expect ending.ends_with("Game over: ann wins. Type start to play again.\n")
  })
}

test "a table seats ten players in ten seconds, and nobody hears of the next" with scenarios {
  with_server(() => {
    key = seat(["ann"], "den")[0]
    wait(11s)
    zed_visits_den(10)
    visit =
      "zed sits down. At the table: ann, zed.\nType start when everyone's here.\nzed has left.\n"
    expect receive("ann") == visit.repeat(10)
    expect send_first("zed", "join zed den") == too_busy and receive("ann") == ""

    expect send_first("cy", "join ann den") == "Somebody at that table has that name.\n"
    expect send_first("dee", "join zed nook").starts_with("zed sits down.")
    expect rejoin("ann2", key) == "Welcome back, ann.\n"
    wait(11s)
    expect send("zed", "join zed den\n").starts_with("zed sits down. At the table: ann, zed.\n")
  })
}

test "rejoins and refused joins don't make a table busy, and an empty one forgets" with scenarios {
  with_server(() => {
    key = seat(["ann"], "den")[0]
    for number in 0..10 { expect rejoin("ann{number}", key) == "Welcome back, ann.\n" }
    expect send("cy", "join ann den\n".repeat(10)).count("has that name") == 10
    zed_visits_den(9)
    expect send("cy", "join cy den\n") == too_busy

    _ = send("ann9", "quit\n")
    expect send("cy", "join cy den\n").starts_with("cy sits down. At the table: cy.\n")
    zed_visits_den(9)
  })
}

test "of twenty who pass through a table at once, it seats ten at most" with scenarios {
  with_server(() => {
    _ = seat(["ann"], "den")
    wait(11s)
    replies =
      simulate(only: [], () => tasks.map_index(20, i => send("p{i}", "join p{i} den\nquit\n")))
    seated = replies.count(reply => reply.contains("sits down"))
    expect 3 <= seated <= 10 and receive("ann").count("sits down") == seated
    expect seated == 10 or replies.all(reply => not reply.contains(too_busy))
  })
}

// A board and an unveiling in color are the most that a visit can send.
test "a stranger who starts and leaves game after game can't cut me off" with scenarios {
  with_server(() => {
    _ = send("ann", "join ann den\ncolor on\n")
    wait(11s)
    for _ in 0..50 {
      _ = send("zed", "join zed den\nstart\nquit\n")
      close("zed")
    }

    expect receive("ann").count("Game over: ann wins.") == 10
    expect send("ann", "color off\n") == "Color is off.\n"
  })
}

test "one address has 100 seats held at most, and others' are still held" with scenarios {
  with_server(host: "0.0.0.0", () => {
    key = start(["ann", "bob"], "den")[0]
    abandoned_keys = List.filled_by(25, number => start_from("far", "held{number}").1)
    var nook = start_from("far", "nook").0
    expect drop_last(edit nook) == "dee has left."

    close("ann")
    expect receive("bob") == ann_is_away
    expect rejoin("ann", key).starts_with(back_in_round_1)

    // A key works from any address, and its seat then stops counting.
    expect rejoin("traveler", abandoned_keys[0]).starts_with("Welcome back, ann.")
    expect drop_last(edit nook) == "cy has lost the connection."
    expect drop_last(edit nook) == "bob has left."

    // The connection that was lost is the one that counts, and not the one that first sat down.
    close("traveler")
    expect rejoin("traveler", abandoned_keys[0]).starts_with("Welcome back, ann.")
  })
}
