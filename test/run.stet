// Runs the built server on real sockets, with many full tables playing at once. It starts in an
// empty folder, with the program's path in PROGRAM and a free port in PORT.
import exec
import net
import settings
import sockets { Sockets }
import tasks

const table_count = 50
const players: List<Text> = ["ann", "bob", "cy", "dee"]

fn main() {
  program = Env.get("PROGRAM") else panic("PROGRAM isn't set")
  port = settings.port("PORT") else panic("PORT isn't set")
  command = exec.any_program(program, [
    "--listen",
    "127.0.0.1:{port}",
    "--turn-time",
    "10m",
    "--rejoin-time",
    "10m",
  ])
  :started(server) = exec.start(command, exec.Start { output: :pipe, error: :inherit })
    else panic("the server didn't start")
  if Exec.stream(server, :output)?.next() is none { panic("the server didn't start") }

  fill_and_free_held_seats(port)
  _ = tasks.map_index(table_count, number => {
    clients = players.map(_ => net.connect("127.0.0.1", port))
    play_longest_round(clients, "table{number}")
  })

  client = net.connect("127.0.0.1", port)
  longest_line = "help".pad_end(256)
  ask(client, "{longest_line}\n", "guess WORD")
  ask(client, "{longest_line} \n", "That line is too long.")

  if exec.stop(server, :term, 10s) is not :exited(0) { panic("the server didn't stop cleanly") }
}

// Whole tables drop out of their games until each of ten addresses, and so the server, has all the
// seats held that it can. Then they all come back from another address, and quit.
fn fill_and_free_held_seats(port: net.Port) {
  var keys = List<List<Text>>()
  for last_byte in 2..12 {
    address = "127.0.0.{last_byte}"
    for _ in 0..25 { keys.push(abandon_game(port, address, "held{keys.size}")) }
    expect_no_seat_held(port, address)
  }

  expect_no_seat_held(port, "127.0.0.1")

  _ = tasks.map(keys, max_tasks: table_count, table_keys => {
    returned = players.map(_ => net.connect("127.0.0.1", port))
    for seat, client in returned {
      ask(client, "rejoin {table_keys[seat]}\n", "Welcome back, {players[seat]}. Round 1 of 4.")
    }

    for client in returned { ask(client, "quit\n", "Goodbye.") }
  })
}

fn expect_no_seat_held(port: net.Port, address: Str) {
  clients = players.map(_ => connect_from(address, port))
  _ = start_game(clients, "extra")
  ask(clients[0], "x".repeat(300), "That line is too long.")
  wait_for(clients[1], "ann has left.")
  for client in clients[1..] { ask(client, "quit\n", "Goodbye.") }
}

fn connect_from(address: Str, port: net.Port) -> net.Conn {
  :ok(client) = Sockets.open(:ipv4) else panic("no socket could be opened")
  if Sockets.bind(client, net.any_host(address), 0) is not :done {
    panic("{address} isn't one of this machine's addresses")
  }

  if Sockets.connect(client, "127.0.0.1", port) is not :connected { panic("the server is gone") }
  client
}

// Returns the keys of four players, once the server has ended each one's connection.
fn abandon_game(port: net.Port, address: Str, table: Str) -> List<Text> {
  clients = players.map(_ => connect_from(address, port))
  keys = start_game(clients, table)
  for client in clients { ask(client, "x".repeat(300), "That line is too long.") }
  keys
}

fn start_game(clients: [net.Conn], table: Str) -> List<Text> {
  for seat, client in clients { ask(client, "join {players[seat]} {table}\n", "sits down") }
  clients[0].add("start\n".bytes)
  clients.map(client => {
    above = read_until(client, "\n=== Round 1").cut_text("\n=== Round 1").0
    copy above.last_bytes(12)
  })
}

// Every turn is a slide, drawn in color. Then it waits for the server's clock to begin round 2.
fn play_longest_round(clients: [net.Conn], table: Str) {
  for seat, client in clients {
    ask(client, "join {players[seat]} {table}\ncolor on\n", "Color is on.")
  }

  clients[0].add("start\n".bytes)
  var slides = ""
  for turn in 0..24 {
    for client in clients { wait_for(client, "Turn {turn + 1} of 24") }
    slide = "red {["left", "right"][turn % 2]} 12\n"
    clients[turn % 4].add(slide.bytes)
    slides.add("{players[turn % 4]} slides {slide.trim()}.\n")
  }

  for client in clients { wait_for(client, "No turns are left") }
  for client in clients { ask(client, "history\n", "Moves in round 1:\n{slides}") }

  for client in clients { client.add("fold\n".bytes) }
  for client in clients { wait_for(client, "=== Round 2 of 4 ===") }
}

fn ask(client: net.Conn, request: Str, awaited: Str) {
  client.add(request.bytes)
  wait_for(client, awaited)
}

fn wait_for(client: net.Conn, awaited: Str) { _ = read_until(client, awaited) }

fn read_until(client: net.Conn, awaited: Str) -> Text {
  var text = ""
  while not text.contains(awaited) {
    chunk = client.next() else panic("the connection closed before: {awaited}")
    text.add(chunk.utf8_lossy())
  }

  text
}
