// Runs the built server on real sockets, with many full tables playing at once. It starts in an
// empty folder, with the program's path in PROGRAM and a free port in PORT.
import exec
import net
import settings
import tasks

const table_count = 50
const players: List<Text> = ["ann", "bob", "cy", "dee"]

fn main() {
  program = Env.get("PROGRAM") else panic("PROGRAM isn't set")
  port = settings.port("PORT") else panic("PORT isn't set")
  command = exec.any_program(program, ["--listen", "127.0.0.1:{port}", "--turn-time", "10m"])
  :started(server) = exec.start(command, exec.Start { output: :pipe, error: :inherit })
    else panic("the server didn't start")
  if Exec.stream(server, :output)?.next() is none { panic("the server didn't start") }

  _ = tasks.map_index(table_count, number => {
    clients = players.map(_ => net.connect("127.0.0.1", port))
    play_longest_round(clients, "table{number}")
  })

  client = net.connect("127.0.0.1", port)
  longest_line = "help".pad_end(256)
  ask(client, "{longest_line}\n", "guess WORD")
  ask(client, "{longest_line} \n", "That line is too long.")

  if exec.stop(server, :term, 10s) is not :exited(0) { panic("the server didn't stop cleanly") }
}

// Every turn is a slide, drawn in color. Then it waits for the server's clock to begin round 2.
fn play_longest_round(clients: [net.Conn], table: Str) {
  for seat, client in clients {
    ask(client, "join {players[seat]} {table}\ncolor on\n", "Color is on.")
  }

  clients[0].add("start\n".bytes)
  for turn in 0..24 {
    for client in clients { wait_for(client, "Turn {turn + 1} of 24") }
    clients[turn % 4].add("red {["left", "right"][turn % 2]} 12\n".bytes)
  }

  for client in clients { wait_for(client, "No turns are left") }
  for client in clients { client.add("fold\n".bytes) }
  for client in clients { wait_for(client, "=== Round 2 of 4 ===") }
}

fn ask(client: net.Conn, request: Str, awaited: Str) {
  client.add(request.bytes)
  wait_for(client, awaited)
}

fn wait_for(client: net.Conn, awaited: Str) {
  var text = ""
  while not text.contains(awaited) {
    chunk = client.next() else panic("the connection closed before: {awaited}")
    text.add(chunk.utf8_lossy())
  }
}
