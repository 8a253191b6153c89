// Runs the built server on real sockets. It starts in an empty folder, with the program's path in
// PROGRAM and a free port in PORT.
import exec
import net
import settings

fn main() {
  program = Env.get("PROGRAM") else panic("PROGRAM isn't set")
  port = settings.port("PORT") else panic("PORT isn't set")
  command = exec.any_program(program, ["--listen", "127.0.0.1:{port}"])
  :started(server) = exec.start(command, exec.Start { output: :pipe, error: :inherit })
    else panic("the server didn't start")
  if Exec.stream(server, :output)?.next() is none { panic("the server didn't start") }

  client = net.connect("127.0.0.1", port)
  _ = ask(client, "join ann\n", "ann sits down")

  if exec.stop(server, :term, 10s) is not :exited(0) { panic("the server didn't stop cleanly") }
}

// Sends `request`, and returns all that arrives until `awaited` has.
fn ask(client: net.Conn, request: Str, awaited: Str) -> Text {
  client.add(request.bytes)
  var text = ""
  while not text.contains(awaited) {
    chunk = client.next() else panic("the connection closed before: {awaited}")
    text.add(chunk.utf8_lossy())
  }

  text
}
