// A scene runs the real main on a simulated network and clock, so a wait takes no time and a race
// can be repeated. These are about the server itself, and scenes/ has a file for each subject of
// the game.
import server/scenarios { checkpoint, send_sigterm, write_bytes }
import ./scenes/helpers { receive, seat, send }

pub fn with_server(options: [Text] = [], host: Str = "127.0.0.1", scenario: fn()) {
  scenarios.run(main, settings: ["--listen", "{host}:8090"] + options, scenario)
}

test "a typing mistake is forgiven, but an endless line isn't" with scenarios {
  with_server(() => {
    _ = seat(["ann"])
    expect send("ann", "\n") == ""
    expect send("ann", "dance\n").starts_with("That isn't a command.")
    reply = write_bytes("ann", "x".repeat(1000), 1s)
    expect reply.bytes() == "That line is too long. Goodbye.\n" and reply.is_closed()
  })
}

test "someone can quit without sitting down" with scenarios {
  with_server(() => {
    expect receive("ann").starts_with("THROUGH COLORED PANES\n")
    reply = write_bytes("ann", "quit\n", 1s)
    expect reply.bytes() == "Goodbye.\n" and reply.is_closed()
  })
}

test "a shutdown tells the players, and doesn't wait for them" with scenarios {
  with_server(() => {
    _ = seat(["ann"])
    since = checkpoint()
    send_sigterm()
    expect since.exit_codes() == [0]
    expect checkpoint().at - since.at < 1000
    expect receive("ann") == "The server is shutting down. Goodbye.\n"
  })
}

test "help is there before and after sitting down" with scenarios {
  with_server(() => {
    expect receive("ann").contains("rejoin KEY")
    answers = send("ann", "help\npictures\n")
    expect answers.contains("guess WORD") and answers.ends_with("tree, umbrella\n")
    expect answers.contains("Run out of time on two of your turns")
    expect answers.contains("\n  history ")
    expect answers.contains("rejoin KEY") and answers.contains("your seat is held")
    _ = seat(["ann"])
    expect send("ann", "help\npictures\n") == answers
  })
}

test "a time of under a second or over an hour is refused" with scenarios {
  option = each("--turn-time", "--rejoin-time")
  time = each("0s", "2h")
  with_server(() => {
    ended = scenarios.run_command("--listen 127.0.0.1:8091 {option} {time}")
    expect ended.exit_code == 2 and ended.stderr == "error: {option} must be 1s to 1h\n"
  })
}
