// panes --listen HOST:PORT [--turn-time DURATION] [--rejoin-time DURATION]
//
// Serves Through Colored Panes, a picture-guessing contest, to line-by-line clients.

import cli
import net
import tasks
import server/listener
import ./hall { Shared }
import ./talk

data Options is cli.Cli {
  listen: net.Address,          // where players connect
  turn_time: TimeLimit = 45s,   // how long a player has to move
  rejoin_time: TimeLimit = 2m,  // how long a seat is held after a lost connection
}

type TimeLimit = Duration where 1s <= it <= 1h

// The exit code is 2 for a bad option, and 1 for any other failure.
fn main() {
  Options { listen: address, turn_time, rejoin_time } = cli.read<Options>("panes")
  with Shared = hall.new(turn_time, rejoin_time) {
    has_listened = listener.serve(
      address.host,
      address.port,
      talk.options,
      port => Console.line("listening on {address.line_with_port(port)}"),
      connection => talk.handle_connection(edit connection, turn_time),
      talk.send_goodbye,
      background: hall.keep_time,
    )
    if not has_listened { tasks.quit(1) }
  }
}
