// Handles one connection: it reads commands, and sends the player whatever their table has for
// them.
import net
import tasks
import server/listener { Connection }
import ./command
import ./hall { Place }
import ./help
import ./round

const max_line_size = 256

pub const options: listener.Options = listener.Options {
  idle_timeout: 5m,
  shutdown_timeout: 4s,
  files_per_connection: 0,
  memory_per_connection: 160 << 10,  // a full outbox, and another that's being sent
  limits: tasks.Limits { cpu: :per_slice(10s), memory: 4 << 20 },
}

pub fn handle_connection(edit connection: Connection, turn_time: Duration) {
  connection.send(help.welcome)
  place = find_place(edit connection) else return

  // Someone who names the last picture at once is quiet for a whole round, and may want a rematch.
  play(edit connection, place, quiet_limit: 1h + turn_time * (round.max_turns + 1))
}

// Returns none if the player quits without sitting down. People make typing mistakes, so a bad
// line doesn't end the connection.
fn find_place(edit connection: Connection) -> Place? {
  address = connection.address()  // It can't be asked for once the connection is lost.
  loop {
    connection.mark_idle()
    line = connection.read_line(max_line_size)
    reply: Text = match command.parse(line) {
      :join(player, table) => {
        return hall.join(table, player, address) catch refusal {
          connection.send("{refusal.advice}\n")
          continue
        }
      }
      :rejoin(key) => {
        return hall.rejoin(key, address) catch refusal {
          connection.send("{refusal.advice}\n")
          continue
        }
      }
      :ask(_) => "Sit down first. Type: join NAME"
      :help => help.rules
      :pictures => help.picture_list()
      :mistake(advice) => advice
      :blank => continue
      :quit => {
        connection.send("Goodbye.\n")
        return none
      }
    }

    connection.send("{reply}\n")
  }
}

// Every reply goes through the outbox, so that none overtakes the news that explains it.
fn play(edit connection: Connection, place: Place, quiet_limit: Duration) {
  loop {
    outbox = place.take_outbox()
    connection.send(outbox.text)
    if outbox.is_last { return }

    // A game has its own rule for silence, and always ends. Both its start and its end are news, so
    // they bring this loop round.
    connection.idle_timeout = if place.is_in_game() { forever } else { quiet_limit }
    connection.mark_idle()
    line = connection.read_line_or(max_line_size, place.on_output(), () => place.has_output())
      else continue
    match command.parse(line) {
      :join(_, _) | :rejoin(_) => place.tell("You already have a seat.")
      :ask(request) => place.ask(request) catch refusal { place.tell(refusal.advice) }
      :help => place.tell(help.rules)
      :pictures => place.tell(help.picture_list())
      :mistake(advice) => place.tell(advice)
      :blank => {}
      :quit => return connection.send(place.quit())
    }
  }
}

// The listener calls this whenever a connection ends, unless handle_connection returned normally.
pub fn send_goodbye(socket: net.Conn, reason: listener.EndReason) {
  match reason {
    :full => _ = Net.write(socket, "The server is full. Try again later.\n")
    :draining => _ = Net.write(socket, "The server is shutting down. Goodbye.\n")
    :idle => _ = Net.write(socket, "You've been quiet for too long. Goodbye.\n")
    :too_long => _ = Net.write(socket, "That line is too long. Goodbye.\n")
    :stopped(_) | :closed | :aborted => {}
  }
}
