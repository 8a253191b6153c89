// All the tables, which every connection shares. A change runs on a draft, so if it fails or
// panics, the tables stay as they were. A table lasts while someone sits at it, so the listener's
// limit on connections limits them too.
import shared_state { SharedState, Table, Visitor }
import tasks
import ./command { Name, Request }
import ./key
import ./room { Outbox, Room }

const output_added = tasks.Notify.new()
const tick_interval = 250ms

pub shared port Shared = SharedState<Hall>
pub type Hall { turn_time: Duration, rooms: Table<Text, Room> = Table() }

fn Hall.visit_tables(edit self, edit visitor: Visitor) { @rooms.visit(edit visitor) }

pub fn new(turn_time: Duration) -> SharedState<Hall> {
  shared_state.new(Hall { turn_time }, Hall.visit_tables)
}

// A place at a table, which is given up however its connection ends.
pub unique type Place { table: Text, player: Text } cleanup leave(table, player)

pub fn join(table: Name, player: Name) -> Place {
  shared_state.change(Shared, (hall, tx) => {
    hall.rooms.get_or_insert(table, Room(hall.turn_time)).join(player, key.draw())
    tx.wake_all(output_at(table))
  })

  Place { table, player }
}

fn leave(table: Str, player: Str) {
  shared_state.change(Shared, (hall, tx) => {
    edit room = hall.rooms.at_to_edit(table)
    room.leave(player, Clock.monotonic())
    if room.is_empty() { hall.rooms.remove(table) }
    tx.wake_all(output_at(table))
  })
}

// The answer comes by way of the outbox.
pub fn Place.ask(self, request: Request) {
  shared_state.change(Shared, (hall, tx) => {
    seed = Random.bytes(8).load_le64(0)
    hall.rooms.at_to_edit(@table).handle(@player, request, Clock.monotonic(), seed)
    tx.wake_all(output_at(@table))
  })
}

// Only the player's own task calls this, so there's nobody to wake.
pub fn Place.tell(self, line: Str) {
  shared_state.change(Shared, (hall, _) => hall.rooms.at_to_edit(@table).tell(@player, line))
}

// Moves on each game whose deadline has passed, until the server stops.
pub fn keep_time() {
  while tasks.sleep(tick_interval) is :woke {
    now = Clock.monotonic()
    due = shared_state.read(Shared, hall => hall.rooms.keys_where((_, room) => room.is_due(now)))
    for table in due {
      // A panic here would otherwise end every game.
      tasks.isolated(() => tick(table)) catch why { Log.line("table {table} is stuck: {why}") }
    }
  }
}

fn tick(table: Str) {
  shared_state.change(Shared, (hall, tx) => {
    edit room = hall.rooms.get_to_edit(table) else return  // Its players may have just left.
    room.tick(Clock.monotonic())
    tx.wake_all(output_at(table))
  })
}

fn output_at(table: Str) -> tasks.Notify { output_added.derive_from_text(table) }

// This is woken whenever `has_output` may have become true.
pub fn Place.on_output(self) -> tasks.Notify { output_at(@table) }

pub fn Place.has_output(self) -> Bool {
  shared_state.read(Shared, hall => hall.rooms.at(@table).has_output(@player))
}

pub fn Place.is_in_game(self) -> Bool {
  shared_state.read(Shared, hall => hall.rooms.at(@table).has_game())
}

pub fn Place.take_outbox(self) -> Outbox {
  shared_state.change(Shared, (hall, _) => hall.rooms.at_to_edit(@table).take_outbox(@player))
}
