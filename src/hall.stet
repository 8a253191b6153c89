// All the tables, which every connection shares. A change runs on a draft, so if it fails or
// panics, the tables stay as they were. A table lasts while someone sits at it, so the listener's
// limit on connections and the limit on held seats limit them too.
import shared_state { SharedState, Table, Tx, Visitor }
import tasks
import ./command { Name, Request }
import ./key { Key }
import ./room { Address, ConnectionId, Outbox, Refusal, Room }

const output_added = tasks.Notify.new()
const tick_interval = 250ms
const max_held_seats = 1000
const max_held_seats_per_address = 100
const seat_taken = "Your seat was taken by a new connection. Goodbye.\n"

pub shared port Shared = SharedState<Hall>

pub type Hall {
  turn_time: Duration,
  rejoin_time: Duration,
  rooms: Table<Text, Room> = Table(),
  table_by_key: Table<Key, Text> = Table(),
  held_seat_count: Int = 0,                        // for players who are away, at all the tables
  held_by_address: Table<Address, Int> = Table(),  // the same seats, with no row for 0
  last_connection: ConnectionId = 0,
}

fn Hall.visit_tables(edit self, edit visitor: Visitor) {
  @rooms.visit(edit visitor)
  @table_by_key.visit(edit visitor)
  @held_by_address.visit(edit visitor)
}

pub fn new(turn_time: Duration, rejoin_time: Duration) -> SharedState<Hall> {
  shared_state.new(Hall { turn_time, rejoin_time }, Hall.visit_tables)
}

// Any change in which a player may drop, come back or leave is made through this, so that a key
// ends with its seat, a table ends with its players, and the counts of held seats stay true.
fn Hall.change_room<E>(edit self, edit tx: Tx, table: Str, change: fn(edit Room) fails E) fails E {
  edit room = @rooms.at_to_edit(table)
  keys = room.keys()
  held_before = room.held_seat_addresses()
  change(edit room)
  held_after = room.held_seat_addresses()
  for key in keys {
    if not room.has_key(key) { @table_by_key.remove(key) }
  }

  if room.is_empty() { @rooms.remove(table) }
  for address in held_before { @count_held_seat(address, -1) }
  for address in held_after { @count_held_seat(address, 1) }
  tx.wake_all(output_at(table))
}

fn Hall.count_held_seat(edit self, address: Address, change: Int) {
  @held_seat_count += change
  count = @seats_held_for(address) + change
  if count == 0 { @held_by_address.remove(address) } else { @held_by_address.put(address, count) }
}

fn Hall.seats_held_for(self, address: Address) -> Int { @held_by_address.get(address) else 0 }

fn Hall.can_hold_seat_for(self, address: Address) -> Bool {
  @held_seat_count < max_held_seats and @seats_held_for(address) < max_held_seats_per_address
}

fn Hall.next_connection(edit self) -> ConnectionId {
  @last_connection += 1
  @last_connection
}

// This is none once another connection has taken the seat, and the table may then be gone too.
fn Hall.player_on(self, table: Str, connection: ConnectionId) -> Name? {
  (try @rooms.get(table)).player_on(connection)
}

// A connection's hold on a seat, which is let go however that connection ends. It doesn't name
// the player, since another connection may take the seat at any time, so each use looks them up.
pub unique type Place { table: Text, connection: ConnectionId, address: Address }
  cleanup disconnect(table, connection, address)

pub fn join(table: Name, player: Name, address: Address) -> Place {
  connection = shared_state.change(Shared, (hall, tx) => {
    // Someone has typed join for rejoin, and the whole table would be told their key, or enough
    // of it to guess the rest.
    if key.resembling(player).any(each => hall.table_by_key.has(each)) { fail Refusal.name_is_key }

    var new_key = key.draw()
    while hall.table_by_key.has(new_key) { new_key = key.draw() }
    id = hall.next_connection()
    hall.rooms.get_or_insert(table, Room(hall.turn_time))
      .join(player, new_key, id, Clock.monotonic())
    hall.table_by_key.put(new_key, table)
    tx.wake_all(output_at(table))
    id
  })

  Place { table, connection, address }
}

pub fn rejoin(given_key: Str, address: Address) -> Place {
  (table, connection) = shared_state.change(Shared, (hall, tx) => {
    found: Text = hall.table_by_key.get(given_key) else fail Refusal.no_seat_held
    id = hall.next_connection()
    hall.change_room(edit tx, found, room => room.rejoin(given_key, id, Clock.monotonic()))
    (found, id)
  })

  Place { table, connection, address }
}

// This does nothing if the player has quit, or has moved to another connection.
fn disconnect(table: Str, connection: ConnectionId, address: Address) {
  shared_state.change(Shared, (hall, tx) => {
    player = hall.player_on(table, connection) else return
    now = Clock.monotonic()
    until = now + hall.rejoin_time
    can_hold = hall.can_hold_seat_for(address)
    hall.change_room(edit tx, table, room => {
      if room.has_game() and can_hold {
        room.hold_seat(player, until, address)
      } else {
        room.leave(player, now)
      }
    })
  })
}

// The answer comes by way of the outbox.
pub fn Place.ask(self, request: Request) {
  shared_state.change(Shared, (hall, tx) => {
    player = hall.player_on(@table, @connection) else return
    seed = Random.bytes(8).load_le64(0)
    hall.change_room(edit tx, @table, room => room.handle(player, request, Clock.monotonic(), seed))
  })
}

// Only the player's own task calls this, so there's nobody to wake.
pub fn Place.tell(self, line: Str) {
  shared_state.change(Shared, (hall, _) => {
    player = hall.player_on(@table, @connection) else return
    hall.rooms.at_to_edit(@table).tell(player, line)
  })
}

// Moves on each table where a deadline has passed, until the server stops.
pub fn keep_time() {
  while tasks.sleep(tick_interval) is :woke {
    now = Clock.monotonic()
    due = shared_state.read(Shared, hall => hall.rooms.keys_where((_, room) => room.is_due(now)))
    for table in due {
      // A panic here would otherwise end every game.
      tasks.isolated(() => tick(table)) catch why { Log.line("table {table} is stuck: {why}") }
    }
  }
}

fn tick(table: Str) {
  shared_state.change(Shared, (hall, tx) => {
    if not hall.rooms.has(table) { return }  // Its players may have just left.
    now = Clock.monotonic()
    hall.change_room(edit tx, table, room => {
      while room.is_due(now) { room.tick(now) }
    })
  })
}

fn output_at(table: Str) -> tasks.Notify { output_added.derive_from_text(table) }

// This is woken whenever `has_output` may have become true.
pub fn Place.on_output(self) -> tasks.Notify { output_at(@table) }

pub fn Place.has_output(self) -> Bool {
  shared_state.read(Shared, hall => {
    player = hall.player_on(@table, @connection) else return true  // It has yet to hear why.
    hall.rooms.at(@table).has_output(player)
  })
}

pub fn Place.is_in_game(self) -> Bool {
  shared_state.read(Shared, hall => hall.rooms.get(@table)?.has_game() else false)
}

pub fn Place.take_outbox(self) -> Outbox {
  shared_state.change(Shared, (hall, _) => {
    player = hall.player_on(@table, @connection)
      else return Outbox { text: seat_taken, is_last: true }
    hall.rooms.at_to_edit(@table).take_outbox(player)
  })
}

// Leaves the table, and returns the last that this connection is sent.
pub fn Place.quit(self) -> Text {
  shared_state.change(Shared, (hall, tx) => {
    player = hall.player_on(@table, @connection) else return seat_taken
    unsent = hall.rooms.at_to_edit(@table).take_outbox(player).text
    hall.change_room(edit tx, @table, room => room.leave(player, Clock.monotonic()))
    "{unsent}Goodbye.\n"
  })
}
