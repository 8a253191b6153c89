test "a connection whose seat was taken can't act, hear or leave" with Shared = new(45s, 2m) {
  first = join("den", "ann")
  bob = join("den", "bob")
  second = rejoin(key_at("den", 0))
  bob.ask(:start)
  _ = bob.take_outbox()
  _ = second.take_outbox()

  first.ask(:play(:pass))
  first.tell("Hello.")
  expect first.has_output() and first.take_outbox() == Outbox { text: seat_taken, is_last: true }
  expect first.quit() == seat_taken
  _ = take first
  expect not bob.has_output() and not second.has_output()
}

test "nor does it get the seat of a later player with the same name" with Shared = new(45s, 2m) {
  first = join("den", "ann")
  _ = rejoin(key_at("den", 0)).quit()
  expect first.take_outbox().text == seat_taken and not first.is_in_game()

  namesake = join("den", "ann")
  expect first.take_outbox().text == seat_taken
  _ = take first
  expect namesake.take_outbox().text.starts_with("ann sits down.")
}

fn key_at(table: Str, position: Int) -> Key {
  shared_state.read(Shared, hall => hall.rooms.at(table).keys()[position])
}

// Ann starts a game at this table and loses her connection. Returns the first line that bob hears.
fn drop_out_of_game(table: Name) -> Text {
  bob = join(table, "bob")
  ann = join(table, "ann")
  ann.ask(:start)
  _ = bob.take_outbox()
  _ = take ann
  line: Text = bob.take_outbox().text.cut('\n').0
  _ = bob.quit()
  line
}

test "1,000 seats are held, and each that's given up makes room" with Shared = new(45s, 2m) {
  for number in 0..250 {
    places = [Name("ann"), "bob", "cy", "dee"].map(name => join("den{number}", name))
    places[0].ask(:start)
  }

  expect drop_out_of_game("full") == "ann has left."

  // This makes room for one, and so does the end of each game that follows.
  back = rejoin(key_at("den0", 0))
  for _ in 0..2 {
    expect drop_out_of_game("spare") == "ann has lost the connection."
  }

  _ = take back
  expect drop_out_of_game("full") == "ann has left."

  _ = tasks.within(2m + 1s, keep_time)
  expect shared_state.read(Shared, hall => {
    hall.held_seats == 0 and hall.rooms.is_empty() and hall.table_by_key.is_empty()
  })
}
