test "a connection whose seat was taken can't act, hear or leave" with Shared = new(45s, 2m) {
  first = join("den", "ann")
  bob = join("den", "bob")
  second = rejoin(key_at(0))
  bob.ask(:start)
  _ = bob.take_outbox()
  _ = second.take_outbox()

  first.ask(:play(:pass))
  first.tell("Hello.")
  expect first.has_output() and first.take_outbox() == Outbox { text: seat_taken, is_last: true }
  expect first.quit() == seat_taken
  _ = take first
  expect not bob.has_output() and not second.has_output()
}

test "nor does it get the seat of a later player with the same name" with Shared = new(45s, 2m) {
  first = join("den", "ann")
  _ = rejoin(key_at(0)).quit()
  expect first.take_outbox().text == seat_taken and not first.is_in_game()

  namesake = join("den", "ann")
  expect first.take_outbox().text == seat_taken
  _ = take first
  expect namesake.take_outbox().text.starts_with("ann sits down.")
}

fn key_at(position: Int) -> Key {
  shared_state.read(Shared, hall => hall.rooms.at("den").keys()[position])
}
