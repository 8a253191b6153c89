test "a player who never reads is cut off, and the others aren't" {
  var room = Room(30s)
  room.join("ann")
  room.join("bob")
  for _ in 0..100 {
    room.tell_everyone("x".repeat(1000))
    expect not room.take_outbox("bob").is_last
  }

  outbox = room.take_outbox("ann")
  expect outbox.is_last
  expect outbox.text.ends_with("x\nYou fell too far behind. Goodbye.\n")
  expect outbox.text.size < max_outbox_size + 100
}
