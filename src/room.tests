import ./command

test "a player who never reads is cut off, and the others aren't" {
  var room = Room(30s)
  room.join("ann")
  room.join("bob")
  for _ in 0..100 {
    room.tell_everyone("x".repeat(1000))
    expect not room.take_outbox("bob").is_last
  }

  outbox = room.take_outbox("ann")
  expect outbox.is_last
  expect outbox.text.ends_with("x\nYou fell too far behind. Goodbye.\n")
  expect outbox.text.size < max_outbox_size + 100
}

type Step = join(Seat) | leave(Seat) | ask(Seat, Request) | wait

// This begins in a game, which few generated steps would reach by themselves.
test "no order of comings, goings and commands breaks a table" (steps: List<Step>) {
  names: List<Name> = ["ann", "bob", "cy", "dee"]
  var room = Room(30s), now = Clock.monotonic()
  for name in names[..3] { room.join(name) }
  room.handle("ann", :start, now, 1)
  for step in steps {
    match step {
      :join(seat) => room.join(names[seat]) catch _ {}
      :leave(seat) if room.names().has(names[seat]) => room.leave(names[seat], now)
      :ask(seat, request) if room.names().has(names[seat]) => {
        room.handle(names[seat], request, now, 2) catch _ {}
      }
      :leave(_) | :ask(_, _) => {}
      :wait => {
        now += 30s
        room.tick(now)
      }
    }

    if room.game is some(game) {
      present = game.contestants.filter(each => not each.has_left).map(each => each.name)
      expect present.join(" ") == room.names().join(" ") and present.size >= 2
    }
  }
}
