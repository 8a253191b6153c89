import ./command

fn key_of(name: Str) -> Key { "key-of-{name}" }

fn Room.seat(edit self, name: Name) { @join(name, key_of(name), connection: 0) }

test "a player who never reads is cut off, and the others aren't" {
  var room = Room(30s)
  room.seat("ann")
  room.seat("bob")
  for _ in 0..100 {
    room.tell_everyone("x".repeat(1000))
    expect not room.take_outbox("bob").is_last
  }

  outbox = room.take_outbox("ann")
  expect outbox.is_last
  expect outbox.text.ends_with("x\nYou fell too far behind. Goodbye.\n")
  expect outbox.text.size < max_outbox_size + 100
}

type Step = join(Seat) | leave(Seat) | ask(Seat, Request) | wait

// This begins in a game, which few generated steps would reach by themselves.
test "no order of comings, goings and commands breaks a table" (steps: List<Step>) {
  names: List<Name> = ["ann", "bob", "cy", "dee"]
  var room = Room(30s), now = Clock.monotonic()
  for name in names[..3] { room.seat(name) }
  room.handle("ann", :start, now, 1)
  for step in steps {
    match step {
      :join(seat) => room.seat(names[seat]) catch _ {}
      :leave(seat) if room.names().has(names[seat]) => room.leave(names[seat], now)
      :ask(seat, request) if room.names().has(names[seat]) => {
        room.handle(names[seat], request, now, 2) catch _ {}
      }
      :leave(_) | :ask(_, _) => {}
      :wait => {
        now += 30s
        room.tick(now)
      }
    }

    if room.game is some(game) {
      present = game.contestants.filter(each => not each.has_left).map(each => each.name)
      expect present.join(" ") == room.names().join(" ") and present.size >= 2
    }
  }
}

// Whether a player was warned is judged by what they read, and not by what the round remembers.
test "a player is put out just when they miss the turn after a warning" (steps: List<Step>) {
  names: List<Name> = ["ann", "bob", "cy", "dee"]
  var room = Room(30s), now = Clock.monotonic(), is_warned = [false; 4]
  for name in names { room.seat(name) }
  room.handle("ann", :start, now, 1)
  for name in names { _ = room.take_outbox(name) }
  for step in steps.flat_map(step => [step, Step.wait]) {
    stage = room.game?.stage() else return
    match step {
      :leave(seat) if room.names().has(names[seat]) => room.leave(names[seat], now)
      :ask(seat, request) if room.names().has(names[seat]) => {
        room.handle(names[seat], request, now, 2) catch _ {}
      }
      :join(_) | :leave(_) | :ask(_, _) => {}
      :wait => {
        now += 30s
        room.tick(now)
      }
    }

    for seat, name in names {
      if not room.names().has(name) { continue }
      text = room.take_outbox(name).text
      has_missed = step is :wait and stage is :turn(mover, _) and mover == seat
      expect text.contains("{name} runs out of time again") == (has_missed and is_warned[seat])
      expect text.contains("Miss your next turn") == (has_missed and not is_warned[seat])
      if has_missed and room.game is some(game) {
        expect game.round.standing(seat) == if is_warned[seat] { :out } else { :guessing }
      }

      if has_missed { is_warned[seat] = true }
      clearing: List<Text> = ["=== Round", "{name} slides", "{name} passes", "{name} guesses"]
      if clearing.any(news => text.contains(news)) { is_warned[seat] = false }
    }
  }
}

// Ann and then bob lose their connections, and are held for these times. The first turn is ann's,
// and ends after 30 seconds. Returns the news that cy has when the clock is next checked.
fn news_after_holds(ann_held: Duration, bob_held: Duration) -> List<Text> {
  var room = Room(30s), start = Clock.monotonic()
  for name in [Name("ann"), "bob", "cy", "dee"] { room.seat(name) }
  room.handle("ann", :start, start, 1)
  room.hold_seat("ann", start + ann_held)
  room.hold_seat("bob", start + bob_held)
  _ = room.take_outbox("cy")
  while room.is_due(start + 31s) { room.tick(start + 31s) }
  room.take_outbox("cy").text
    .lines()
    .filter(line => not line.starts_with("The"))
    .map(line => copy line)
}

test news_after_holds {
  29s, 28s => ["bob has left.", "ann has left."]
  29s, 32s => ["ann has left."]
  31s, 29s => ["bob has left.", "ann runs out of time.", "ann has left."]
  30s, 30s => ["ann runs out of time.", "ann has left.", "bob has left."]
}

test "a key expires on time, even before the clock is checked" {
  var room = Room(30s), until = Clock.monotonic() + 2s
  for name in [Name("ann"), "bob"] { room.seat(name) }
  room.handle("ann", :start, Clock.monotonic(), 1)
  room.hold_seat("ann", until)
  expect room.rejoin(key_of("ann"), 1, until) fails :no_seat_held
  expect room.rejoin(key_of("ann"), 1, until - 1ms) succeeds
}
