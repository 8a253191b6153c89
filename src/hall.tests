fn address(number: Int) -> Address { some(:v4(u32(number))) }

const home = address(0)

test "a connection whose seat was taken can't act, hear or leave" with Shared = new(45s, 2m) {
  first = join("den", "ann", home)
  bob = join("den", "bob", home)
  second = rejoin(key_at("den", 0), home)
  bob.ask(:start)
  _ = bob.take_outbox()
  _ = second.take_outbox()

  first.ask(:play(:pass))
  first.tell("Hello.")
  expect first.has_output() and first.take_outbox() == Outbox { text: seat_taken, is_last: true }
  expect first.quit() == seat_taken
  _ = take first
  expect not bob.has_output() and not second.has_output()
}

test "nor does it get the seat of a later player with the same name" with Shared = new(45s, 2m) {
  first = join("den", "ann", home)
  _ = rejoin(key_at("den", 0), home).quit()
  expect first.take_outbox().text == seat_taken and not first.is_in_game()

  namesake = join("den", "ann", home)
  expect first.take_outbox().text == seat_taken
  _ = take first
  expect namesake.take_outbox().text.starts_with("ann sits down.")
}

fn key_at(table: Str, position: Int) -> Key {
  shared_state.read(Shared, hall => hall.rooms.at(table).keys()[position])
}

// Ann starts a game at this table and loses her connection. Returns the first line that bob hears.
fn drop_out_of_game(table: Name, from: Address = home) -> Text {
  bob = join(table, "bob", home)
  ann = join(table, "ann", from)
  ann.ask(:start)
  _ = bob.take_outbox()
  _ = take ann
  line: Text = bob.take_outbox().text.cut('\n').0
  _ = bob.quit()
  line
}

test "1,000 seats are held, and each that's given up makes room" with Shared = new(45s, 2m) {
  for number in 0..250 {
    places = [Name("ann"), "bob", "cy", "dee"].map(
      name => join("den{number}", name, address(1 + number / 25))
    )
    places[0].ask(:start)
  }

  expect drop_out_of_game("full") == "ann has left."

  // This makes room for one, and so does the end of each game that follows.
  back = rejoin(key_at("den0", 0), home)
  for _ in 0..2 {
    expect drop_out_of_game("spare") == "ann has lost the connection."
  }

  _ = take back
  expect drop_out_of_game("full") == "ann has left."

  _ = tasks.within(2m + 1s, keep_time)
  expect shared_state.read(Shared, hall => {
    hall.held_seat_count == 0
      and hall.held_by_address.is_empty()
      and hall.rooms.is_empty()
      and hall.table_by_key.is_empty()
  })
}

type Stranger = Int where 1 <= it <= 2
type Games = Int where 0 <= it <= 30
type Seconds = Int where 0 <= it <= 130

type Step =
  | abandon_games(Stranger, Games)
  | rejoin_and_drop(Stranger, nth_held: Size)
  | rejoin_and_quit(Stranger, nth_held: Size)
  | wait(Seconds)

// The model is the address from which each key's player last dropped, while that key works.
test "whether my seat is held depends only on how many my own address has" (steps: [Step; 5])
    with Shared = new(45s, 2m) {
  var lost = Map<Key, Stranger>()
  for number, step in [Step.abandon_games(1, 25)] + steps[..] {
    match step {
      :abandon_games(stranger, games) => for game in 0..games {
        table: Name = "den{number}x{game}"
        places = [Name("ann"), "bob", "cy", "dee"].map(name => join(table, name, address(stranger)))
        places[0].ask(:start)
        for position in 0..4 { lost[key_at(table, position)] = stranger }
      }
      :rejoin_and_drop(stranger, nth) | :rejoin_and_quit(stranger, nth) => {
        if lost.is_empty() { continue }
        held_key = lost.keys()[nth % lost.size]
        place = rejoin(held_key, address(stranger))
        if step is :rejoin_and_quit(_, _) { _ = place.quit() }
        lost[held_key] = stranger
      }
      :wait(seconds) => _ = tasks.within(1s * seconds, keep_time)
    }

    lost.retain((held_key, _) => shared_state.read(Shared, hall => hall.table_by_key.has(held_key)))
    for from in 0..=2 {
      held = lost.count((_, stranger) => stranger == from)
      expect held <= 100
      expect drop_out_of_game("mine", address(from))
        == if held < 100 { "ann has lost the connection." } else { "ann has left." }
    }
  }
}

type Position = Int where 0 <= it <= 14
type Digit = Int where 0 <= it < 36
type Slip = miss(Position) | add(Position, Digit) | change(Position, Digit)

fn with_slip(text: Str, slip: Slip) -> Text {
  match slip {
    :miss(at) if at < text.size => "{text[..at]}{text[at + 1..]}"
    :add(at, digit) if at <= text.size => "{text[..at]}{digit.to_radix(36, 1)}{text[at..]}"
    :change(at, digit) if at < text.size => "{text[..at]}{digit.to_radix(36, 1)}{text[at + 1..]}"
    else => text
  }
}

// Whether no more than one character of either is left, once the ends that they share are cut off.
fn differ_by_one_at_most(one: Str, other: Str) -> Bool {
  if one.is_empty() or other.is_empty() { return max(one.size, other.size) <= 1 }
  if one[0] == other[0] { return differ_by_one_at_most(one[1..], other[1..]) }
  if one.last_bytes(1) != other.last_bytes(1) { return max(one.size, other.size) <= 1 }
  differ_by_one_at_most(one[..one.size - 1], other[..other.size - 1])
}

test "a table is told a name unless it's within one slip of a working key" (slips: [Slip; 3])
    with Shared = new(45s, 2m) {
  ann = join("den", "ann", home)
  zed = join("main", "zed", home)
  anns_key = key_at("den", 0)
  var typed = copy anns_key
  for slip in slips {
    typed = with_slip(typed, slip)
    _ = zed.take_outbox()
    if differ_by_one_at_most(typed, anns_key) {
      expect join("main", typed, home) fails :name_is_key
      expect not zed.has_output()
    } else {
      _ = join("main", typed, home)
      expect zed.take_outbox().text.starts_with("{typed} sits down.")
    }
  }

  _ = ann.quit()
  expect join("main", with_slip(anns_key, slips[0]), home) succeeds
}

type Sitters = Int where 0 <= it <= 4
type Visits = Int where 0 <= it <= 10

// The table may be new, waiting, full, playing or too busy, and the key's own or another.
test "a key is refused as a key, whatever the state of the table" (
  sitters: Sitters,
  visits: Visits,
  is_started: Bool,
  slip: Slip?,
) with Shared = new(45s, 2m) {
  _ann = join("den", "ann", home)
  table: Name = each("den", "nook")
  var places = List<Place>()
  for number in 0..sitters + visits {
    place = join(table, "p{number}", home) catch _ { break }
    if number < sitters { places.push(place) }
  }

  if is_started and places.size >= 2 { places[0].ask(:start) }
  anns_key = key_at("den", 0)
  typed: Name = if slip is some(made) { with_slip(anns_key, made) } else { anns_key }
  for place in places { _ = place.take_outbox() }
  expect join(table, typed, home) fails :name_is_key
  expect places.all(place => not place.has_output())
}
