import ./command
import ./gallery

fn key_of(name: Str) -> Key { "key-of-{name}" }

fn Room.seat(edit self, name: Name) {
  @join(name, key_of(name), connection: 0, now: Clock.monotonic())
}

test "a player who never reads is cut off, and the others aren't" {
  var room = Room(30s)
  room.seat("ann")
  room.seat("bob")
  for _ in 0..100 {
    room.tell_everyone("x".repeat(1000))
    expect not room.take_outbox("bob").is_last
  }

  outbox = room.take_outbox("ann")
  expect outbox.is_last
  expect outbox.text.ends_with("x\nYou fell too far behind. Goodbye.\n")
  expect outbox.text.size < max_outbox_size + 100
}

type Step = join(Seat) | leave(Seat) | ask(Seat, Request) | wait

// This begins in a game, which few generated steps would reach by themselves.
test "no order of comings, goings and commands breaks a table" (steps: List<Step>) {
  names: List<Name> = ["ann", "bob", "cy", "dee"]
  var room = Room(30s), now = Clock.monotonic()
  for name in names[..3] { room.seat(name) }
  room.handle("ann", :start, now, 1)
  for step in steps {
    match step {
      :join(seat) => room.seat(names[seat]) catch _ {}
      :leave(seat) if room.names().has(names[seat]) => room.leave(names[seat], now)
      :ask(seat, request) if room.names().has(names[seat]) => {
        room.handle(names[seat], request, now, 2) catch _ {}
      }
      :leave(_) | :ask(_, _) => {}
      :wait => {
        now += 30s
        room.tick(now)
      }
    }

    if room.game is some(game) {
      present = game.contestants.filter(each => not each.has_left).map(each => each.name)
      expect present.join(" ") == room.names().join(" ") and present.size >= 2
    }
  }
}

// Whether a player was warned is judged by what they read, and not by what the round remembers.
test "a player is put out just when they miss the turn after a warning" (steps: List<Step>) {
  names: List<Name> = ["ann", "bob", "cy", "dee"]
  var room = Room(30s), now = Clock.monotonic(), is_warned = [false; 4]
  for name in names { room.seat(name) }
  room.handle("ann", :start, now, 1)
  for name in names { _ = room.take_outbox(name) }
  for step in steps.flat_map(step => [step, Step.wait]) {
    stage = room.game?.stage() else return
    match step {
      :leave(seat) if room.names().has(names[seat]) => room.leave(names[seat], now)
      :ask(seat, request) if room.names().has(names[seat]) => {
        room.handle(names[seat], request, now, 2) catch _ {}
      }
      :join(_) | :leave(_) | :ask(_, _) => {}
      :wait => {
        now += 30s
        room.tick(now)
      }
    }

    for seat, name in names {
      if not room.names().has(name) { continue }
      text = room.take_outbox(name).text
      if step == :ask(seat, :history) { continue }  // Its reply repeats old news.
      has_missed = step is :wait and stage is :turn(mover, _) and mover == seat
      expect text.contains("{name} runs out of time again") == (has_missed and is_warned[seat])
      expect text.contains("Miss your next turn") == (has_missed and not is_warned[seat])
      if has_missed and room.game is some(game) {
        expect game.round.standing(seat) == if is_warned[seat] { :out } else { :guessing }
      }

      if has_missed { is_warned[seat] = true }
      clearing: List<Text> = ["=== Round", "{name} slides", "{name} passes", "{name} guesses"]
      if clearing.any(news => text.contains(news)) { is_warned[seat] = false }
    }
  }
}

// Ann and then bob lose their connections, and are held for these times. The first turn is ann's,
// and ends after 30 seconds. Returns the news that cy has when the clock is next checked.
fn news_after_holds(ann_held: Duration, bob_held: Duration) -> List<Text> {
  var room = Room(30s), start = Clock.monotonic()
  for name in [Name("ann"), "bob", "cy", "dee"] { room.seat(name) }
  room.handle("ann", :start, start, 1)
  room.hold_seat("ann", start + ann_held, address: none)
  room.hold_seat("bob", start + bob_held, address: none)
  _ = room.take_outbox("cy")
  while room.is_due(start + 31s) { room.tick(start + 31s) }
  room.take_outbox("cy").text
    .lines()
    .filter(line => not line.starts_with("The"))
    .map(line => copy line)
}

test news_after_holds {
  29s, 28s => ["bob has left.", "ann has left."]
  29s, 32s => ["ann has left."]
  31s, 29s => ["bob has left.", "ann runs out of time.", "ann has left."]
  30s, 30s => ["ann runs out of time.", "ann has left.", "bob has left."]
}

test "a key expires on time, even before the clock is checked" {
  var room = Room(30s), until = Clock.monotonic() + 2s
  for name in [Name("ann"), "bob"] { room.seat(name) }
  room.handle("ann", :start, Clock.monotonic(), 1)
  room.hold_seat("ann", until, address: none)
  expect room.rejoin(key_of("ann"), 1, until) fails :no_seat_held
  expect room.rejoin(key_of("ann"), 1, until - 1ms) succeeds
}

type Happening = drop(Seat) | come_back(Seat) | quit(Seat) | move(Seat, Move) | seconds(Pause)
type Pause = Int where 0 <= it <= 40

// The second table is a plain model: nobody there ever drops. Someone who's away at the first just
// says nothing, and quits when they've been away for a minute.
test "dropping and coming back is the same as sitting silent" (happenings: List<Happening>) {
  names: List<Name> = ["ann", "bob", "cy", "dee"]
  var room = Room(30s), now = Clock.monotonic(), seconds_away: List<Int?> = List.filled(4, none)
  for name in names { room.seat(name) }
  room.handle("ann", :start, now, 1)
  var silent = copy room
  for happening in happenings {
    here = List.filled_by(4, seat => silent.names().has(names[seat]) and seconds_away[seat] is none)
    match happening {
      :drop(seat) if here[seat] => {
        room.hold_seat(names[seat], now + 1m, address: none)
        seconds_away[seat] = 0
      }
      :come_back(seat) if silent.names().has(names[seat]) => {
        room.rejoin(key_of(names[seat]), 1, now)
        seconds_away[seat] = none
      }
      :come_back(seat) => expect room.rejoin(key_of(names[seat]), 1, now) fails :no_seat_held
      :quit(seat) if here[seat] => {
        room.leave(names[seat], now)
        silent.leave(names[seat], now)
      }
      :move(seat, move) if here[seat] => {
        room.handle(names[seat], :play(move), now, 2)
        silent.handle(names[seat], :play(move), now, 2)
      }
      :drop(_) | :quit(_) | :move(_, _) => {}
      :seconds(count) => for _ in 0..count {
        now += 1s
        while room.is_due(now) { room.tick(now) }
        silent.tick(now)
        for seat, name in names {
          seconds_away[seat] = seconds_away[seat].map(away => away + 1)
          if seconds_away[seat] == 60 and silent.names().has(name) { silent.leave(name, now) }
        }
      }
    }

    expect room.game?.stage() == silent.game?.stage()
    expect room.game?.contestants == silent.game?.contestants
    expect room.game?.round == silent.game?.round
    expect room.game?.history == silent.game?.history
    for seat, name in names {
      is_seated = silent.names().has(name) and (silent.has_game() or seconds_away[seat] is none)
      expect room.names().has(name) == is_seated
      if not is_seated { continue }
      text = room.take_outbox(name).text
      expect names.all(other => other == name or not text.contains(key_of(other)))
    }

    if not room.has_game() { return }
  }
}

// A move as the table was told it, and as it reads to someone who may know what was guessed.
data Heard { player: Text, told: Text, in_full: Text }

// The move that some news tells of, if any. `title` is the last word that was guessed.
fn move_in(news: Str, title: Str) -> Heard? {
  told = try news.trim().lines().first()
  [player, verb, ..] = told.words().list() else return none
  in_full: Text = match verb {
    "slides" | "passes." | "folds." | "runs" => told
    "guesses" => "{player} guesses {title}, which is wrong."
    "names" => "{player} guesses {title}, and earns {try told.words().get(5)}."
    else => return none
  }

  Heard { player, told, in_full }
}

// The answer to the round that's on, which is unveiled at a copy of the table.
fn answer_at(take game: Game) -> Text {
  for seat in 0..game.contestants.size { game.leave(seat, Clock.monotonic()) }
  (game.round.solution() else panic("everyone has left")).title
}

type PictureIndex = Int where 0 <= it < 32
type Deed = move(Seat, Move) | guess(Seat, PictureIndex) | answer(Seat) | quit(Seat) | wait

// The model is a list of what ann, who never quits, has heard. Everyone asks after every deed.
test "history is what the table was told, with the guesses that one may know" (deeds: List<Deed>) {
  names: List<Name> = ["ann", "bob", "cy", "dee"]
  var room = Room(30s), now = Clock.monotonic(), heard = List<Heard>(), number = 1, is_on = true
  for name in names { room.seat(name) }
  room.handle("ann", :start, now, 1)
  _ = room.take_outbox("ann")
  for deed in deeds {
    title: Text = match deed {
      :move(_, :guess(word)) => word
      :guess(_, index) => gallery.pictures[index].title
      else => answer_at(room.game else return)
    }

    match deed {
      :move(seat, move) if room.names().has(names[seat]) => {
        room.handle(names[seat], :play(move), now, 2)
      }
      :guess(seat, _) | :answer(seat) if room.names().has(names[seat]) => {
        room.handle(names[seat], :play(:guess(title)), now, 2)
      }
      :quit(seat) if seat > 0 and room.names().has(names[seat]) => room.leave(names[seat], now)
      :move(_, _) | :guess(_, _) | :answer(_) | :quit(_) => {}
      :wait => {
        now += 30s
        room.tick(now)
      }
    }

    news = room.take_outbox("ann").text
    if news.contains("Game over") { return }
    if move_in(news, title) is some(move) { heard.push(move) }
    if news.contains("It was the") { is_on = false }
    if news.contains("=== Round") {
      heard.clear()
      number += 1
      is_on = true
    }

    for name in room.names() {
      _ = room.take_outbox(name)
      room.handle(name, :history, now, 2)
      lines =
        heard.map(move => if is_on and move.player != name { move.told } else { move.in_full })
      expect room.take_outbox(name).text
        == if lines.is_empty() {
          "No moves yet in round {number}.\n"
        } else {
          "Moves in round {number}:\n{lines.join("\n")}\n"
        }
    }
  }
}

type Rival = Int where 1 <= it <= 3

type Trip =
  | join(Rival)
  | quit(Rival)
  | drop_and_return(Rival)
  | take_over(Rival)
  | join_and_start(Rival)

fn Room.make_trip(edit self, trip: Trip, now: MonotonicTime) {
  names: List<Name> = ["ann", "bob", "cy", "dee"]
  match trip {
    :join(rival) => @seat(names[rival]) catch _ {}
    :quit(rival) if @names().has(names[rival]) => @leave(names[rival], now)
    :drop_and_return(rival) if @names().has(names[rival]) and @has_game() => {
      @hold_seat(names[rival], now + 2m, address: none)
      @rejoin(key_of(names[rival]), 1, now)
    }
    :take_over(rival) => @rejoin(key_of(names[rival]), 1, now) catch _ {}
    :join_and_start(rival) => {
      @seat(names[rival]) catch _ { return }
      @handle(names[rival], :start, now, 1)
    }
    :quit(_) | :drop_and_return(_) => {}
  }
}

// No time passes, and ann reads nothing, so her rivals are as fast and she's as slow as can be.
test "however often others come and go, the news of it runs dry before it cuts me off" (
  trips: [Trip; 5],
) {
  var room = Room(30s), now = Clock.monotonic()
  room.seat("ann")
  for _ in 0..150 {
    for trip in trips { room.make_trip(trip, now) }
  }

  expect not room.take_outbox("ann").is_last
  for trip in trips { room.make_trip(trip, now) }
  expect room.take_outbox("ann").text == ""
}

type Milliseconds = Int where 0 <= it <= 2000

// The model keeps the time of every seating. The last gaps come to just ten seconds.
test "a table is too busy just when it has seated ten in ten seconds" (gaps: [Milliseconds; 40]) {
  var room = Room(30s), now = Clock.monotonic(), seated = List<MonotonicTime>()
  for gap in gaps[..].map(gap => 1ms * gap) + [10s] + List.filled(9, 0s) + [9999ms, 1ms] {
    now += gap
    if seated.size >= 10 and now - seated[seated.size - 10] < 10s {
      expect room.join("zed", "key", 0, now) fails :too_many_joins
    } else {
      room.join("zed", "key", 0, now)
      room.leave("zed", now)
      seated.push(now)
    }
  }
}

// Ann sits silent, and after each deed she drops and comes back at a copy of the table. The waits
// at the end see the game out.
test "coming back shows the unveiling that the table was told, until the next round" (
  deeds: List<Deed>,
) {
  names: List<Name> = ["ann", "bob", "cy"]
  var room = Room(30s), now = Clock.monotonic(), told: Text? = none
  for name in names { room.seat(name) }
  room.handle("ann", :use_style(each(Style.all)), now, 1)
  room.handle("ann", :start, now, 1)
  for deed in deeds + List.filled(20, Deed.wait) {
    game = copy room.game else return
    match deed {
      :move(seat, move) if room.has_rival(seat) => room.handle(names[seat], :play(move), now, 2)
      :answer(seat) if room.has_rival(seat) => {
        room.handle(names[seat], :play(:guess(answer_at(game))), now, 2)
      }
      :quit(seat) if room.has_rival(seat) => room.leave(names[seat], now)
      :move(_, _) | :guess(_, _) | :answer(_) | :quit(_) => {}
      :wait => {
        now += 30s
        room.tick(now)
      }
    }

    news = room.take_outbox("ann").text
    if news.contains("Game over") { return }
    if news.contains("=== Round") { told = none }
    if unveiling_in(news) is some(unveiling) { told = unveiling }

    var elsewhere = copy room
    elsewhere.hold_seat("ann", now + 2m, address: none)
    elsewhere.rejoin(key_of("ann"), 1, now)
    expect unveiling_in(elsewhere.take_outbox("ann").text) == told
  }
}

fn Room.has_rival(self, seat: Seat) -> Bool {
  seat is 1 | 2 and @names().has(["bob", "cy"][seat - 1])
}

// From an unveiling to the end of the text. Who has left is cut out, as that can change in a break.
fn unveiling_in(text: Str) -> Text? {
  (try text.cut_text("\n\nIt was the ").1).replace(", and has left", "")
}
