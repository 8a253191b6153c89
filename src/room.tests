import ./command
import ./gallery

const names: List<Name> = ["ann", "bob", "cy", "dee"]

type Pause = Int where 0 <= it <= 40
type PictureIndex = Int where 0 <= it < 32

// All that can happen at a table. Each generated test narrows this to the steps that it's about.
// Some steps could be spelled with others, but would then seldom be drawn.
type Step =
  | join(Seat)
  | join_and_start(Seat)
  | quit(Seat)
  | drop(Seat)
  | rejoin(Seat)
  | drop_and_rejoin(Seat)
  | ask(Seat, Request)
  | play(Seat, Move)
  | guess(Seat, PictureIndex)
  | answer(Seat)
  | wait  // for a whole turn time
  | pause(seconds: Pause)

fn key_of(name: Str) -> Key { "key-of-{name}" }

// A room and its clock. A turn there lasts 30 seconds, and a seat is held for a minute.
type Table { room: Room = Room(30s), now: MonotonicTime }

// The first `count` of the names have sat down.
fn waiting_table(count: Size) -> Table {
  var table = Table { now: Clock.monotonic() }
  for seat in 0..count { expect table.join(seat) }
  table
}

// They've also started a game, and have nothing left unread.
fn playing_table(count: Size) -> Table {
  var table = waiting_table(count)
  table.room.handle("ann", :start, table.now, 1)
  for name in names[..count] { _ = table.read(name) }
  table
}

// Returns whether the player was given a seat. Every join is timed at the test's start, or
// generated steps would seldom make a table too busy.
fn Table.join(edit self, seat: Seat) -> Bool {
  name = names[seat]
  @room.join(name, key_of(name), connection: 0, now: Clock.monotonic()) catch _ { return false }
  true
}

fn Table.read(edit self, name: Str) -> Text { @room.take_outbox(name).text }

fn Table.has(self, seat: Seat) -> Bool { @room.names().has(names[seat]) }

fn Table.is_connected(self, seat: Seat) -> Bool {
  @room.members.any(member => member.name == names[seat] and not member.is_away())
}

// A step that needs a connection does nothing if its player has none. A `join` or an `ask` may be
// refused, but any other refusal fails the test.
fn Table.act(edit self, step: Step) {
  match step {
    :join(seat) => _ = @join(seat)
    :join_and_start(seat) => if @join(seat) { @room.handle(names[seat], :start, @now, 1) }
    :quit(seat) => if @is_connected(seat) { @room.leave(names[seat], @now) }
    :drop(seat) => if @is_connected(seat) and @room.has_game() {
      @room.hold_seat(names[seat], @now + 1m, address: none)
    }
    :rejoin(seat) if @has(seat) => @room.rejoin(key_of(names[seat]), 1, @now)
    :rejoin(seat) => expect @room.rejoin(key_of(names[seat]), 1, @now) fails :no_seat_held
    :drop_and_rejoin(seat) => {
      @act(:drop(seat))
      @act(:rejoin(seat))
    }
    :ask(seat, request) => if @is_connected(seat) {
      @room.handle(names[seat], request, @now, 2) catch _ {}
    }
    :play(seat, move) => if @is_connected(seat) { @room.handle(names[seat], :play(move), @now, 2) }
    :guess(seat, _) | :answer(seat) => @act(:play(seat, :guess(@word_guessed_in(step))))
    :wait => {
      @now += 30s
      @room.tick(@now)
    }
    :pause(seconds) => for _ in 0..seconds {
      @now += 1s
      while @room.is_due(@now) { @room.tick(@now) }
    }
  }
}

// This is empty if the step makes no guess.
fn Table.word_guessed_in(self, step: Step) -> Text {
  match step {
    :play(_, :guess(word)) | :ask(_, :play(:guess(word))) => word
    :guess(_, index) => gallery.pictures[index].title
    :answer(_) => answer_at(@room.game else panic("only a game has an answer"))
    else => ""
  }
}

// The answer to the round that's on, which is unveiled at a copy of the table.
fn answer_at(take game: Game) -> Text {
  for seat in 0..game.contestants.size { game.leave(seat, Clock.monotonic()) }
  (game.round.solution() else panic("everyone has left")).title
}

test "a player who never reads is cut off, and the others aren't" {
  var room = waiting_table(2).room
  for _ in 0..100 {
    room.tell_everyone("x".repeat(1000))
    expect not room.take_outbox("bob").is_last
  }

  outbox = room.take_outbox("ann")
  expect outbox.is_last
  expect outbox.text.ends_with("x\nYou fell too far behind. Goodbye.\n")
  expect outbox.text.size < max_outbox_size + 100
}

type WithCommands = Step where it is :join(_) | :quit(_) | :ask(_, _) | :wait

// This begins in a game, which few generated steps would reach by themselves.
test "no order of comings, goings and commands breaks a table" (steps: List<WithCommands>) {
  var table = playing_table(3)
  for step in steps {
    table.act(step)
    if table.room.game is some(game) {
      present = game.contestants.filter(each => not each.has_left).map(each => each.name)
      expect present.join(" ") == table.room.names().join(" ") and present.size >= 2
    }
  }
}

// Whether a player was warned is judged by what they read, and not by what the round remembers.
test "a player is put out just when they miss the turn after a warning" (
  steps: List<WithCommands>,
) {
  var table = playing_table(4), is_warned = [false; 4]
  for step in steps.flat_map(step => [step, Step.wait]) {
    stage = table.room.game?.stage() else return
    table.act(step)
    for seat, name in names {
      if not table.has(seat) { continue }
      text = table.read(name)
      if step == :ask(seat, :history) { continue }  // Its reply repeats old news.
      has_missed = step is :wait and stage is :turn(mover, _) and mover == seat
      expect text.contains("{name} runs out of time again") == (has_missed and is_warned[seat])
      expect text.contains("Miss your next turn") == (has_missed and not is_warned[seat])
      if has_missed and table.room.game is some(game) {
        expect game.round.standing(seat) == if is_warned[seat] { :out } else { :guessing }
      }

      if has_missed { is_warned[seat] = true }
      clearing: List<Text> = ["=== Round", "{name} slides", "{name} passes", "{name} guesses"]
      if clearing.any(news => text.contains(news)) { is_warned[seat] = false }
    }
  }
}

// Ann and then bob lose their connections, and are held for these times. The first turn is ann's,
// and ends after 30 seconds. Returns the news that cy has when the clock is next checked.
fn news_after_holds(ann_held: Duration, bob_held: Duration) -> List<Text> {
  var room = playing_table(4).room, start = Clock.monotonic()
  room.hold_seat("ann", start + ann_held, address: none)
  room.hold_seat("bob", start + bob_held, address: none)
  _ = room.take_outbox("cy")
  while room.is_due(start + 31s) { room.tick(start + 31s) }
  room.take_outbox("cy").text
    .lines()
    .filter(line => not line.starts_with("The"))
    .map(line => copy line)
}

test news_after_holds {
  29s, 28s => ["bob has left.", "ann has left."]
  29s, 32s => ["ann has left."]
  31s, 29s => ["bob has left.", "ann runs out of time.", "ann has left."]
  30s, 30s => ["ann runs out of time.", "ann has left.", "bob has left."]
}

test "a key expires on time, even before the clock is checked" {
  var room = playing_table(2).room, until = Clock.monotonic() + 2s
  room.hold_seat("ann", until, address: none)
  expect room.rejoin(key_of("ann"), 1, until) fails :no_seat_held
  expect room.rejoin(key_of("ann"), 1, until - 1ms) succeeds
}

type WithDrops = Step where it is :drop(_) | :rejoin(_) | :quit(_) | :play(_, _) | :pause(_)

// The second room is a plain model: nobody there ever drops. Someone who's away at the first just
// says nothing, and quits when they've been away for a minute.
test "dropping and coming back is the same as sitting silent" (steps: List<WithDrops>) {
  var table = playing_table(4), seconds_away: List<Int?> = List.filled(4, none)
  var silent = copy table.room, now = table.now
  for step in steps {
    table.act(step)
    here = List.filled_by(4, seat => silent.names().has(names[seat]) and seconds_away[seat] is none)
    match step {
      :drop(seat) if here[seat] => seconds_away[seat] = 0
      :rejoin(seat) if silent.names().has(names[seat]) => seconds_away[seat] = none
      :quit(seat) if here[seat] => silent.leave(names[seat], now)
      :play(seat, move) if here[seat] => silent.handle(names[seat], :play(move), now, 2)
      :pause(seconds) => for _ in 0..seconds {
        now += 1s
        silent.tick(now)
        for seat, name in names {
          seconds_away[seat] = seconds_away[seat].map(away => away + 1)
          if seconds_away[seat] == 60 and silent.names().has(name) { silent.leave(name, now) }
        }
      }
      else => {}
    }

    expect table.room.game?.stage() == silent.game?.stage()
    expect table.room.game?.contestants == silent.game?.contestants
    expect table.room.game?.round == silent.game?.round
    expect table.room.game?.history == silent.game?.history
    for seat, name in names {
      is_seated = silent.names().has(name) and (silent.has_game() or seconds_away[seat] is none)
      expect table.has(seat) == is_seated
      if not is_seated { continue }
      text = table.read(name)
      expect names.all(other => other == name or not text.contains(key_of(other)))
      if seconds_away[seat] is not none { expect text == "" }
    }

    if not table.room.has_game() { return }
  }
}

// A move as the table was told it, and as it reads to someone who may know what was guessed.
data Heard { player: Text, told: Text, in_full: Text }

// The move that some news tells of, if any. `title` is the last word that was guessed.
fn move_in(news: Str, title: Str) -> Heard? {
  told = try news.trim().lines().first()
  [player, verb, ..] = told.words().list() else return none
  in_full: Text = match verb {
    "slides" | "passes." | "folds." | "runs" => told
    "guesses" => "{player} guesses {title}, which is wrong."
    "names" => "{player} guesses {title}, and earns {try told.words().get(5)}."
    else => return none
  }

  Heard { player, told, in_full }
}

type WhileAnnStays = Step where it is :play(_, _) | :guess(_, _) | :answer(_) | :quit(1..=3) | :wait

// The model is a list of what ann has heard. Everyone asks after every step.
test "history is what the table was told, with the guesses that one may know" (
  steps: List<WhileAnnStays>,
) {
  var table = playing_table(4), heard = List<Heard>(), number = 1, is_on = true
  for step in steps {
    title = table.word_guessed_in(step)
    table.act(step)
    news = table.read("ann")
    if news.contains("Game over") { return }
    if move_in(news, title) is some(move) { heard.push(move) }
    if news.contains("It was the") { is_on = false }
    if news.contains("=== Round") {
      heard.clear()
      number += 1
      is_on = true
    }

    for name in table.room.names() {
      _ = table.read(name)
      table.room.handle(name, :history, table.now, 2)
      lines =
        heard.map(move => if is_on and move.player != name { move.told } else { move.in_full })
      expect table.read(name)
        == if lines.is_empty() {
          "No moves yet in round {number}.\n"
        } else {
          "Moves in round {number}:\n{lines.join("\n")}\n"
        }
    }
  }
}

type RivalsTrip = Step
  where it is :join(1..=3)
    | :join_and_start(1..=3)
    | :quit(1..=3)
    | :rejoin(1..=3)
    | :drop_and_rejoin(1..=3)

// No time passes, and ann reads nothing, so her rivals are as fast and she's as slow as can be.
test "however often others come and go, the news of it runs dry before it cuts me off" (
  steps: [RivalsTrip; 5],
) {
  var table = waiting_table(1)
  for _ in 0..150 {
    for step in steps { table.act(step) }
  }

  expect not table.room.take_outbox("ann").is_last
  for step in steps { table.act(step) }
  expect table.read("ann") == ""
}

type Milliseconds = Int where 0 <= it <= 2000

// The model keeps the time of every seating. The last gaps come to just ten seconds.
test "a table is too busy just when it has seated ten in ten seconds" (gaps: [Milliseconds; 40]) {
  var room = Room(30s), now = Clock.monotonic(), seated = List<MonotonicTime>()
  for gap in gaps[..].map(gap => 1ms * gap) + [10s] + List.filled(9, 0s) + [9999ms, 1ms] {
    now += gap
    if seated.size >= 10 and now - seated[seated.size - 10] < 10s {
      expect room.join("zed", "key", 0, now) fails :too_many_joins
    } else {
      room.join("zed", "key", 0, now)
      room.leave("zed", now)
      seated.push(now)
    }
  }
}

// From an unveiling to the end of the text. Who has left is cut out, as that can change in a break.
fn unveiling_in(text: Str) -> Text? {
  (try text.cut_text("\n\nIt was the ").1).replace(", and has left", "")
}

type WhileAnnIsSilent = Step where it is :play(1 | 2, _) | :answer(1 | 2) | :quit(1 | 2) | :wait

// After each step, ann drops and comes back at a copy of the table. The waits at the end see the
// game out.
test "coming back shows the unveiling that the table was told, until the next round" (
  steps: List<WhileAnnIsSilent>,
) {
  var table = playing_table(3), told: Text? = none
  table.act(:ask(0, :use_style(each(Style.all))))
  for step in steps + List.filled(20, Step.wait) {
    table.act(step)
    news = table.read("ann")
    if news.contains("Game over") { return }
    if news.contains("=== Round") { told = none }
    if unveiling_in(news) is some(unveiling) { told = unveiling }

    var elsewhere = copy table
    elsewhere.act(:drop_and_rejoin(0))
    expect unveiling_in(elsewhere.read("ann")) == told
  }
}
