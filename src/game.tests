const names: List<Text> = ["ann", "bob", "cy", "dee"]

fn game_for(count: PlayerCount, seed: u64 = 1) -> Game {
  Game(names[..count], 30s, Clock.monotonic(), seed)
}

fn Game.answer(self) -> Move { :guess(@pictures[@round_number - 1].title) }

fn Game.run_out_clock(edit self) -> Event? { @tick(@deadline) }

test "each player opens equally often, and no picture comes twice" (count: PlayerCount, seed: u64) {
  var game = game_for(count, seed), opened = List.filled(count, 0), titles = Set<Text>()
  while game.stage() is :turn(opener, 1) {
    opened[opener] += 1
    for seat in 0..count { _ = game.play(seat, game.answer(), Clock.monotonic()) }
    expect titles.add((game.round.solution() else panic("the round is over")).title)
    _ = game.run_out_clock()
  }

  expect game.stage() == :over
  expect opened == List.filled(count, if count == 2 { 2 } else { 1 })
  expect game.contestants[1].score == 95 * titles.size
  expect game.leaders() == ["ann"]
}

test "a turn ends at its deadline, whatever is guessed meanwhile" {
  start = Clock.monotonic()
  var game = game_for(3)
  expect game.play(0, :guess("nothing"), start + 10s) == :guessed_wrong(0, 2)
  expect game.play(2, game.answer(), start + 20s) == :guessed_right(2, 100)
  expect game.tick(start + 29s) is none
  expect game.tick(start + 30s) == :ran_out_of_time(0, :warned)

  // The next player gets a whole turn, even if it comes early.
  expect game.play(1, :fold, start + 50s) == :folded(1)
  expect game.tick(start + 79s) is none
  expect game.tick(start + 80s) == :ran_out_of_time(0, :put_out)
}

test "the game goes on without a player who leaves, but not with just one" {
  now = Clock.monotonic()
  var game = game_for(3)
  _ = game.play(1, game.answer(), now)
  game.leave(1, now)
  for seat in [0, 2] { _ = game.play(seat, :fold, now) }
  expect game.run_out_clock() == :round_began
  expect game.stage() == :turn(2, 1)
  expect game.leaders() == ["ann", "cy"]

  game.leave(2, now)
  expect game.stage() == :over and game.leaders() == ["ann"]
}

type Step = move(Seat, Move) | answer(Seat) | leave(Seat) | wait

test "whatever has happened, silence ends the game" (count: PlayerCount, steps: List<Step>) {
  var game = game_for(count)
  for step in steps {
    now = game.deadline - 1s
    match step {
      :move(seat, move) => _ = game.play(seat % count, move, now) catch _ { continue }
      :answer(seat) => _ = game.play(seat % count, game.answer(), now) catch _ { continue }
      :leave(seat) => game.leave(seat % count, now)
      :wait => _ = game.run_out_clock()
    }

    if game.stage() is :turn(seat, _) { expect not game.contestants[seat].has_left }
  }

  // Four rounds have 24 turns, a last call and a break each.
  for _ in 0..4 * 26 { _ = game.run_out_clock() }
  expect game.stage() == :over
}

type TurnCount = Int where 0 <= it <= round.max_turns

fn Game.is_waiting_for(self, seat: Seat) -> Bool {
  match @stage() {
    :turn(mover, _) => mover == seat
    :last_call => @round.standing(seat) is :guessing
    :between_rounds | :over => false
  }
}

// The passes take it deep into a round, and after the steps everyone is silent to the end.
test "a silence costs the others two turn times at most in a round" (
  count: PlayerCount,
  passes: TurnCount,
  steps: List<Step>,
) {
  var game = game_for(count), now = Clock.monotonic(), waited = List.filled(count, 0s)
  for turn in 0..passes { _ = game.play(turn % count, :pass, now) }
  for step in steps + List.filled(4 * 26, Step.wait) {
    elapsed = if step is :wait { game.deadline - now } else { (game.deadline - now) / 2 }
    now += elapsed
    for seat in 0..count {
      if game.is_waiting_for(seat) { waited[seat] += elapsed }
      expect waited[seat] <= 60s
    }

    (seat, move) = match step {
      :move(seat, move) => (seat % count, move)
      :answer(seat) => (seat % count, game.answer())
      :leave(seat) => {
        game.leave(seat % count, now)
        continue
      }
      :wait => {
        if game.tick(now) == :round_began { waited = List.filled(count, 0s) }
        continue
      }
    }

    _ = game.play(seat, move, now) catch _ { continue }
    waited[seat] = 0s
  }
}
