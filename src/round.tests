fn anchor_round(count: PlayerCount, opener: Seat = 0, seed: Int = 1) -> Round {
  var rng = random.new(seed)
  deal(gallery.pictures[0], count, opener, edit rng)
}

test "no two seats have the same lens, or the same view" (seed: u32, count: PlayerCount) {
  round = anchor_round(count, 1, seed)
  for seat in 0..count {
    for other in 0..seat {
      expect round.lens(seat) != round.lens(other) and round.view(seat) != round.view(other)
    }

    is_narrow = count == 4 and seat == 1
    expect Primary.all.count(primary => round.lens(seat).has(primary))
      == if is_narrow { 1 } else { 2 }
  }
}

test "turns go round the table from the opener, until they run out" {
  var round = anchor_round(3, opener: 2)
  expect round.slide(0, :red, :left, 1) fails Refusal.not_your_turn
  expect round.slide(2, :red, :left, 13) fails pane.PastTheEdge { room: 12 }
  round.slide(2, :green, :left, 5)
  expect round.panes.map(each => (each.tint, each.left)) == [(:red, 12), (:green, 7), (:blue, 12)]

  for turn in 0..23 { round.pass(turn % 3) }
  expect round.whose_turn() is none and not round.is_over()
  expect round.pass(each(0, 1, 2)) fails Refusal.no_turns_left
}

test "a player who folds is skipped, and the round ends when all have" {
  var round = anchor_round(3)
  round.fold(1)
  round.pass(0)
  expect round.whose_turn() == 2
  expect round.pass(1) fails Refusal.not_guessing

  round.fold(2)
  expect round.whose_turn() == 0 and round.turns_taken == 1
  round.pass(0)
  expect round.whose_turn() == 0
  round.fold(0)
  expect round.is_over()
}

test "the prize drops with each turn, and with each right answer" {
  var round = anchor_round(3)
  expect round.guess(2, "anchor") == :right(100)
  expect round.guess(2, "anchor") fails Refusal.not_guessing
  round.pass(0)
  expect round.guess(1, "anchor") == :right(92)
  expect round.whose_turn() == 0 and round.solution() is none
  expect round.guess(0, "anchor") == :right(87)
  expect round.solution()?.title == "anchor"
}

test "the last answer that's possible still earns something" {
  var round = anchor_round(4)
  for turn in 0..24 { round.pass(turn % 4) }
  for seat, points in [28, 23, 18, 13] { expect round.guess(seat, "anchor") == :right(points) }
}

test "three wrong guesses put a player out, and a repeated one is free" {
  var round = anchor_round(2)
  expect round.guess(0, "cat") == :wrong
  expect round.guess(0, "cat") fails Refusal.already_guessed
  expect round.guess(0, "owl") == :wrong
  expect round.guesses_left(0) == 1 and round.whose_turn() == 0
  expect round.guess(0, "key") == :wrong
  expect round.guess(0, "anchor") fails Refusal.not_guessing
  expect round.whose_turn() == 1

  for title in ["cat", "owl"] { expect round.guess(1, title) == :wrong }
  expect round.guess(1, "anchor") == :right(100)
}
