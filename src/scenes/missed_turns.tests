// Turns that run out, the warning, and being put out of a round for silence.
import server/scenarios { wait }
import ../main { with_server }
import ./helpers { receive, send, start, study, warning }

const first_miss = "bob runs out of time.\n{warning}"
const second_miss = "bob runs out of time again, and is out of this round.\n"

// Ann passes, and bob lets the next turn run out. Returns what he's told when it does.
fn bob_misses_a_turn() -> Text {
  expect send("ann", "pass\n").contains("ann passes.\n")
  for player in ["ann", "bob"] { _ = receive(player) }
  wait(45s)
  receive("bob")
}

test "a quiet player loses the turn, and a quiet round ends" with scenarios {
  with_server(() => {
    _ = start(["ann", "bob"])
    wait(43s)
    expect receive("bob") == ""
    wait(2s)
    expect receive("bob")
      == "ann runs out of time.\nThe picture is worth 97. Turn 2 of 24: YOUR move.\n"

    for turn in 1..24 { _ = send(["ann", "bob"][turn % 2], "pass\n") }
    expect receive("ann").ends_with("28. No turns are left: guess or fold before time runs out.\n")
    expect send("ann", "pass\n") == "No turns are left. You can guess or fold.\n"
    wait(45s)
    expect receive("ann").starts_with("Time is up.\n\nIt was the ")
    wait(10s)
    expect receive("ann").ends_with("The picture is worth 100. Turn 1 of 24: bob's move.\n")
  })
}

test "a silent player is out after two turns, and is dealt in again" with scenarios {
  with_server(() => {
    _ = start(["ann", "bob"])
    answer = study("ann")[0]
    expect send("ann", "guess {answer}\n").starts_with("ann names the picture, for 100 points!\n")
    _ = receive("bob")

    wait(45s)
    expect receive("ann")
      == "bob runs out of time.\nThe picture is worth 92. Turn 2 of 24: bob's move.\n"
    expect receive("bob")
      == "bob runs out of time.\n{warning}The picture is worth 92. Turn 2 of 24: YOUR move.\n"

    wait(45s)
    unveiling = receive("ann")
    expect unveiling.starts_with(
      "bob runs out of time again, and is out of this round.\n\nIt was the {answer}!\n"
    )
    expect unveiling.contains(" lens) earned 100, for 100 in all.\nbob (")
    expect unveiling.ends_with(" lens) earned 0, for 0 in all.\nThe next round begins shortly.\n")
    expect receive("bob") == unveiling

    wait(10s)
    expect receive("bob")
      .ends_with("You have 3 guesses left.\nThe picture is worth 100. Turn 1 of 24: YOUR move.\n")
    wait(45s)
    expect receive("bob")
      == "bob runs out of time.\n{warning}The picture is worth 97. Turn 2 of 24: ann's move.\n"
    expect send("bob", "look\n").contains("You have 3 guesses left.")
  })
}

test "a round in which nobody sends anything ends after four turns" with scenarios {
  with_server(() => {
    _ = start(["ann", "bob"])
    wait(45s * 4 - 2s)
    expect receive("ann") == """
      ann runs out of time.
      Miss your next turn too, and you're out of this round.
      The picture is worth 97. Turn 2 of 24: bob's move.
      bob runs out of time.
      The picture is worth 94. Turn 3 of 24: YOUR move.
      ann runs out of time again, and is out of this round.
      The picture is worth 91. Turn 4 of 24: bob's move.

      """
    wait(3s)
    expect receive("ann")
      .starts_with("bob runs out of time again, and is out of this round.\n\nIt was the ")
  })
}

test "a pass or a slide between two misses keeps a player in" with scenarios {
  move = each("pass", "red left 1")
  with_server(() => {
    _ = start(["ann", "bob"])
    expect bob_misses_a_turn().starts_with(first_miss)
    _ = send("ann", "pass\n")
    _ = send("bob", "{move}\n")
    expect bob_misses_a_turn() == "{first_miss}The picture is worth 82. Turn 7 of 24: ann's move.\n"
    expect bob_misses_a_turn().starts_with(second_miss)
    expect receive("ann") == "{second_miss}The picture is worth 76. Turn 9 of 24: YOUR move.\n"
    expect send("bob", "guess cat\n") == "You're done with this picture. Wait for the next.\n"
  })
}

test "a wrong guess on a rival's turn keeps a player in, but not a repeated one" with scenarios {
  with_server(() => {
    _ = start(["ann", "bob"])
    wrong_guess = "guess {study("bob")[1]}\n"
    expect bob_misses_a_turn().starts_with(first_miss)
    expect send("bob", wrong_guess).starts_with("bob guesses wrong")
    expect bob_misses_a_turn().starts_with(first_miss)
    expect send("bob", "look\n").contains("You have 2 guesses left.")
    expect send("bob", wrong_guess) == "You've tried that one already, so it's free.\n"
    expect bob_misses_a_turn().starts_with(second_miss)
  })
}

test "a look, a refused move and a free guess don't keep a player in" with scenarios {
  with_server(() => {
    _ = start(["ann", "bob"])
    expect bob_misses_a_turn().starts_with(first_miss)
    _ = send("bob", "look\nred left 1\nguess blancmange\n")
    expect bob_misses_a_turn().starts_with(second_miss)
  })
}

test "a player who's put out on the last turn leaves a whole last call" with scenarios {
  with_server(() => {
    _ = start(["ann", "bob"])
    for turn in 0..20 { _ = send(["ann", "bob"][turn % 2], "pass\n") }
    expect bob_misses_a_turn().starts_with(first_miss)
    expect bob_misses_a_turn().starts_with(second_miss)
    expect receive("ann")
      == "{second_miss}The picture is worth 28. No turns are left: guess or fold before time runs out.\n"
    wait(43s)
    expect receive("ann") == ""
    wait(2s)
    expect receive("ann").starts_with("Time is up.\n")
  })
}
