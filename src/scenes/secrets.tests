// What each player sees, and what nobody may be told while a round is on.
import server/scenarios { wait }
import ../main { with_server }
import ./helpers { four, key_in, lens_in, receive, send, squares_in, start, study }

// Whether red, green and blue each show any mark, when they lie side by side in that order.
table lit_panes(lens: Str) -> [Bool; 3] {
  "yellow"  => [true, true, false]
  "magenta" => [true, false, true]
  "cyan"    => [false, true, true]
  else      => [lens == "red", lens == "green", lens == "blue"]
}

// All but the rows of a board, the name of the player's own lens and their own key.
fn public_part(text: Str, key: Str) -> Text {
  text.replace(key, "KEY")
    .lines()
    .map(line => {
      if line.size == 42 and line[4] == '|' { return copy line[..5] }
      if line.starts_with("Your lens is ") { return copy line.cut('.').1 else "" }
      copy line
    })
    .join("\n")
}

data Hearing { answer: Text, lenses: List<Text>, transcripts: List<Text> }

// Plays a round at a new table, almost to its end. Its wrong guesses depend on `number`.
fn play_script(number: Int) -> Hearing {
  clients = four.map(player => "{player}{number}")
  keys = List.filled_by(4, seat => key_in(send(clients[seat], "join {four[seat]} den{number}\n")))
  _ = send(clients[0], "start\n")
  lenses = clients.map(client => lens_in(send(client, "look\n")))
  titles = study(clients[1])
  script: List<(Int, Text)> = [
    (1, "guess {titles[1 + number]}"),
    (1, "guess {titles[1 + number]}"),
    (2, "red left 1"),
    (0, "red up 3"),
    (0, "red left 12"),
    (1, "pass"),
    (2, "guess {titles[31 - number]}\nlook\ncolor off\npictures\nhelp\nstart\njoin eve"),
    (2, "guess {titles[0]}"),
    (0, "fold\nlook\nhistory"),
    (3, "history"),
    (0, "quit"),
  ]
  var transcripts = List.filled(4, Text(""))
  for (seat, lines) in script { transcripts[seat] += send(clients[seat], "{lines}\n") }
  wait(3 * 45s + 1s)
  for seat in 1..4 {
    transcripts[seat] += receive(clients[seat]) + send(clients[seat], "look\n")
  }

  expect transcripts[1].contains("cy names the picture")
    and transcripts[1].contains("dee runs out of time again")
  expect not transcripts[1].contains("It was the")
  Hearing {
    answer: titles[0],
    lenses,
    transcripts: List.filled_by(4, seat => public_part(transcripts[seat], keys[seat])),
  }
}

test "guesses, lenses and the answer are secret until the round ends" with scenarios {
  with_server(() => {
    _ = start(["ann", "bob"])
    titles = study("ann")
    expect send("ann", "guess blancmange\n")
      == "No picture has that name, so it's free. Type pictures to list them.\n"
    _ = send("ann", "guess {titles[1]}\n")
    expect send("ann", "guess {titles[1]}\n") == "You've tried that one already, so it's free.\n"
    _ = send("ann", "guess {titles[0]}\n")
    expect receive("bob") == """
      ann guesses wrong, and has 2 guesses left.
      The picture is worth 100. Turn 1 of 24: ann's move.
      ann names the picture, for 100 points!
      The picture is worth 95. Turn 1 of 24: YOUR move.

      """

    for_bob = send("bob", "look\n")
    expect for_bob.count("lens") == 1 and not for_bob.contains(titles[0])

    unveiling = send("bob", "fold\n")
    expect unveiling.starts_with("bob folds.\n\nIt was the {titles[0]}!\n")
    expect unveiling.contains(" lens) earned 100, for 100 in all.\nbob (")
    expect receive("ann") == unveiling
    expect send("bob", "guess {titles[0]}\n")
      == "You're done with this picture. Wait for the next.\n"
  })
}

test "each of four players sees through their own lens, whoever has left" with scenarios {
  leaver = four[each(0..4)]
  with_server(() => {
    _ = start(["ann", "bob", "cy", "dee"])
    _ = send("ann", "red left 12\n")
    _ = send("bob", "blue right 12\n")
    boards = four.map(player => receive(player) + send(player, "look\n"))
    lenses = boards.map(text => lens_in(text))
    expect Set.of(lenses).size == 4
    for seat, text in boards {
      rows = squares_in(text)[2..10]
      lit = [0, 12, 24].map(left => rows.any(row => not row[left..left + 12].is_blank()))
      expect lit == lit_panes(lenses[seat])
    }

    _ = send(leaver, "quit\n")
    stayers = four.filter(player => player != leaver)
    mover = if leaver == "cy" { "dee" } else { "cy" }
    next_mover = if leaver is "cy" | "dee" { "ann" } else { "dee" }
    _ = send(mover, "green up 1\n")
    slid_back = send(next_mover, "green down 1\n")
    for seat, player in four {
      if player == leaver { continue }
      pushed = if player == next_mover { slid_back } else { receive(player) }
      for text in [pushed, send(player, "look\n")] {
        expect squares_in(text) == squares_in(boards[seat]) and lens_in(text) == lenses[seat]
      }
    }

    unveiling = stayers.map(player => send(player, "fold\n"))[2]
    for seat, player in four {
      expect unveiling.contains("\n{player} ({lenses[seat]} lens)")
    }
  })
}

// The proofs of secrecy stop at the outbox, and this goes on to the sockets.
test "tables with different secrets hear the same, but for each player's own board" with scenarios {
  with_server(() => {
    hearings = List.filled_by(6, number => play_script(number))
    for hearing in hearings { expect hearing.transcripts == hearings[0].transcripts }

    // Knowing one table's deal is no help at the next.
    expect hearings.any(hearing => hearing.answer != hearings[0].answer)
    for seat in 0..4 {
      expect hearings.any(hearing => hearing.lenses[seat] != hearings[0].lenses[seat])
    }
  })
}
