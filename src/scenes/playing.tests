// Sliding, guessing and scoring.
import tasks
import server/scenarios { wait }
import ../main { with_server }
import ./helpers { receive, send, start, study }

test "a slide is shown to everyone, and a refused one to nobody else" with scenarios {
  with_server(() => {
    _ = start(["ann", "bob"])
    expect send("bob", "red left 1\n") == "It isn't your turn, but you can guess at any time.\n"
    expect send("ann", "red up 3\n") == "That pane can only go 2 squares that way.\n"
    expect receive("bob") == ""

    heading = "\nann slides red left 12.\n     RRRRRRRRRRRR\n"
    expect send("ann", "red left 12\n").starts_with(heading)
    for_bob = receive("bob")
    expect for_bob.starts_with(heading) and for_bob.ends_with("97. Turn 2 of 24: YOUR move.\n")
    expect send("bob", "r l 1\n") == "That pane is already at that edge.\n"
    expect send("bob", "pass\n")
      == "bob passes.\nThe picture is worth 94. Turn 3 of 24: ann's move.\n"
  })
}

test "only a player who asks for color is sent any" with scenarios {
  with_server(() => {
    _ = start(["ann", "bob"])
    expect send("ann", "color on\n") == "Color is on.\n"
    expect send("ann", "red left 1\n").has(27) and not receive("bob").has(27)
    expect not send("ann", "color off\nlook\n").has(27)
  })
}

test "right answers that arrive together each earn a different prize, once" with scenarios {
  with_server(() => {
    players = ["ann", "bob", "cy"]
    _ = start(players)
    twice = "guess {study("ann")[0]}\n".repeat(2)
    replies = simulate(only: [], () => tasks.map(players, player => send(player, twice)))
    for reply in replies {
      expect reply.count("names the picture") == 3
      for points in [100, 95, 90] {
        expect reply.count("earned {points}, for {points} in all") == 1
      }
    }
  })
}

test "four players play a whole game" with scenarios {
  with_server(() => {
    players = ["ann", "bob", "cy", "dee"]
    _ = start(players)
    for opener in players {
      expect send(opener, "green right 12\n").contains("{opener} slides green right 12.")
      answer = study(opener)[0]
      for player in players.reversed() { _ = send(player, "guess {answer}\n") }
      wait(11s)
    }

    ending = receive("bob")
    expect ending.contains("earned 82, for 328 in all.\nbob (")
    expect ending.ends_with("for 388 in all.\nGame over: dee wins. Type start to play again.\n")
  })
}
