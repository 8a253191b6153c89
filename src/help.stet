// What the server says about itself.
import ./gallery
import ./round

pub const welcome = """
  THROUGH COLORED PANES
  A picture is hidden in colored noise. Slide the panes to filter the noise out,
  and name the picture before your rivals do. Type help for the rules.
  Lost your connection? Take your seat back with the key you got: rejoin KEY
  To sit down, type: join NAME, or join NAME TABLE

  """

pub const rules = """
  You see a mark only if some of its color gets through every pane above it, and
  through your own secret lens. Yellow passes red and green, magenta passes red
  and blue, and cyan passes green and blue. A pane passes only its own color.

  The board has six patches, three across and two down. In each, one of the panes
  wipes away the noise and leaves the picture. Find out which! But a pane that
  your lens blocks shows you nothing, and may show a rival a great deal.

  A picture is worth {round.opening_prize}, less {round.drop_per_turn} for each turn taken and {round.drop_per_answer} for each right answer.

  Run out of time on two of your turns, with no slide, pass or guess accepted in
  between, and you're out of that round. You're warned after the first, and you
  play again in the next round. Looking, a refused move and a free guess don't
  count. So a silent player costs the others two turn times at most in a round,
  but a slow one who keeps moving can use every turn.

  You get a key when you sit down. Keep it to yourself. If your connection ends
  during a game, your seat is held for a while (usually 2 minutes), and play
  goes on as if you were silent. Connect again, and send your key to get it back.
  Closing your client holds your seat too, so type quit when you mean to leave.

    join NAME [TABLE]   sit down; friends meet by naming the same table
    rejoin KEY          take your seat back, from a new connection
    start               begin a game for the 2 to 4 players at your table
    red left 12         on your turn, slide a pane (r l 12 for short)
                        red, green or blue; left, right, up or down
    pass                on your turn, leave the panes alone
    guess WORD          name the picture at any time; you have {round.max_guesses} tries
    fold                give up on this picture
    pictures            list what the picture might be
    look                show the board again
    history             list this round's moves (a rival's guess stays secret
                        until the round is over)
    color on            tint the board, if your terminal can (color off undoes it)
    quit                leave
  """

pub fn picture_list() -> Text {
  rows = gallery.titles().chunks(8).map(row => "  {row.join(", ")}")
  "The picture is one of these:\n{rows.join(",\n")}"
}

expect [welcome, rules].all(text => text.lines().all(line => line.size <= 80))

expect picture_list().lines()[1]
  == "  anchor, apple, balloon, bicycle, butterfly, cactus, cake, camera,"
