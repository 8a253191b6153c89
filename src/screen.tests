import ./board { Mark }

fn spread_panes() -> [Pane; 3] {
  var panes = [Pane(:red), Pane(:green), Pane(:blue)]
  panes[0].slide(:left, 12)
  panes[0].slide(:up, 2)
  panes[2].slide(:right, 9)
  panes[2].slide(:down, 2)
  panes
}

// A white mark in each corner, and a green one that's under the red pane.
fn five_marks() -> Board {
  var marked = board.empty()
  for (column, row) in [(0, 0), (35, 0), (0, 11), (35, 11)] {
    marked.rows[row][column] = Mark {
      glyph: 'o',
      color: Color { red: true, green: true, blue: true },
    }
  }

  marked.rows[1][1] = Mark { glyph: 'x', color: color.only(:green) }
  marked
}

fn draw(marked: Board, style: Style) -> Text {
  (panes, lens) = (spread_panes(), color.all_but(:blue))
  draw_view(marked.view(panes, lens), panes, lens, style)
}

test "bars show where the panes are, and a filtered mark leaves no trace" {
  expect draw(five_marks(), :plain) == """
         RRRRRRRRRRRR
                     GGGGGGGGGGGG
                              BBBBBBBBBBBB
        +.....:.....:.....:.....:.....:.....:+
    R   |o                                  o|
    R   |                                    |
    RG  |                                    |
    RG  |                                    |
    RGB |                                    |
    RGB |                                    |
    RGB |                                    |
    RGB |                                    |
     GB |                                    |
     GB |                                    |
      B |                                    |
      B |o                                  o|
        +.....:.....:.....:.....:.....:.....:+
    """
}

expect draw_picture(five_marks(), :plain).lines()[2] == "    | x                                  |"

fn without_colors(text: Str) -> Text {
  parts = text.split(27).list()
  parts[0] + parts[1..].map(part => part.cut('m').1 else panic("a color ends with m")).join("")
}

test "colors change no character" {
  expect without_colors(draw(five_marks(), :ansi)) == draw(five_marks(), :plain)
  expect without_colors(draw_picture(five_marks(), :ansi)) == draw_picture(five_marks(), :plain)
}

test "colors show the panes through the lens" {
  (red, green) = ("\u{1b}[38;5;217;48;5;52m", "\u{1b}[38;5;157;48;5;22m")
  (yellow, black) = ("\u{1b}[38;5;229;48;5;58m", "\u{1b}[38;5;145;48;5;16m")
  expect draw(five_marks(), :ansi)
    .lines()[8]
    .ends_with("|{red}            {green}         {black}            {yellow}   \u{1b}[0m|")
}

test "colors betray neither a filtered mark nor a visible mark's color" {
  var changed = five_marks()
  changed.rows[1][1] = none
  changed.rows[0][35] = Mark { glyph: 'o', color: color.only(:green) }
  style = each(Style.all)
  expect draw(changed, style) == draw(five_marks(), style)
}
