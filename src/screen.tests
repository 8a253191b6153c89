import ./board { Mark }

fn spread_panes() -> [Pane; 3] {
  var panes = [Pane(:red), Pane(:green), Pane(:blue)]
  panes[0].slide(:left, 12)
  panes[0].slide(:up, 2)
  panes[2].slide(:right, 9)
  panes[2].slide(:down, 2)
  panes
}

// A white mark in each corner, and a green one that's under the red pane.
fn five_marks() -> Board {
  var marked = board.empty()
  for (column, row) in [(0, 0), (35, 0), (0, 11), (35, 11)] {
    marked.rows[row][column] = Mark {
      glyph: 'o',
      color: Color { red: true, green: true, blue: true },
    }
  }

  marked.rows[1][1] = Mark { glyph: 'x', color: color.only(:green) }
  marked
}

test "bars show where the panes are, and a filtered mark leaves no trace" {
  panes = spread_panes()
  expect draw_view(five_marks().view(panes, color.all_but(:blue)), panes) == """
         RRRRRRRRRRRR
                     GGGGGGGGGGGG
                              BBBBBBBBBBBB
        +.....:.....:.....:.....:.....:.....:+
    R   |o                                  o|
    R   |                                    |
    RG  |                                    |
    RG  |                                    |
    RGB |                                    |
    RGB |                                    |
    RGB |                                    |
    RGB |                                    |
     GB |                                    |
     GB |                                    |
      B |                                    |
      B |o                                  o|
        +.....:.....:.....:.....:.....:.....:+
    """
}

expect draw_picture(five_marks()).lines()[2] == "    | x                                  |"
