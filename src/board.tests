// A mark of each color, drawn as that color's initial, in a row that's under the first stack.
fn samples() -> Board {
  var board = empty()
  colors = [
    color.only(:red),
    color.only(:green),
    color.only(:blue),
    color.all_but(:red),
    color.all_but(:green),
    color.all_but(:blue),
    Color { red: true, green: true, blue: true },
  ]
  for i, each in colors {
    board.rows[5][12 + i] = Mark { glyph: each.name()[0], color: each }
  }

  board
}

fn seen(panes: [Pane], lens: Color) -> Text {
  samples().view(panes, lens).rows[5][12..19].utf8_lossy()
}

const yellow = color.all_but(:blue)

expect seen([], yellow) == "rg cmyw"
expect seen([], color.only(:blue)) == "  bcm w"
expect seen([Pane(:red)], yellow) == "r   myw"
expect seen([Pane(:green)], yellow) == " g c yw"
expect seen([Pane(:blue)], yellow) == "       "
expect seen([Pane(:red), Pane(:green)], yellow) == "       "

test "sliding a pane away reveals what it hid" {
  var green = Pane(:green)
  green.slide(:right, 4)
  expect seen([green], yellow) == "rg c yw"
  green.slide(:right, 1)
  expect seen([green], yellow) == "rg cmyw"
}
