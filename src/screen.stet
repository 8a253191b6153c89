// Draws the board. Bars above it and beside it show where the panes are, so that nothing but marks
// is drawn inside the frame.
import ./board { Board, View }
import ./color { Color, Primary }
import ./pane { Pane, board_width }

const margin = "    "
const edge = "{margin}+{".....:".repeat(board_width / 6)}+"

table initial(tint: Primary) -> Str {
  :red   => "R"
  :green => "G"
  :blue  => "B"
}

// This is given a View and never the Board, so it can't betray a mark that was filtered out.
pub fn draw_view(view: View, panes: [Pane; 3]) -> Text {
  var lines = panes.map(each => {
    "{margin} {" ".repeat(each.left)}{initial(each.tint).repeat(pane.pane_width)}"
  })

  lines.push(edge)
  for row, glyphs in view.rows {
    bars = panes.map(each => if each.spans_row(row) { initial(each.tint) } else { " " })
    lines.push("{bars.join("")} |{glyphs.utf8_lossy()}|")
  }

  lines.push(edge)
  lines.join("\n")
}

// Draws a picture by itself, with nothing in the way.
pub fn draw_picture(picture: Board) -> Text {
  white = Color { red: true, green: true, blue: true }
  var lines: List<Text> = [edge]
  for glyphs in picture.view([], white).rows { lines.push("{margin}|{glyphs.utf8_lossy()}|") }
  lines.push(edge)
  lines.join("\n")
}
