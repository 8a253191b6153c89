// Draws the board. Bars above it and beside it show where the panes are, so that nothing but marks
// is drawn inside the frame.
import ./board { Board, View }
import ./color { Color, Primary }
import ./pane { Pane, board_width }

// `ansi` adds colors, for a terminal. They tell a player nothing that `plain` doesn't.
pub type Style = plain | ansi

const margin = "    "
const edge = "{margin}+{".....:".repeat(board_width / 6)}+"

table initial(tint: Primary) -> Str {
  :red   => "R"
  :green => "G"
  :blue  => "B"
}

// This is given a View and never the Board, so it can't betray a mark that was filtered out. A
// square's color is that of the panes and the lens, and not of its mark.
pub fn draw_view(view: View, panes: [Pane; 3], lens: Color, style: Style) -> Text {
  var lines =
    panes.map(each => "{margin} {" ".repeat(each.left)}{bar(each, pane.pane_width, style)}")
  lines.push(edge)
  for row, glyphs in view.rows {
    bars = panes.map(each => if each.spans_row(row) { bar(each, 1, style) } else { " " })
    squares = paint(glyphs, style, column => glass(board.light_at(panes, lens, column, row)))
    lines.push("{bars.join("")} |{squares}|")
  }

  lines.push(edge)
  lines.join("\n")
}

// Draws a picture by itself, with nothing in the way, and each mark in its own color.
pub fn draw_picture(picture: Board, style: Style) -> Text {
  white = Color { red: true, green: true, blue: true }
  var lines: List<Text> = [edge]
  for row, glyphs in picture.view([], white).rows {
    squares = paint(glyphs, style, column => ink(picture.rows[row][column]?.color else white))
    lines.push("{margin}|{squares}|")
  }

  lines.push(edge)
  lines.join("\n")
}

fn bar(of: Pane, length: Size, style: Style) -> Text {
  paint(initial(of.tint).repeat(length), style, _ => glass(color.only(of.tint)))
}

// Numbers in a terminal's palette of 256 colors.
data Pen { foreground: Int, background: Int }

fn glass(tint: Color) -> Pen {
  Pen { foreground: shade(tint, 5, 3), background: shade(tint, 1, 0) }
}

fn ink(tint: Color) -> Pen {
  Pen { foreground: shade(tint, 5, 1), background: shade(color.black, 0, 0) }
}

// The palette has six levels of each primary. Those in `tint` get `high`, and the others `low`.
fn shade(tint: Color, high: Int, low: Int) -> Int {
  red = if tint.red { high } else { low }
  green = if tint.green { high } else { low }
  blue = if tint.blue { high } else { low }
  16 + 36 * red + 6 * green + blue
}

fn paint(glyphs: [u8], style: Style, pen_at: fn(Int) -> Pen) -> Text {
  if style is :plain { return glyphs.utf8_lossy() }
  var painted = "", current: Pen? = none
  for column, glyph in glyphs {
    pen = pen_at(column)
    if pen != current {
      painted.add("\u{1b}[38;5;{pen.foreground};48;5;{pen.background}m")
    }

    current = pen
    painted.push_char(Char(glyph))
  }

  "{painted}\u{1b}[0m"
}
