import random
import ./board { Mark }
import ./gallery
import ./scatter

fn spread_panes() -> [Pane; 3] {
  var panes = [Pane(:red), Pane(:green), Pane(:blue)]
  panes[0].slide(:left, 12)
  panes[0].slide(:up, 2)
  panes[2].slide(:right, 9)
  panes[2].slide(:down, 2)
  panes
}

// A white mark in each corner, and a green one that's under the red pane.
fn five_marks() -> Board {
  var marked = board.empty()
  for (column, row) in [(0, 0), (35, 0), (0, 11), (35, 11)] {
    marked.rows[row][column] = Mark {
      glyph: 'o',
      color: Color { red: true, green: true, blue: true },
    }
  }

  marked.rows[1][1] = Mark { glyph: 'x', color: color.only(:green) }
  marked
}

fn draw(marked: Board, style: Style) -> Text {
  (panes, lens) = (spread_panes(), color.all_but(:blue))
  draw_view(marked.view(panes, lens), panes, lens, style)
}

test "bars show where the panes are, and a filtered mark leaves no trace" {
  expect draw(five_marks(), :plain) == """
         RRRRRRRRRRRR
                     GGGGGGGGGGGG
                              BBBBBBBBBBBB
        +.....:.....:.....:.....:.....:.....:+
    R   |o                                  o|
    R   |                                    |
    RG  |                                    |
    RG  |                                    |
    RGB |                                    |
    RGB |                                    |
    RGB |                                    |
    RGB |                                    |
     GB |                                    |
     GB |                                    |
      B |                                    |
      B |o                                  o|
        +.....:.....:.....:.....:.....:.....:+
    """
}

expect draw_picture(five_marks(), :plain).lines()[2] == "    | x                                  |"

fn without_colors(text: Str) -> Text {
  parts = text.split(27).list()
  parts[0] + parts[1..].map(part => part.cut('m').1 else panic("a color ends with m")).join("")
}

test "colors change no character" {
  expect without_colors(draw(five_marks(), :ansi)) == draw(five_marks(), :plain)
  expect without_colors(draw_picture(five_marks(), :ansi)) == draw_picture(five_marks(), :plain)
}

test "colors show the panes through the lens" {
  (red, green) = ("\u{1b}[38;5;217;48;5;52m", "\u{1b}[38;5;157;48;5;22m")
  (yellow, black) = ("\u{1b}[38;5;229;48;5;58m", "\u{1b}[38;5;145;48;5;16m")
  expect draw(five_marks(), :ansi)
    .lines()[8]
    .ends_with("|{red}            {green}         {black}            {yellow}   \u{1b}[0m|")
}

test "colors betray neither a filtered mark nor a visible mark's color" {
  var changed = five_marks()
  changed.rows[1][1] = none
  changed.rows[0][35] = Mark { glyph: 'o', color: color.only(:green) }
  style = each(Style.all)
  expect draw(changed, style) == draw(five_marks(), style)
}

type Left = Int where 0 <= it <= 24
type Top = Int where 0 <= it <= 4

fn pane_at(tint: Primary, left: Left, top: Top) -> Pane {
  var placed = Pane(tint)
  if left != 12 {
    placed.slide(if left < 12 { :left } else { :right }, (left - 12).abs())
  }

  if top != 2 {
    placed.slide(if top < 2 { :up } else { :down }, (top - 2).abs())
  }

  placed
}

// The text of a board and the background of each square, worked out from SPEC.md's rule alone.
test "any board is drawn as the spec says" (seed: u32, corners: [(Left, Top); 3], lens: Color) {
  var rng = random.new(seed)
  marked = scatter.hide(gallery.pictures[rng.below(32)], edit rng).noisy
  panes = [
    pane_at(:red, corners[0].0, corners[0].1),
    pane_at(:green, corners[1].0, corners[1].1),
    pane_at(:blue, corners[2].0, corners[2].1),
  ]
  plain = draw_view(marked.view(panes, lens), panes, lens, :plain)
  tinted = draw_view(marked.view(panes, lens), panes, lens, :ansi)
  expect without_colors(tinted) == plain and plain.lines().size == 17

  for i, (left, _) in corners {
    expect plain.lines()[i] == " ".repeat(5 + left) + "RGB"[i..i + 1].repeat(12)
  }

  for row in 0..12 {
    spans_row = corners.map(((_, top)) => top <= row < top + 8)
    bars = [0, 1, 2].map(i => if spans_row[i] { "RGB"[i..i + 1] } else { " " }).join("")
    var squares = "", backgrounds = List<Int>()
    for column in 0..36 {
      [is_red, is_green, is_blue] = [0, 1, 2].map(
        i => spans_row[i] and corners[i].0 <= column < corners[i].0 + 12
      ) else panic("there are three panes")
      red = lens.red and not is_green and not is_blue
      green = lens.green and not is_red and not is_blue
      blue = lens.blue and not is_red and not is_green
      squares.push(match marked.rows[row][column] {
        some(Mark { glyph, color: ink })
          if ink.red and red or ink.green and green or ink.blue and blue => glyph
        else => ' '
      })

      backgrounds.push(
        16 + (if red { 36 } else { 0 }) + (if green { 6 } else { 0 }) + (if blue { 1 } else { 0 })
      )
    }

    expect plain.lines()[4 + row] == "{bars} |{squares}|"
    expect backgrounds_in(tinted.lines()[4 + row].cut('|').1 else "") == backgrounds
  }
}

// The background color of each character, up to the code that resets it.
fn backgrounds_in(line: Str) -> List<Int> {
  line.split(27).list()[1..].flat_map(run => {
    (code, glyphs) = run.cut('m')
    background = code.cut_last(';').1?.to_int() else return []
    List.filled(glyphs?.size else 0, background)
  })
}
