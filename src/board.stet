// The marks on the board, and which of them a player sees.
import ./color { Color, Primary }
import ./pane { Column, Pane, Row, board_height, board_width, pane_height, pane_width }

// Any printable ASCII character but a space.
pub type Glyph = u8 where '!' <= it <= '~'

pub data Mark { glyph: Glyph, color: Color }

// A square holds one mark at most, so no mark hides another.
pub data Board { rows: [[Mark?; board_width]; board_height] }

pub fn empty() -> Board { Board { rows: [[none; board_width]; board_height] } }

// All that a player learns of the marks. It has a space wherever they see none.
pub data View { rows: [[u8; board_width]; board_height] }

// This doesn't call `Pane.covers`, or a slip there would change the rule along with the code.
spec fn is_above(pane: Pane, column: Int, row: Int) -> Bool {
  0 <= column - pane.left < pane_width and 0 <= row - pane.top < pane_height
}

// Whether this part of the light passes every pane above a square, and the lens.
spec fn gets_through(part: Primary, panes: [Pane], lens: Color, column: Int, row: Int) -> Bool {
  lens.has(part) and every pane in panes {
    if is_above(pane, column, row) { pane.tint == part }
  }
}

// What SPEC.md says that a player sees in one square.
spec fn should_see(square: Mark?, panes: [Pane], lens: Color, column: Int, row: Int) -> u8 {
  mark = square else return ' '
  is_visible = any part: Primary {
    mark.color.has(part) and gets_through(part, panes, lens, column, row)
  }

  if is_visible { mark.glyph } else { ' ' }
}

// The light that can reach a player's eye from a square, whatever mark is there.
pub fn light_at(panes: [Pane], lens: Color, column: Column, row: Row) -> Color {
  claim every part: Primary {
    result.has(part) == gets_through(part, panes, lens, column, row)
  }

  var light = lens
  for pane in panes {
    if pane.covers(column, row) { light = light.through(color.only(pane.tint)) }
  }

  light
}

fn seen_at(square: Mark?, panes: [Pane], lens: Color, column: Column, row: Row) -> u8 {
  claim result == should_see(square, panes, lens, column, row)

  mark = square else return ' '
  if mark.color.through(light_at(panes, lens, column, row)) == color.black {
    ' '
  } else {
    mark.glyph
  }
}

pub fn Board.view(self, panes: [Pane], lens: Color) -> View {
  claim every row in 0..board_height {
    every column in 0..board_width {
      result.rows[row][column] == should_see(@rows[row][column], panes, lens, column, row)
    }
  }

  var view = View { rows: [[' '; board_width]; board_height] }
  for row in 0..board_height {
    for column in 0..board_width {
      view.rows[row][column] = seen_at(@rows[row][column], panes, lens, column, row)
    }
  }

  view
}

pub proof fn stacking_order_never_matters(
  board: Board,
  panes: [Pane],
  restacked: [Pane],
  lens: Color,
) {
  require is_permutation(panes, restacked)

  claim board.view(panes, lens) == board.view(restacked, lens)
}

// Taking away the marks that a player can't see changes nothing that they do see.
pub proof fn filtered_marks_look_empty(board: Board, thinned: Board, panes: [Pane], lens: Color) {
  require every row in 0..board_height {
    every column in 0..board_width {
      thinned.rows[row][column] == board.rows[row][column]
        or (thinned.rows[row][column] is none
          and should_see(board.rows[row][column], panes, lens, column, row) == ' ')
    }
  }

  claim board.view(panes, lens) == thinned.view(panes, lens)
}
