// The squares of the board, and the tinted panes that slide over them.
import ./color { Primary }

pub const board_width = 36
pub const board_height = 12
pub const pane_width = 12
pub const pane_height = 8

pub type Column = Int where 0 <= it < board_width
pub type Row = Int where 0 <= it < board_height

pub table Direction | across: Int | downward: Int {
  left              | -1          | 0
  right             | 1           | 0
  up                | 0           | -1
  down              | 0           | 1
}

// A number of squares to slide.
pub type Distance = Int where 1 <= it <= board_width

// A pane lets only its `tint` through.
pub type Pane { pub readonly tint: Primary, pub readonly left: Int, pub readonly top: Int }
  // All of a pane is on the board.
  claim 0 <= @left and @left + pane_width <= board_width
  claim 0 <= @top and @top + pane_height <= board_height

// Every round begins with the panes in one stack, which blacks out the middle of the board.
pub fn Pane.new(tint: Primary) -> Pane {
  Pane { tint, left: (board_width - pane_width) / 2, top: (board_height - pane_height) / 2 }
}

pub fn Pane.spans_column(self, column: Int) -> Bool { @left <= column < @left + pane_width }

pub fn Pane.spans_row(self, row: Int) -> Bool { @top <= row < @top + pane_height }

pub fn Pane.covers(self, column: Int, row: Int) -> Bool {
  @spans_column(column) and @spans_row(row)
}

// How many squares the pane can slide before it meets the edge.
pub fn Pane.room_to_slide(self, direction: Direction) -> Int {
  match direction {
    :left => @left
    :right => board_width - pane_width - @left
    :up => @top
    :down => board_height - pane_height - @top
  }
}

// Whether this is the pane `was`, that many squares further on. It doesn't use Direction's columns,
// so that a slip in them can't go unnoticed.
pub spec fn Pane.has_slid_from(self, was: Pane, direction: Direction, distance: Int) -> Bool {
  @tint == was.tint and match direction {
    :left => @left == was.left - distance and @top == was.top
    :right => @left == was.left + distance and @top == was.top
    :up => @left == was.left and @top == was.top - distance
    :down => @left == was.left and @top == was.top + distance
  }
}

pub data PastTheEdge { room: Int }

pub fn Pane.slide(edit self, direction: Direction, distance: Distance) fails PastTheEdge {
  spec left = (old @left) + direction.across * distance
  spec top = (old @top) + direction.downward * distance
  claim succeeds
    == (0 <= left <= board_width - pane_width and 0 <= top <= board_height - pane_height)
  claim if succeeds { @left == left and @top == top and @tint == old @tint }
  claim if succeeds { @has_slid_from(old self, direction, distance) }
  claim if fails { self == old self }

  room = @room_to_slide(direction)
  if distance > room { fail PastTheEdge { room } }
  @left += direction.across * distance
  @top += direction.downward * distance
}
