test "a pane covers its own rectangle" {
  pane = Pane(:red)
  expect pane.covers(12, 2) and pane.covers(23, 9)
  (column, row) = each((11, 2), (12, 1), (24, 9), (23, 10))
  expect not pane.covers(column, row)
}

test "a pane slides as far as the edge, and no further" {
  (direction, room, corner) = each(
    (Direction.left, 12, (0, 2)),
    (Direction.right, 12, (24, 2)),
    (Direction.up, 2, (12, 0)),
    (Direction.down, 2, (12, 4)),
  )
  var pane = Pane(:blue)
  expect pane.slide(direction, room + 1) fails PastTheEdge { .. }
  pane.slide(direction, room)
  expect (pane.left, pane.top) == corner
  expect pane.slide(direction, 1) fails PastTheEdge { room: 0 }
}
