import ./pane { board_height, board_width }

expect pictures.size == 32
expect title_for("boat") == "sailboat"
expect title_for("name") is none

test "every picture fits the board, and is drawn in printable characters" {
  picture = pictures[each(0..pictures.size)]
  expect picture.width() <= board_width and 8 <= picture.height() <= board_height
  expect picture.lines.all(line => line.bytes.all(byte => ' ' <= byte <= '~'))
}

test "each name is a lower-case word that belongs to one picture" {
  names = pictures.flat_map(picture => [picture.title] + picture.other_names)
  expect Set.of(names).size == names.size
  expect names.all(name => name.bytes.all(byte => byte is 'a'..='z'))
}
