expect parse("join ann") == :join("ann", "main")
expect parse("  JOIN  Ann\tDen2 ") == :join("ann", "den2")
expect parse("Rejoin A1b2C3d4E5f6") == :rejoin("a1b2c3d4e5f6")
expect parse(" ") == :blank

test "a name is short, and can't disturb a terminal" {
  name = each("seventeenletters1", "a\u{1b}[2J", "a.b", "é")
  expect parse("join {name}") == :mistake("A name is 1 to 16 letters or digits.")
}

test "any bytes are read or refused" (line: List<u8>) {
  if parse(line) is :mistake(advice) { expect advice != "" }
}

expect parse("red left 12") == :ask(:play(:slide(:red, :left, 12)))
expect parse("slide Blue down 1") == :ask(:play(:slide(:blue, :down, 1)))
expect parse("r r 3") == :ask(:play(:slide(:red, :right, 3)))
expect parse("guess Boat") == :ask(:play(:guess("sailboat")))
expect parse("guess saleboat") is :mistake(_)

test "every slide is read as it was typed, in full or by initials" {
  (tint, color_word) = each((Primary.red, "red"), (Primary.green, "green"), (Primary.blue, "blue"))
  (direction, way) = each(
    (Direction.left, "left"),
    (Direction.right, "right"),
    (Direction.up, "up"),
    (Direction.down, "down"),
  )
  for distance in 1..=36 {
    slide: Command = :ask(:play(:slide(tint, direction, distance)))
    expect parse("{color_word} {way} {distance}") == slide
    expect parse("slide {color_word[..1]} {way[..1]} {distance}") == slide
  }
}

test "a slide that's nearly right gets advice" {
  line = each("red", "slide", "red left", "g sideways 1", "b u 1 2", "slide pink up 1")
  expect parse(line) == :mistake(slide_advice)
  expect parse("red up {each("0", "-1", "37", "1.5", "99999999999999999999")}")
    == :mistake(slide_advice)
}
