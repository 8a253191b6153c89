expect parse("join ann") == :join("ann", "main")
expect parse("  JOIN  Ann\tDen2 ") == :join("ann", "den2")
expect parse(" ") == :blank

test "a name is short, and can't disturb a terminal" {
  name = each("seventeenletters1", "a\u{1b}[2J", "a.b", "é")
  expect parse("join {name}") == :mistake("A name is 1 to 16 letters or digits.")
}

test "any bytes are read or refused" (line: List<u8>) {
  if parse(line) is :mistake(advice) { expect advice != "" }
}
