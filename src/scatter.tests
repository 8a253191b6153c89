import ./pane { Pane }

fn marks_of(hidden: Board) -> Int {
  hidden.rows.sum(row => row.count(square => square is not none))
}

test "the whole picture is on the board, and its key's pane shows each mark" (seed: u32) {
  var rng = random.new(seed)
  picture = gallery.pictures[rng.below(gallery.pictures.size)]
  keys = choose_keys(edit rng)
  painted = paint(picture, keys, edit rng)
  expect marks_of(painted) == picture.lines.sum(line => line.size - line.count(" "))

  var noisy = copy painted
  add_noise(edit noisy, keys, edit rng)
  var strays = 0
  for row in 0..board_height {
    for column in 0..board_width {
      key = keys.at(column, row)
      if painted.rows[row][column] is some(mark) {
        expect noisy.rows[row][column] == mark and mark.color.has(key)
      } else if noisy.rows[row][column] is some(mark) {
        expect mark.color != color.black
        if mark.color.has(key) { strays += 1 }
      }
    }
  }

  expect marks_of(noisy) > board_width * board_height * 3 / 4
  expect strays < 45
}

test "each half has every key, and no column has one twice" (seed: u32) {
  var rng = random.new(seed)
  [top, bottom] = choose_keys(edit rng).patches
  expect Primary.all.all(key => top.has(key) and bottom.has(key))
  for i in 0..3 { expect top[i] != bottom[i] }
}

fn opening_glyphs(picture: Picture, edit rng: Rng) -> Set<u8> {
  stack = [Pane(:red), Pane(:green), Pane(:blue)]
  lens = color.all_but(Primary.all[rng.below(3)])
  view = hide(picture, edit rng).noisy.view(stack, lens)
  Set.of(view.rows.flat_map(row => row.filter(glyph => glyph != ' ')))
}

test "a + on the board doesn't have to be the cat's whiskers" {
  var rng = random.new(1)
  anchor = gallery.pictures[0]
  expect anchor.lines.all(line => not line.has('+'))
  boards = List.filled_by(100, _ => opening_glyphs(anchor, edit rng))
  expect boards.any(glyphs => glyphs.has('+'))
}

// Someone who went by one character, and knew its likeliest picture, would still mostly be wrong.
test "no character on an opening board gives the picture away" (seed: u32) {
  var rng = random.new(seed), sightings = Map<u8, List<Text>>()
  for picture in gallery.pictures {
    for _ in 0..40 {
      for glyph in opening_glyphs(picture, edit rng) {
        sightings.get_or_insert(glyph, []).push(picture.title)
      }
    }
  }

  telltales = sightings.filter_map((glyph, titles) => {
    likeliest = titles.chunks_by(title => title[..]).map(run => run.size).max() else 0
    if likeliest * 4 > titles.size { Char(glyph) } else { none }
  })

  expect telltales == []
}
