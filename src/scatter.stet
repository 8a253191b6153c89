// Hides a picture in noise.
//
// The board is cut into six patches, and each has a secret key: red, green or blue. In a patch, all
// of the picture's marks contain the key, and almost none of the noise does. So the pane of that
// color wipes the patch clean, but only for a player whose lens passes it.
import random { Rng }
import ./board { Board, Glyph, Mark }
import ./color { Color, Primary }
import ./gallery { Picture }
import ./pane { Column, Row, board_height, board_width }

const patch_width = board_width / 3
const patch_height = board_height / 2

const noise_chance = 0.9   // that a square outside the picture gets a mark
const stray_chance = 0.04  // that a mark of noise contains the key after all
const run_chance = 0.3     // that noise repeats the glyph to its left, as a picture's lines do

// The noise is made of all the pictures' marks, so that it's no clue to which one is hidden, and no
// mark stands out from it.
const noise_glyphs: List<u8> = gallery.pictures.flat_map(picture => picture.glyphs())

type Keys { patches: [[Primary; 3]; 2] }

// Each key has a patch in the top half and another in the bottom, so no lens is luckier than
// another. They're never in the same column, since the middle one holds the most of a picture.
fn choose_keys(edit rng: Rng) -> Keys {
  var top = [Primary.red, :green, :blue]
  rng.shuffle(edit top)
  shift = rng.between(1, 2)
  Keys { patches: [top, [top[shift], top[(shift + 1) % 3], top[(shift + 2) % 3]]] }
}

fn Keys.at(self, column: Column, row: Row) -> Primary {
  @patches[row / patch_height][column / patch_width]
}

// The same picture, by itself and among the noise.
pub data Puzzle { clean: Board, noisy: Board }

pub fn hide(picture: Picture, edit rng: Rng) -> Puzzle {
  keys = choose_keys(edit rng)
  clean = paint(picture, keys, edit rng)
  var noisy = clean
  add_noise(edit noisy, keys, edit rng)
  Puzzle { clean, noisy }
}

// Puts the picture somewhere on an empty board.
fn paint(picture: Picture, keys: Keys, edit rng: Rng) -> Board {
  left = rng.between(0, board_width - picture.width())
  top = rng.between(0, board_height - picture.height())
  var painted = board.empty()
  for downward, line in picture.lines {
    for across, byte in line.bytes {
      if byte == ' ' { continue }
      (column, row) = (left + across, top + downward)
      painted.rows[row][column] = Mark {
        glyph: byte,
        color: color_with(keys.at(column, row), edit rng),
      }
    }
  }

  painted
}

fn add_noise(edit painted: Board, keys: Keys, edit rng: Rng) {
  for row in 0..board_height {
    var glyph = noise_glyph(edit rng)
    for column in 0..board_width {
      if not rng.chance(run_chance) { glyph = noise_glyph(edit rng) }
      if painted.rows[row][column] is none and rng.chance(noise_chance) {
        painted.rows[row][column] = Mark {
          glyph,
          color: noise_color(keys.at(column, row), edit rng),
        }
      }
    }
  }
}

fn noise_glyph(edit rng: Rng) -> Glyph { noise_glyphs[rng.below(noise_glyphs.size)] }

// Mostly the key alone, so that the wrong pane shows little of the picture.
fn color_with(key: Primary, edit rng: Rng) -> Color {
  claim result.has(key)

  Color {
    red: key == :red or rng.chance(0.3),
    green: key == :green or rng.chance(0.3),
    blue: key == :blue or rng.chance(0.3),
  }
}

// Mostly both of the other primaries, so that a lens alone removes little of the noise.
fn noise_color(key: Primary, edit rng: Rng) -> Color {
  if rng.chance(stray_chance) { return color_with(key, edit rng) }
  if rng.chance(0.7) { return color.all_but(key) }
  others = Primary.all.filter(primary => primary != key)
  color.only(others[rng.below(others.size)])
}
