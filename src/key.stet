// The keys with which players take their seats back.
import clock
import ./command { Name }

const size = 12
const radix = 36  // the digits and the lower-case letters, since case is ignored

pub type Key = Text

// Each key comes straight from the system's random source, and not from a game's seed, so nothing
// that a player is shown says anything about one.
pub fn draw() -> Key { clock.random_id(radix.pow(size)).to_radix(radix, size) }

// Every key that this name could be, with one character at most missing, added or changed. There
// are a few hundred at most, however many keys are in use.
pub fn resembling(name: Name) -> List<Key> {
  if name.size == size + 1 {
    return List.filled_by(name.size, at => "{name[..at]}{name[at + 1..]}")
  }

  if name.size < size - 1 or name.size > size { return [] }
  var keys = List<Key>()
  for at in 0..size {
    (before, after) = (name[..at], name.last_bytes(size - at - 1))
    for digit in 0..radix { keys.push("{before}{digit.to_radix(radix, 1)}{after}") }
  }

  keys
}

test "a key is 12 letters or digits, and any of them can be anywhere" {
  keys = List.filled_by(1000, _ => draw())
  expect Set.of(keys).size == 1000
  expect keys.all(key => key.size == 12 and key.bytes.all(byte => byte is 'a'..='z' | '0'..='9'))
  for position in 0..12 { expect Set.of(keys.map(key => key[position])).size == 36 }
}
