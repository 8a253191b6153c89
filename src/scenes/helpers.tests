// What the scenes share: lines that the server often sends, ways to talk to it, and ways to read
// its replies. A helper that only one subject needs is at the top of that subject's file.
import server/scenarios { write_bytes }
import ../gallery

pub const four: List<Text> = ["ann", "bob", "cy", "dee"]

const key_line_start = "If you lose your connection, type: rejoin "

pub const warning = "Miss your next turn too, and you're out of this round.\n"
pub const no_seat = "No seat is held for that key.\n"
pub const ann_is_away = "ann has lost the connection.\n"
pub const back_in_round_1 = "Welcome back, ann. Round 1 of 4. Totals: ann 0, bob 0.\n"

// Sends text on the named connection, which stays open, and returns what arrives in reply.
pub fn send(connection: Str, text: Str) -> Text {
  write_bytes(connection, text, 200ms).bytes().utf8_lossy()
}

pub fn receive(connection: Str) -> Text { send(connection, "") }

// Sends a line on a new connection, and returns the reply that follows the welcome.
pub fn send_first(connection: Str, line: Str) -> Text {
  expect receive(connection).starts_with("THROUGH COLORED PANES\n")
  send(connection, "{line}\n")
}

// Seats players, each on a connection of their own name, with nothing left unread. Returns their
// keys.
pub fn seat(players: [Str], table: Str = "main") -> List<Text> {
  keys = players.map(player => {
    reply = send(player, "join {player} {table}\n")
    expect reply.contains("{player} sits down")
    key_in(reply)
  })

  for player in players[..players.size - 1] { _ = receive(player) }
  keys
}

// The same, and then the first of them starts a game.
pub fn start(players: [Str], table: Str = "main") -> List<Text> {
  keys = seat(players, table)
  _ = send(players[0], "start\n")
  for player in players[1..] { _ = receive(player) }
  keys
}

pub fn rejoin(connection: Str, key: Str) -> Text { send_first(connection, "rejoin {key}") }

// The line that tells a player this key.
pub fn key_line(key: Str) -> Text { "{key_line_start}{key}\n" }

pub fn key_in(text: Str) -> Text {
  after = text.cut_text(key_line_start).1 else panic("no key was told")
  after.cut('\n').0
}

// The squares inside the frame of the last board in `text`.
pub fn squares_in(text: Str) -> List<Text> {
  rows = text.lines().filter(line => line.size == 42 and line[4] == '|')
  rows.last_items(12).map(row => copy row[5..41])
}

pub fn lens_in(text: Str) -> Text {
  after = text.cut_text("Your lens is ").1 else panic("a board names its lens")
  after.cut('.').0
}

// The titles from the likeliest to the least, judged only by what the server shows this player.
pub fn study(player: Str) -> List<Text> {
  squares = squares_in(send(player, "look\n"))
  gallery.pictures.sorted_by(picture => -likeness(picture, squares)).map(picture => picture.title)
}

// How much better a picture fits what's seen than it would by chance, in its best position.
fn likeness(picture: gallery.Picture, squares: [Text]) -> Int {
  var best = 0
  for top in 0..=12 - picture.height() {
    for left in 0..=36 - picture.width() {
      var score = 0
      for row, line in picture.lines {
        for column, glyph in line.bytes {
          seen = squares[top + row][left + column]
          if glyph != ' ' and seen != ' ' {
            score += if seen == glyph { 1 } else { -100 }
          }
        }
      }

      best = max(best, score)
    }
  }

  best
}
