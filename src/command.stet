// Reads the lines that players type. Case and spacing never matter.

const max_name_size = 16
const default_table = "main"

// The name of a player or a table. Others are shown it, so it can't hold a control character.
pub type Name = Text where is_name(it)

fn is_name(text: Str) -> Bool {
  1 <= text.size <= max_name_size and text.bytes.all(byte => byte is 'a'..='z' | '0'..='9')
}

pub type Command = join(player: Name, table: Name) | quit

// A line that isn't a command, with what to tell whoever typed it.
pub data BadLine { advice: Text }

// Returns none for a blank line.
pub fn parse(line: [u8]) -> Command? {
  text = line.utf8_lossy().lower_ascii()
  match text.words().list() {
    [] => none
    ["join", player] => :join(parse_name(player), parse_name(default_table))
    ["join", player, table] => :join(parse_name(player), parse_name(table))
    ["join", ..] => fail BadLine { advice: "Type: join NAME, or join NAME TABLE" }
    ["quit"] => :quit
    else => fail BadLine { advice: "That isn't a command." }
  }
}

fn parse_name(word: Str) -> Name {
  Name.of(word) else fail BadLine { advice: "A name is 1 to {max_name_size} letters or digits." }
}
