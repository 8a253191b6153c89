// Reads the lines that players type. Case and spacing never matter.

const max_name_size = 16
const default_table = "main"

// The name of a player or a table. Others are shown it, so it can't hold a control character.
pub type Name = Text where is_name(it)

fn is_name(text: Str) -> Bool {
  1 <= text.size <= max_name_size and text.bytes.all(byte => byte is 'a'..='z' | '0'..='9')
}

// What a player can ask of the table that they're sitting at.
pub type Request = start | look

pub type Command =
  | join(player: Name, table: Name)
  | ask(Request)
  | quit
  | blank
  | mistake(advice: Text)

pub fn parse(line: [u8]) -> Command {
  text = line.utf8_lossy().lower_ascii()
  match text.words().list() {
    [] => :blank
    ["join", player] => parse_join(player, default_table)
    ["join", player, table] => parse_join(player, table)
    ["join", ..] => :mistake("Type: join NAME, or join NAME TABLE")
    ["start"] => :ask(:start)
    ["look"] => :ask(:look)
    ["quit"] => :quit
    else => :mistake("That isn't a command.")
  }
}

fn parse_join(player: Str, table: Str) -> Command {
  if is_name(player) and is_name(table) { return :join(player, table) }
  :mistake("A name is 1 to {max_name_size} letters or digits.")
}
