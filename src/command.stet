// Reads the lines that players type. Case and spacing never matter.
import ./color { Primary }
import ./gallery
import ./game { Move }
import ./pane { Direction, Distance }
import ./screen { Style }

const max_name_size = 16
const default_table = "main"
const slide_advice = "Name a pane, a direction and a number of squares, as in: red left 12"

// The name of a player or a table. Others are shown it, so it can't hold a control character.
pub type Name = Text where is_name(it)

fn is_name(text: Str) -> Bool {
  1 <= text.size <= max_name_size and text.bytes.all(byte => byte is 'a'..='z' | '0'..='9')
}

// What a player can ask of the table that they're sitting at.
pub type Request = start | look | history | use_style(Style) | play(Move)

pub type Command =
  | join(player: Name, table: Name)
  | rejoin(key: Text)
  | ask(Request)
  | help
  | pictures
  | quit
  | blank
  | mistake(advice: Text)

pub fn parse(line: [u8]) -> Command {
  text = line.utf8_lossy().lower_ascii()
  words = text.words().list()
  match words {
    [] => :blank
    ["join", player] => parse_join(player, default_table)
    ["join", player, table] => parse_join(player, table)
    ["join", ..] => :mistake("Type: join NAME, or join NAME TABLE")
    ["rejoin", key] => :rejoin(key)
    ["rejoin", ..] => :mistake("Type: rejoin KEY")
    ["start"] => :ask(:start)
    ["look"] => :ask(:look)
    ["history"] => :ask(:history)
    ["color", "on"] => :ask(:use_style(:ansi))
    ["color", "off"] => :ask(:use_style(:plain))
    ["color", ..] => :mistake("Type: color on, or color off")
    ["pass"] => :ask(:play(:pass))
    ["fold"] => :ask(:play(:fold))
    ["guess", word] => parse_guess(word)
    ["guess", ..] => :mistake("Type: guess WORD")
    ["help"] => :help
    ["pictures"] => :pictures
    ["quit"] => :quit
    ["slide", ..] => parse_slide(words[1..]) else :mistake(slide_advice)
    [tint, ..] if parse_tint(tint) is not none => parse_slide(words) else :mistake(slide_advice)
    else => :mistake("That isn't a command. Type help to list them.")
  }
}

fn parse_join(player: Str, table: Str) -> Command {
  if is_name(player) and is_name(table) { return :join(player, table) }
  :mistake("A name is 1 to {max_name_size} letters or digits.")
}

// A word that names no picture is refused here, so a spelling mistake never costs a guess.
fn parse_guess(word: Str) -> Command {
  title = gallery.title_for(word)
    else return :mistake("No picture has that name, so it's free. Type pictures to list them.")
  :ask(:play(:guess(title)))
}

fn parse_slide(words: [Str]) -> Command? {
  [tint, direction, distance] = words else return none
  squares = try Distance.of(try distance.to_int())
  :ask(:play(:slide(try parse_tint(tint), try parse_direction(direction), squares)))
}

fn parse_tint(word: Str) -> Primary? {
  Primary.all.first_where(each => stands_for(word, each.name))
}

fn parse_direction(word: Str) -> Direction? {
  Direction.all.first_where(each => stands_for(word, each.name))
}

fn stands_for(word: Str, name: Str) -> Bool { word == name or word == name[..1] }
