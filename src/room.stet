// The players at one table, and what each of them has yet to be sent.
import ./command { Name }

const max_players = 4
const max_outbox_size = 64 << 10  // A player who falls further behind than this is disconnected.

// If `is_last` is set, the player's connection ends once `text` has been sent.
pub data Outbox { text: Text = "", is_last: Bool = false }

fn Outbox.add_line(edit self, line: Str) {
  if @is_last { return }
  @is_last = @text.size + line.size > max_outbox_size
  @text.add(if @is_last { "You fell too far behind. Goodbye.\n" } else { "{line}\n" })
}

type Member { name: Name, outbox: Outbox = Outbox {} }

pub type Room { members: List<Member> = [] }
  claim @members.size <= max_players

pub table JoinRefusal | advice: Str {
  name_taken          | "Somebody at that table has that name."
  table_full          | "That table is full. Try another: join NAME TABLE"
}

pub fn Room.new() -> Room { Room {} }

pub fn Room.is_empty(self) -> Bool { @members.is_empty() }

pub fn Room.join(edit self, name: Name) fails JoinRefusal {
  if @members.size >= max_players { fail JoinRefusal.table_full }
  if @members.any(member => member.name == name) { fail JoinRefusal.name_taken }
  @members.push(Member { name })
  @tell_everyone("{name} sits down. At the table: {@names().join(", ")}.")
}

pub fn Room.leave(edit self, name: Str) {
  @members.retain(member => member.name != name)
  @tell_everyone("{name} has left.")
}

pub fn Room.has_output(self, name: Str) -> Bool {
  not @members[@position_of(name)].outbox.text.is_empty()
}

pub fn Room.take_outbox(edit self, name: Str) -> Outbox {
  position = @position_of(name)
  replace(edit @members[position].outbox, Outbox {})
}

pub fn Room.tell(edit self, name: Str, line: Str) {
  position = @position_of(name)
  @members[position].outbox.add_line(line)
}

fn Room.tell_everyone(edit self, line: Str) {
  for edit member in @members { member.outbox.add_line(line) }
}

fn Room.names(self) -> List<Name> { @members.map(member => member.name) }

fn Room.position_of(self, name: Str) -> Int {
  @members.find_where(member => member.name == name) else panic("only members act at a table")
}
