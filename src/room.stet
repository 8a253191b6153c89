// The players at one table, their game, and what each of them has yet to be sent.
part room_terms, secrecy, room_secrecy

import addr
import ./command { Name, Request }
import ./game { Event, Game, Move }
import ./key { Key }
import ./pane
import ./round { Round, Seat, Solution, max_players, min_players }
import ./screen { Style }
import ./wording { News }

const max_outbox_size = 64 << 10  // A player who falls further behind than this is disconnected.
const too_far_behind = "You fell too far behind. Goodbye.\n"

// These limit the news of comings and goings, so that nobody can make a rival fall that far behind.
const max_drops_told = 10  // for each player, in a game
const max_seatings = 10    // in any `seating_window`
const seating_window = 10s

// If `is_last` is set, the player's connection ends once `text` has been sent.
pub data Outbox { text: Text = "", is_last: Bool = false }

fn Outbox.add_line(edit self, line: Str) {
  if @is_last { return }
  @is_last = @text.size + line.size > max_outbox_size
  @text.add(if @is_last { too_far_behind } else { "{line}\n" })
}

// No two connections ever have the same one.
pub type ConnectionId = Int

// Where a connection comes from. Those whose address isn't known count as coming from one.
pub type Address = addr.Addr?

type Presence = connected(ConnectionId) | away(until: MonotonicTime, lost_from: Address)

type Member {
  name: Name,
  key: Key,
  presence: Presence,
  drops: Int = 0,  // how often they've lost their connection since a game last started
  style: Style = :plain,
  outbox: Outbox = Outbox {},
}

fn Member.is_away(self) -> Bool { @presence is :away(_, _) }

fn Member.is_overdue(self, now: MonotonicTime) -> Bool {
  @presence is :away(until, _) and until <= now
}

// Someone who's away has no connection to send news to, and gets none of it on coming back.
fn Member.tell(edit self, line: Str) {
  if not @is_away() { @outbox.add_line(line) }
}

// What the table is told of a player's latest drop.
type DropNotice = drop_and_return | final_notice | nothing

fn Member.drop_notice(self) -> DropNotice {
  if @drops <= max_drops_told { return :drop_and_return }
  if @drops == max_drops_told + 1 { :final_notice } else { :nothing }
}

pub type Room {
  turn_time: Duration,
  members: List<Member> = [],
  game: Game? = none,
  seatings: List<MonotonicTime> = [],  // when players lately sat down, even if they've left since
}
  claim @members.size <= max_players
  claim every method { @turn_time == old @turn_time }

  // Only a player who sits down counts toward making a table too busy.
  claim every method except [join] { @seatings == old @seatings }

  // A name finds just one outbox.
  claim every position, member in @members {
    every other in 0..position { @members[other].name != member.name }
  }

  // The members stay in the order that they sat down, which is how `start` seats them. Only those
  // who are away go when a game ends.
  claim every method except [join, leave, tick] {
    @names() == (old self).names()
      or (@game is none and @names() == present(old @members).map(member => member.name))
  }

  // A seat keeps its key, and only rejoining gives it to another connection.
  claim every method except [join, hold_seat, rejoin] {
    every member in @members {
      any was in old @members {
        member.name == was.name and member.key == was.key and member.presence == was.presence
      }
    }
  }

  // Once a game is on, only a drop changes the count of them, so nobody can have theirs forgotten.
  claim every method except [join, hold_seat] {
    old @game is none or every member in @members {
      any was in old @members { member.name == was.name and member.drops == was.drops }
    }
  }

  // A seat is only held during a game.
  claim if @game is none {
    every member in @members { not member.is_away() }
  }

  // Everyone at the table has a seat in its game, and hasn't left it.
  claim if @game is some(game) {
    every member in @members {
      any contestant in game.contestants {
        contestant.name == member.name and not contestant.has_left
      }
    }
  }

pub table Refusal | advice: Str {
  name_taken      | "Somebody at that table has that name."
  name_is_key     | "That's a key, so keep it to yourself. Type: rejoin KEY"
  table_full      | "That table is full. Try another: join NAME TABLE"
  game_is_on      | "That table is in the middle of a game. Try another: join NAME TABLE"
  too_many_joins  | "That table is too busy. Try again in a few seconds."
  no_seat_held    | "No seat is held for that key."
  too_few_players | "A game needs at least two players."
  already_started | "The game has already started."
  not_started     | "There's no game yet. Type start when everyone's here."
}

pub fn Room.new(turn_time: Duration) -> Room { Room { turn_time } }

pub fn Room.is_empty(self) -> Bool { @members.is_empty() }

pub fn Room.has_game(self) -> Bool { @game is not none }

pub fn Room.keys(self) -> List<Key> { @members.map(member => member.key) }

pub fn Room.has_key(self, key: Str) -> Bool { @members.any(member => member.key == key) }

// For each seat that's held, the address of the connection that was lost.
pub fn Room.held_seat_addresses(self) -> List<Address> {
  @members.filter_map(member => if member.presence is :away(_, address) {
    some(address)
  } else {
    none
  })
}

// The name of the player whose seat this connection has, if it still has one.
pub fn Room.player_on(self, connection: ConnectionId) -> Name? {
  claim if result is some(name) {
    any member in @members {
      member.name == name and member.presence == :connected(connection)
    }
  } else {
    every member in @members { member.presence != :connected(connection) }
  }

  @members.first_where(member => member.presence == :connected(connection))?.name
}

pub fn Room.join(edit self, name: Name, key: Key, connection: ConnectionId, now: MonotonicTime)
    fails Refusal {
  spec has_place =
    old @game is none and (old @members).size < 4 and not (old self).names().has(name)
  spec in_last_ten_seconds = (old @seatings).filter(at => now < at + 10s)
  claim succeeds == (has_place and in_last_ten_seconds.size < 10)
  claim if succeeds { @seatings == in_last_ten_seconds + [now] }

  // Any other refusal comes first.
  claim if fails :too_many_joins { has_place }
  claim if fails { identical(self, old self) }
  claim if succeeds { @game is none and @names() == (old self).names() + [name] }
  claim if succeeds and wording.seating_text(name, @names()) returns line {
    @members[(old @members).size].was_told(
      Member { name, key, presence: :connected(connection) },
      "{line}\n{wording.how_to_rejoin(key)}",
    ) and every position, was in old @members { @members[position].was_told(was, line) }
  }

  if @game is not none { fail Refusal.game_is_on }
  if @members.size >= max_players { fail Refusal.table_full }
  if @members.any(member => member.name == name) { fail Refusal.name_taken }
  recent = @seatings.filter(at => now < at + seating_window)
  if recent.size >= max_seatings { fail Refusal.too_many_joins }
  @seatings = recent + [now]
  news = wording.seating_text(name, @names() + [name])
  @tell_everyone(news)
  @members.push(Member { name, key, presence: :connected(connection) })
  @tell(name, "{news}\n{wording.how_to_rejoin(key)}")
}

// Keeps the seat of a player who has lost their connection. The game isn't told, so it treats them
// as it would a silent player.
pub fn Room.hold_seat(edit self, name: Str, until: MonotonicTime, address: Address) {
  require @has_game()
  claim identical(@game, old @game) and @has_held_seat(old self, name, until, address)

  position = @position_of(name)
  edit member = @members[position]
  member.presence = :away(until, address)
  member.outbox = Outbox {}
  member.drops += 1
  match member.drop_notice() {
    :drop_and_return => @tell_everyone(wording.drop_text(name))
    :final_notice => @tell_everyone(wording.final_drop_text(name))
    :nothing => {}
  }
}

// Gives a key's seat to a new connection. What the old one had yet to be sent is dropped.
pub fn Room.rejoin(edit self, key: Str, connection: ConnectionId, now: MonotonicTime)
    fails Refusal {
  claim identical(@game, old @game)
  claim if fails { identical(self, old self) }

  // A key gives just its own seat, and always does while that's held.
  claim if (old self).keys().find(key) is some(position) {
    succeeds == not ((old @members)[position].presence is :away(until, _) and until <= now)
      and if succeeds { @has_given_back(old self, position, connection) }
  } else {
    fails
  }

  position = @members.find_where(member => member.key == key) else fail Refusal.no_seat_held
  if @members[position].is_overdue(now) { fail Refusal.no_seat_held }
  name = @members[position].name
  if @members[position].is_away() and @members[position].drop_notice() is :drop_and_return {
    @tell_everyone(wording.return_text(name))
  }

  edit member = @members[position]
  member.presence = :connected(connection)
  member.outbox = Outbox {}
  member.tell(wording.welcome_back(@game, name, member.style))
}

pub fn Room.leave(edit self, name: Str, now: MonotonicTime) {
  claim @has_seen_off(old self, name, now)
  claim if old @game is not none { Game.leave called }
  claim before Game.leave(game, seat, at) { game.contestants[seat].name == name and at == now }

  @members.retain(member => member.name != name)
  edit game = @game else return @tell_everyone(wording.departure_text(name))
  was_unveiled = game.round.is_over()
  game.leave(game.seat_of(name), now)
  @announce(:departure(name, was_unveiled))
}

// `seed` is for dealing, if the request starts a game.
pub fn Room.handle(edit self, name: Str, request: Request, now: MonotonicTime, seed: u64) {
  // A move is made once, as it was asked for, and from the seat of the player who asked.
  claim Game.play.calls.size == if request is :play(_) and old @game is not none { 1 } else { 0 }
  claim before Game.play(game, seat, move, at) {
    game.contestants[seat].name == name and request == :play(move) and at == now
  }

  // The first turn of a game gets one turn time, like any other.
  claim if succeeds and request is :start { @game is some(game) and game.began_round_at(now) }

  // A refusal costs its player nothing, and nobody else hears of it.
  claim if fails { identical(self, old self) }
  claim if Game.play failed _ { @is_same_but_for(name, old self) }

  // Only a start or a move touches the game, or reaches anyone else.
  claim if request is not :start | :play(_) { @is_same_but_for(name, old self) }

  match request {
    :start => @start(now, seed)
    :look => @look(name)
    :history => @list_moves(name)
    :use_style(style) => @use_style(name, style)
    :play(move) => @play(name, move, now)
  }
}

fn Room.start(edit self, now: MonotonicTime, seed: u64) {
  claim succeeds == (old @game is none and @members.size >= 2)
  claim if succeeds { @has_started(old self, now, seed) }

  if @game is not none { fail Refusal.already_started }
  if @members.size < min_players { fail Refusal.too_few_players }
  for edit member in @members { member.drops = 0 }
  @game = Game(@members.map(member => member.name), @turn_time, now, seed)
  @announce(:event(:round_began))
}

fn Room.look(edit self, name: Str) {
  claim succeeds == (old @game is not none)
  claim if old @game is some(game) { @has_shown_board(old self, game, name) }

  game = @game else fail Refusal.not_started
  style = @members[@position_of(name)].style
  @tell(name, wording.look(game, game.seat_of(name), style))
}

fn Room.list_moves(edit self, name: Str) {
  claim succeeds == (old @game is not none)
  claim if old @game is some(game) { @has_listed_moves(old self, game, name) }

  game = @game else fail Refusal.not_started
  @tell(name, wording.history(game, game.seat_of(name)))
}

fn Room.use_style(edit self, name: Str, style: Style) {
  claim @has_restyled(old self, name, style)

  position = @position_of(name)
  @members[position].style = style
  @tell(name, if style is :ansi { "Color is on." } else { "Color is off." })
}

fn Room.play(edit self, name: Str, move: Move, now: MonotonicTime) {
  claim succeeds == (old @game is not none)
  claim if old @game is some(game)
      and game.seat_of(name) returns seat
      and after_play(game, seat, move, now) returns (next, outcome) {
    match outcome {
      :accepted(event) => @has_announced(old self, next, :event(event))
      :refused(reason) => @has_told(old self, name, wording.refusal(reason))
      :past_the_edge(edge) => @has_told(old self, name, wording.past_the_edge(edge.room))
    }
  }

  edit game = @game else fail Refusal.not_started
  event = game.play(game.seat_of(name), move, now) catch refusal {
    return @tell(name, match refusal {
      round.Refusal(reason) => wording.refusal(reason)
      pane.PastTheEdge(edge) => wording.past_the_edge(edge.room)
    })
  }

  @announce(:event(event))
}

pub fn Room.is_due(self, now: MonotonicTime) -> Bool {
  // The hall only ticks a table that's due, so this mustn't overlook one.
  claim if @game is some(game) and after_tick(game, now) returns (_, some(_)) { result }

  // It ticks until the table isn't due, so there has to be something for each tick to do.
  claim result == (@next_to_leave(now) is not none or (@game is some(game) and game.is_due(now)))

  (@game?.is_due(now) else false) or @members.any(member => member.is_overdue(now))
}

// Acts on the earliest deadline that has passed, so that how often the clock is checked can't
// change who leaves first, or who's still there to win.
pub fn Room.tick(edit self, now: MonotonicTime) {
  claim if (old self).next_to_leave(now) is some(name) {
    @has_seen_off(old self, name, now)
  } else {
    @has_ticked_game(old self, now)
  }

  if @next_to_leave(now) is some(name) { @leave(name, now) } else { @tick_game(now) }
}

// Whose time to come back ran out first, unless the game's own deadline was no later.
fn Room.next_to_leave(self, now: MonotonicTime) -> Name? {
  claim if result is some(name) {
    any position, member in @members { member.name == name and @is_next_to_leave(position, now) }
  } else {
    every member in @members { not @is_out_of_time(member, now) }
  }

  game = try @game
  holds = @members.filter_map(member => {
    if member.presence is :away(until, _) { (member.name, until) } else { none }
  })

  (name, until) = try holds.min_by(hold => hold.1)
  if until <= now and not game.is_due(until) { name } else { none }
}

fn Room.tick_game(edit self, now: MonotonicTime) {
  claim @has_ticked_game(old self, now)

  edit game = @game else return
  spec was = game
  event = game.tick(now) else return

  // Without this step, the proof takes the longer search.
  prove if after_tick(was, now) returns (next, happened) {
    identical(next, game) and happened == event
  }

  @announce(:event(event))
}

fn Room.announce(edit self, news: News) {
  claim old @game is some(game) and @has_announced(old self, game, news)

  @tell_each(news)
  proof in_step(old @members, @members)
  @clear_finished_game()
}

// Whoever is away leaves just after the result, since a seat is only held during a game.
fn Room.clear_finished_game(edit self) {
  claim if old @game is some(game) { @has_cleared(old self, game) }

  if @game?.stage() != :over { return }
  gone = @members.filter(member => member.is_away()).map(member => member.name)
  @members.retain(member => not member.is_away())
  @game = none
  if not gone.is_empty() { @tell_everyone(wording.departures_text(gone)) }
}

// Tells each player the news as it looks from their own seat.
fn Room.tell_each(edit self, news: News) {
  claim identical(self, Room { ..old self, members: @members })
  claim @members.size == (old @members).size
  claim @game is some(game) and every position, was in old @members {
    game.seat_of(was.name) returns _
      and wording.announcement(game, news, game.seat_of(was.name), was.style, was.key) returns _
      and @members[position].was_told(
        was,
        wording.announcement(game, news, game.seat_of(was.name), was.style, was.key),
      )
  }

  game = @game else panic("only a game has seats")
  for edit member in @members {
    text = wording.announcement(game, news, game.seat_of(member.name), member.style, member.key)
    member.tell(text)
  }
}

pub fn Room.has_output(self, name: Str) -> Bool {
  not @members[@position_of(name)].outbox.text.is_empty()
}

pub fn Room.take_outbox(edit self, name: Str) -> Outbox {
  claim @is_same_but_for(name, old self)
  claim every at, was in old @members {
    if was.name == name {
      result == was.outbox and @members[at] == Member { ..was, outbox: Outbox {} }
    }
  }

  position = @position_of(name)
  replace(edit @members[position].outbox, Outbox {})
}

pub fn Room.tell(edit self, name: Str, line: Str) {
  claim @has_told(old self, name, line)

  position = @position_of(name)
  @members[position].tell(line)
}

fn Room.tell_everyone(edit self, line: Str) {
  claim @has_told_everyone(old self, line)

  for edit member in @members { member.tell(line) }
}

fn Room.names(self) -> List<Name> { @members.map(member => member.name) }

fn Room.position_of(self, name: Str) -> Int {
  @members.find_where(member => member.name == name) else panic("only members act at a table")
}
