// The terms that a table's claims use, to say who is told what. Only proofs call this code.
part of room

spec fn Member.is_same_but_for_outbox(self, was: Member) -> Bool {
  @name == was.name
    and @key == was.key
    and @presence == was.presence
    and @drops == was.drops
    and @style == was.style
}

// Whether news can no longer reach this member, who's away or is being cut off.
spec fn Member.is_out_of_reach(self) -> Bool { @presence is :away(_, _) or @outbox.is_last }

// Whether this is the member `was`, told this line and nothing else.
spec fn Member.was_told(self, was: Member, line: Str) -> Bool {
  is_too_much = was.outbox.text.size + line.size > max_outbox_size
  @is_same_but_for_outbox(was)
    and if was.is_out_of_reach() {
      @outbox == was.outbox
    } else if is_too_much {
      @outbox.is_last and @outbox.text == was.outbox.text + too_far_behind
    } else {
      not @outbox.is_last and @outbox.text == was.outbox.text + line + "\n"
    }
}

// The same, for two lines.
spec fn Member.was_told_both(self, was: Member, first: Str, second: Str) -> Bool {
  size = was.outbox.text.size + first.size
  if was.is_out_of_reach() or size > max_outbox_size { return @was_told(was, first) }
  @is_same_but_for_outbox(was)
    and if size + 1 + second.size > max_outbox_size {
      @outbox.is_last and @outbox.text == was.outbox.text + first + "\n" + too_far_behind
    } else {
      not @outbox.is_last and @outbox.text == was.outbox.text + first + "\n" + second + "\n"
    }
}

spec fn Room.is_same_but_for_members_and_game(self, was: Room) -> Bool {
  @turn_time == was.turn_time and @seatings == was.seatings
}

// Whether nothing has changed since `was`, but for the named player's outbox or style.
spec fn Room.is_same_but_for(self, name: Str, was: Room) -> Bool {
  identical(@game, was.game)
    and @members.size == was.members.size
    and every position, member in was.members {
      member.name == name or @members[position] == member
    }
}

// Whether the named player has been told this line since `was`, and nothing else has changed.
spec fn Room.has_told(self, was: Room, name: Str, line: Str) -> Bool {
  @is_same_but_for_members_and_game(was)
    and identical(@game, was.game)
    and @members.size == was.members.size
    and every position, member in was.members {
      if member.name == name {
        @members[position].was_told(member, line)
      } else {
        @members[position] == member
      }
    }
}

spec fn Room.has_told_everyone(self, was: Room, line: Str) -> Bool {
  @is_same_but_for_members_and_game(was)
    and identical(@game, was.game)
    and @members.size == was.members.size
    and every position, member in was.members { @members[position].was_told(member, line) }
}

spec fn Room.has_restyled(self, was: Room, name: Str, style: Style) -> Bool {
  @is_same_but_for_members_and_game(was)
    and @is_same_but_for(name, was)
    and every position, member in was.members {
      if member.name == name {
        @members[position].was_told(
          Member { ..member, style },
          if style is :ansi { "Color is on." } else { "Color is off." },
        )
      }
    }
}

// The board is that of the seat with this name, wherever the member is in the list by now.
spec fn Room.has_shown_board(self, was: Room, game: Game, name: Str) -> Bool {
  any member in was.members {
    member.name == name
      and game.seat_of(name) returns _
      and wording.look(game, game.seat_of(name), member.style) returns _
      and @has_told(was, name, wording.look(game, game.seat_of(name), member.style))
  }
}

// The history is worded for the seat with this name, so the guesses in it are that player's own.
spec fn Room.has_listed_moves(self, was: Room, game: Game, name: Str) -> Bool {
  game.seat_of(name) returns _
    and wording.history(game, game.seat_of(name)) returns _
    and @has_told(was, name, wording.history(game, game.seat_of(name)))
}

fn Room.without(self, name: Str) -> Room {
  Room { ..self, members: @members.filter(member => member.name != name) }
}

spec fn present(members: [Member]) -> [Member] { members.filter(member => not member.is_away()) }

spec fn absent(members: [Member]) -> [Name] {
  members.filter(member => member.is_away()).map(member => member.name)
}

// If two lists have the same players away, those who are present still pair up.
proof fn in_step(members: [Member], others: [Member]) {
  require members.size == others.size
  require every at, member in members {
    member.name == others[at].name and member.is_away() == others[at].is_away()
  }

  claim absent(members) == absent(others)
  claim present(members).size == present(others).size
  claim every position, member in present(members) {
    any at in 0..members.size {
      member == members[at] and present(others)[position] == others[at]
    }
  }

  if members.size > 0 {
    last = members.size - 1
    in_step(members[..last], others[..last])
    prove members == members[..last] + [members[last]]
    prove others == others[..last] + [others[last]]
  }
}

// The members who keep their seats when the table's game comes to this.
spec fn Room.stayers(self, game: Game) -> [Member] {
  if game.stage() is :over { present(@members) } else { @members }
}

// Whether the table has gone on from `was` to this game, or has none if that's over.
spec fn Room.has_moved_on(self, was: Room, game: Game) -> Bool {
  @is_same_but_for_members_and_game(was)
    and @members.size == was.stayers(game).size
    and if game.stage() is :over { @game is none } else { identical(@game, game) }
}

// Whether those who are away have left, and the rest have been told, if this game is over.
spec fn Room.has_cleared(self, was: Room, game: Game) -> Bool {
  @has_moved_on(was, game) and every position, member in was.stayers(game) {
    if game.stage() is :over and not absent(was.members).is_empty() {
      wording.departures_text(absent(was.members)) returns _
        and @members[position].was_told(member, wording.departures_text(absent(was.members)))
    } else {
      @members[position] == member
    }
  }
}

// Whether this is the member `was`, told this news of a game, and then who has left at its end.
spec fn Member.has_heard(self, was: Member, news: Str, game: Game, gone: [Name]) -> Bool {
  if game.stage() is :over and not gone.is_empty() {
    wording.departures_text(gone) returns _
      and @was_told_both(was, news, wording.departures_text(gone))
  } else {
    @was_told(was, news)
  }
}

// Whether each member has been told this news, as it looks from the seat with their name.
spec fn Room.has_announced(self, was: Room, game: Game, news: News) -> Bool {
  @has_moved_on(was, game) and every position, member in was.stayers(game) {
    game.seat_of(member.name) returns _
      and wording.announcement(
        game,
        news,
        game.seat_of(member.name),
        member.style,
        member.key,
      ) returns _
      and @members[position].has_heard(
        member,
        wording.announcement(game, news, game.seat_of(member.name), member.style, member.key),
        game,
        absent(was.members),
      )
  }
}

// Whether the table has been dealt the game that this seed gives, and everyone has been shown it.
// Drops in earlier games no longer count.
spec fn Room.has_started(self, was: Room, now: MonotonicTime, seed: u64) -> Bool {
  was.deal(now, seed) returns _
    and was.deal(now, seed) is some(game)
    and @has_announced(was.with_no_drops(), game, :event(:round_began))
}

fn Room.with_no_drops(self) -> Room {
  Room { ..self, members: @members.map(member => Member { ..member, drops: 0 }) }
}

// Players take their seats in the order that they sat down, and the game has the table's turn time.
fn Room.deal(self, now: MonotonicTime, seed: u64) -> Game? {
  if @members.size < min_players { return none }
  Game(@members.map(member => member.name), @turn_time, now, seed)
}

// Whether the named player is away since `was`, with nothing to be sent. The rest have been told
// of each of their first ten drops, once more at the eleventh, and nothing after that.
spec fn Room.has_held_seat(
  self,
  was: Room,
  name: Str,
  until: MonotonicTime,
  address: Address,
) -> Bool {
  position = was.members.find_where(member => member.name == name) else return false
  gone = was.members[position]
  @members.size == was.members.size
    and @members[position].drops == gone.drops + 1
    and @members[position] == Member {
      ..gone,
      presence: :away(until, address),
      drops: @members[position].drops,
      outbox: Outbox {},
    }
    and every at, member in was.members {
      if at != position and gone.drops < 10 {
        wording.drop_text(name) returns _ and @members[at].was_told(member, wording.drop_text(name))
      } else if at != position and gone.drops == 10 {
        wording.final_drop_text(name) returns _
          and @members[at].was_told(member, wording.final_drop_text(name))
      } else if at != position {
        @members[at] == member
      }
    }
}

// Whether this connection now has that seat, and is to be sent its greeting and nothing older. The
// rest have been told only if its player was away, after one of their first ten drops.
spec fn Room.has_given_back(self, was: Room, position: Size, connection: ConnectionId) -> Bool {
  back = was.members.get(position) else return false
  @members.size == was.members.size
    and wording.welcome_back(was.game, back.name, back.style) returns _
    and @members[position].was_told(
      Member { ..back, presence: :connected(connection), outbox: Outbox {} },
      wording.welcome_back(was.game, back.name, back.style),
    )
    and every at, member in was.members {
      if at != position and back.is_away() and back.drops <= 10 {
        wording.return_text(back.name) returns _
          and @members[at].was_told(member, wording.return_text(back.name))
      } else if at != position {
        @members[at] == member
      }
    }
}

// Whether the named player has left the table and its game since `was`, and the rest have been
// told.
spec fn Room.has_seen_off(self, was: Room, name: Str, now: MonotonicTime) -> Bool {
  rest = was.without(name)
  if was.game is some(game) {
    game.seat_of(name) returns _
      and after_leave(game, game.seat_of(name), now) returns _
      and @has_announced(
        rest,
        after_leave(game, game.seat_of(name), now),
        :departure(name, game.round.is_over()),
      )
  } else {
    wording.departure_text(name) returns _
      and @has_told_everyone(rest, wording.departure_text(name))
  }
}

// Whether this member's time to come back has run out, and did so before the game's deadline.
spec fn Room.is_out_of_time(self, member: Member, now: MonotonicTime) -> Bool {
  member.presence is :away(until, _)
    and until <= now
    and @game is some(game)
    and not game.is_due(until)
}

// Whether this member is out of time, and nobody's ran out sooner. A tie goes by the order of
// seats.
spec fn Room.is_next_to_leave(self, position: Size, now: MonotonicTime) -> Bool {
  position < @members.size
    and @is_out_of_time(@members[position], now)
    and @members[position].presence is :away(until, _)
    and every at, other in @members {
      if other.presence is :away(others, _) {
        if at < position { until < others } else { until <= others }
      }
    }
}

// Whether the game's clock has been checked since `was`, and everyone told what came of it.
spec fn Room.has_ticked_game(self, was: Room, now: MonotonicTime) -> Bool {
  game = was.game else return identical(self, was)
  if after_tick(game, now) returns (next, happened) {
    if happened is some(event) {
      @has_announced(was, next, :event(event))
    } else {
      identical(self, was)
    }
  }
}

// A claim can't call a method that edits, so these three make the call on a copy.
type Outcome = accepted(Event) | refused(round.Refusal) | past_the_edge(pane.PastTheEdge)

fn after_play(take game: Game, seat: Seat, move: Move, now: MonotonicTime) -> (Game, Outcome) {
  event = game.play(seat, move, now) catch refusal {
    return (
      game,
      match refusal {
        round.Refusal(reason) => :refused(reason)
        pane.PastTheEdge(edge) => :past_the_edge(edge)
      },
    )
  }

  (game, :accepted(event))
}

fn after_leave(take game: Game, seat: Seat, now: MonotonicTime) -> Game {
  game.leave(seat, now)
  game
}

fn after_tick(take game: Game, now: MonotonicTime) -> (Game, Event?) {
  event = game.tick(now)
  (game, event)
}
