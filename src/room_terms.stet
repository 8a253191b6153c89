// The terms that a table's claims use, to say who is told what. Only proofs call this code.
part of room

// Whether this is the member `was`, told this line and nothing else.
spec fn Member.was_told(self, was: Member, line: Str) -> Bool {
  is_too_much = was.outbox.text.size + line.size > max_outbox_size
  @name == was.name
    and @key == was.key
    and @presence == was.presence
    and @style == was.style
    and if was.outbox.is_last {
      @outbox == was.outbox
    } else if is_too_much {
      @outbox.is_last and @outbox.text == was.outbox.text + too_far_behind
    } else {
      not @outbox.is_last and @outbox.text == was.outbox.text + line + "\n"
    }
}

// Whether nothing has changed since `was`, but for the named player's outbox or style.
spec fn Room.is_same_but_for(self, name: Str, was: Room) -> Bool {
  identical(@game, was.game)
    and @members.size == was.members.size
    and every position, member in was.members {
      member.name == name or @members[position] == member
    }
}

// Whether the named player has been told this line since `was`, and nothing else has changed.
spec fn Room.has_told(self, was: Room, name: Str, line: Str) -> Bool {
  @turn_time == was.turn_time
    and identical(@game, was.game)
    and @members.size == was.members.size
    and every position, member in was.members {
      if member.name == name {
        @members[position].was_told(member, line)
      } else {
        @members[position] == member
      }
    }
}

// The board is that of the seat with this name, wherever the member is in the list by now.
spec fn Room.has_shown_board(self, was: Room, game: Game, name: Str) -> Bool {
  any member in was.members {
    member.name == name
      and game.seat_of(name) returns _
      and wording.look(game, game.seat_of(name), member.style) returns _
      and @has_told(was, name, wording.look(game, game.seat_of(name), member.style))
  }
}

spec fn Room.without(self, name: Str) -> Room {
  Room { ..self, members: @members.filter(member => member.name != name) }
}

// Whether the table has gone on from `was` to this game, or has none if that's over.
spec fn Room.has_moved_on(self, was: Room, game: Game) -> Bool {
  @turn_time == was.turn_time
    and @members.size == was.members.size
    and if game.stage() is :over { @game is none } else { identical(@game, game) }
}

// Whether each member has been told of this event, as it looks from the seat with their name.
spec fn Room.has_announced(self, was: Room, game: Game, event: Event) -> Bool {
  @has_moved_on(was, game) and every position, member in was.members {
    game.seat_of(member.name) returns _
      and wording.announcement(
        game,
        event,
        game.seat_of(member.name),
        member.style,
        member.key,
      ) returns _
      and @members[position].was_told(
        member,
        wording.announcement(game, event, game.seat_of(member.name), member.style, member.key),
      )
  }
}

spec fn Room.has_announced_departure(
  self,
  was: Room,
  game: Game,
  name: Str,
  was_unveiled: Bool,
) -> Bool {
  @has_moved_on(was, game) and every position, member in was.members {
    game.seat_of(member.name) returns _
      and wording.departure(
        game,
        name,
        was_unveiled,
        game.seat_of(member.name),
        member.style,
      ) returns _
      and @members[position].was_told(
        member,
        wording.departure(game, name, was_unveiled, game.seat_of(member.name), member.style),
      )
  }
}

// A claim can't call a method that edits, so these three make the call on a copy.
type Outcome = accepted(Event) | refused(round.Refusal) | past_the_edge(pane.PastTheEdge)

fn after_play(take game: Game, seat: Seat, move: Move, now: MonotonicTime) -> (Game, Outcome) {
  event = game.play(seat, move, now) catch refusal {
    return (
      game,
      match refusal {
        round.Refusal(reason) => :refused(reason)
        pane.PastTheEdge(edge) => :past_the_edge(edge)
      },
    )
  }

  (game, :accepted(event))
}

fn after_leave(take game: Game, seat: Seat, now: MonotonicTime) -> Game {
  game.leave(seat, now)
  game
}

fn after_tick(take game: Game, now: MonotonicTime) -> (Game, Event?) {
  event = game.tick(now)
  (game, event)
}
