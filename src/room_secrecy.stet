// Proves that while a round is on, a player's outbox doesn't depend on a secret. Each public
// function here does one thing at a table and at its twin, which may have other lenses, guesses,
// marks, answers and keys. A result says that both tables gave the same refusal, or none. Add a
// function for any new way to change a table. Nothing calls this code.
part of room

// Whether two tables are the same in all that's public.
spec fn Room.agrees_with(self, twin: Room) -> Bool {
  @turn_time == twin.turn_time
    and @members.map(member => member.name) == twin.members.map(member => member.name)
    and (@game is none) == (twin.game is none)
    and if @game is some(game) and twin.game is some(twin_game) { game.agrees_with(twin_game) }
}

// Whether this player has the same key and style at both, and is about to be sent the same bytes.
spec fn Room.tells_same(self, twin: Room, viewer: Str) -> Bool {
  every member in @members {
    every twin_member in twin.members {
      if member.name == viewer and twin_member.name == viewer { member == twin_member }
    }
  }
}

// Whether the round is on, and this seat has the same lens and view in both games.
spec fn shows_same(game: Game, twin: Game, seat: Seat) -> Bool {
  require seat < game.contestants.size == twin.contestants.size

  not game.round.is_over()
    and game.round.lens(seat) == twin.round.lens(seat)
    and game.round.view(seat) returns _
    and twin.round.view(seat) returns _
    and game.round.view(seat) == twin.round.view(seat)
}

// Whether two tables agree, and this player can't tell them apart but by their own lens and view.
spec fn Room.gives_nothing_away(self, twin: Room, viewer: Str) -> Bool {
  @agrees_with(twin)
    and if @game is some(game) and twin.game is some(twin_game) {
      every seat, contestant in game.contestants {
        if contestant.name == viewer and shows_same(game, twin_game, seat) {
          @tells_same(twin, viewer)
        }
      }
    }
}

fn Room.refusal_to_join(edit self, name: Name, key: Key, connection: ConnectionId) -> Refusal? {
  @join(name, key, connection) catch refusal { return refusal }
  none
}

fn Room.refusal_to_handle(
  edit self,
  name: Str,
  request: Request,
  now: MonotonicTime,
  seed: u64,
) -> Refusal? {
  @handle(name, request, now, seed) catch refusal { return refusal }
  none
}

pub fn joining_keeps_secrets(
  edit room: Room,
  edit twin: Room,
  viewer: Str,
  name: Name,
  key: Key,
  twin_key: Key,
  connection: ConnectionId,
) -> Bool fails nothing {
  proved require room.agrees_with(twin), room.tells_same(twin, viewer)
  proved require name != viewer or key == twin_key
  claim result and room.agrees_with(twin) and room.tells_same(twin, viewer)

  room.refusal_to_join(name, key, connection) == twin.refusal_to_join(name, twin_key, connection)
}

pub fn ticking_keeps_secrets(edit room: Room, edit twin: Room, viewer: Str, now: MonotonicTime)
    fails nothing {
  proved require room.agrees_with(twin), room.tells_same(twin, viewer)
  claim room.gives_nothing_away(twin, viewer)

  spec was = room
  spec twin_was = twin
  room.tick(now)
  twin.tick(now)
  prove room.gives_nothing_away(twin, viewer) by {
    if was.game is some(game) and twin_was.game is some(twin_game) {
      tick_keeps_secrets(game, twin_game, now)
      if after_tick(game, now) returns (next, some(event))
          and after_tick(twin_game, now) returns (twin_next, _) {
        announcing(was, twin_was, room, twin, viewer, next, twin_next, event)
      }
    }
  }
}

pub fn leaving_keeps_secrets(
  edit room: Room,
  edit twin: Room,
  viewer: Str,
  name: Name,
  now: MonotonicTime,
) fails nothing {
  proved require room.agrees_with(twin), room.tells_same(twin, viewer)
  claim room.gives_nothing_away(twin, viewer)

  spec was = room.without(name)
  spec twin_was = twin.without(name)
  prove was.agrees_with(twin_was) by {
    prove was.members.map(member => member.name)
      == room.members.map(member => member.name).filter(each => each != name)
    prove twin_was.members.map(member => member.name)
      == twin.members.map(member => member.name).filter(each => each != name)
  }

  prove was.tells_same(twin_was, viewer)
  room.leave(name, now)
  twin.leave(name, now)
  prove room.gives_nothing_away(twin, viewer) by {
    if was.game is some(game)
        and twin_was.game is some(twin_game)
        and game.seat_of(name) returns seat {
      prove twin_game.seat_of(name) == seat
      leave_keeps_secrets(game, twin_game, seat, now)
      same_stage(game, twin_game)
      if after_leave(game, seat, now) returns next
          and after_leave(twin_game, seat, now) returns twin_next {
        departing(was, twin_was, room, twin, viewer, next, twin_next, name, game.round.is_over())
      }
    }
  }
}

pub fn moving_keeps_secrets(
  edit room: Room,
  edit twin: Room,
  viewer: Str,
  name: Name,
  move: Move,
  twin_move: Move,
  now: MonotonicTime,
  seed: u64,
  twin_seed: u64,
) -> Bool fails nothing {
  proved require room.agrees_with(twin), room.tells_same(twin, viewer)
  proved require if room.game is some(game) and twin.game is some(twin_game) {
    every seat, contestant in game.contestants {
      if contestant.name == name { moves_agree(game, twin_game, seat, move, twin_move) }
    }
  }

  claim result and room.gives_nothing_away(twin, viewer)

  spec was = room
  spec twin_was = twin
  refusal = room.refusal_to_handle(name, :play(move), now, seed)
  twin_refusal = twin.refusal_to_handle(name, :play(twin_move), now, twin_seed)
  prove room.gives_nothing_away(twin, viewer) by {
    if was.game is some(game)
        and twin_was.game is some(twin_game)
        and game.seat_of(name) returns seat {
      prove twin_game.seat_of(name) == seat
      play_keeps_secrets(game, twin_game, seat, move, twin_move, now)
      if after_play(game, seat, move, now) returns (next, outcome)
          and after_play(twin_game, seat, twin_move, now) returns (twin_next, _) {
        match outcome {
          :accepted(event) => announcing(was, twin_was, room, twin, viewer, next, twin_next, event)
          :refused(reason) =>
            telling(was, twin_was, room, twin, viewer, name, wording.refusal(reason))
          :past_the_edge(edge) =>
            telling(was, twin_was, room, twin, viewer, name, wording.past_the_edge(edge.room))
        }
      }
    }
  }

  refusal == twin_refusal
}

// The two tables get different seeds, so they're dealt different games.
pub fn starting_keeps_secrets(
  edit room: Room,
  edit twin: Room,
  viewer: Str,
  name: Name,
  now: MonotonicTime,
  seed: u64,
  twin_seed: u64,
) -> Bool fails nothing {
  proved require room.agrees_with(twin), room.tells_same(twin, viewer)
  claim result and room.gives_nothing_away(twin, viewer)

  spec was = room
  spec twin_was = twin
  refusal = room.refusal_to_handle(name, :start, now, seed)
  twin_refusal = twin.refusal_to_handle(name, :start, now, twin_seed)
  prove if refusal is none { room.gives_nothing_away(twin, viewer) } by {
    // Any two deals agree, and the rest is as for any other event.
    deal_keeps_secrets(was.members.map(member => member.name), was.turn_time, now, seed, twin_seed)
    if room.game is some(game) and twin.game is some(twin_game) {
      prove game.agrees_with(twin_game)  // Without this, the proof takes the longer search.
      announcing(was, twin_was, room, twin, viewer, game, twin_game, :round_began)
    }
  }

  refusal == twin_refusal
}

// This covers every other request.
pub fn asking_keeps_secrets(
  edit room: Room,
  edit twin: Room,
  viewer: Str,
  name: Name,
  request: Request,
  now: MonotonicTime,
  seed: u64,
  twin_seed: u64,
) -> Bool fails nothing {
  proved require room.agrees_with(twin), room.tells_same(twin, viewer)
  proved require request is not :play(_) | :start
  claim result and room.gives_nothing_away(twin, viewer)

  spec was = room
  spec twin_was = twin
  refusal = room.refusal_to_handle(name, request, now, seed)
  twin_refusal = twin.refusal_to_handle(name, request, now, twin_seed)
  prove refusal == twin_refusal
  prove if refusal is none and request is :look { room.gives_nothing_away(twin, viewer) } by {
    if was.game is some(game) and twin_was.game is some(twin_game) {
      looking(was, twin_was, room, twin, viewer, name, game, twin_game)
    }
  }

  prove if request is :use_style(_) { room.gives_nothing_away(twin, viewer) }
  refusal == twin_refusal
}

// These four carry the rule over each way that a table has of telling its members something.
proof fn telling(
  was: Room,
  twin_was: Room,
  room: Room,
  twin: Room,
  viewer: Str,
  name: Str,
  line: Str,
) {
  require was.agrees_with(twin_was), was.tells_same(twin_was, viewer)
  require room.has_told(was, name, line), twin.has_told(twin_was, name, line)

  claim room.agrees_with(twin) and room.tells_same(twin, viewer)
}

proof fn announcing(
  was: Room,
  twin_was: Room,
  room: Room,
  twin: Room,
  viewer: Str,
  game: Game,
  twin_game: Game,
  event: Event,
) {
  require was.agrees_with(twin_was), was.tells_same(twin_was, viewer), game.agrees_with(twin_game)
  require room.has_announced(was, game, event), twin.has_announced(twin_was, twin_game, event)

  claim room.gives_nothing_away(twin, viewer)

  same_stage(game, twin_game)
  prove room.agrees_with(twin)
  prove every position, member in was.members {
    if member.name == viewer and shows_same(game, twin_game, game.seat_of(viewer)) {
      room.members[position] == twin.members[position]
    }
  } by {
    prove member == twin_was.members[position]
    prove twin_game.seat_of(viewer) == game.seat_of(viewer)
  }
}

proof fn departing(
  was: Room,
  twin_was: Room,
  room: Room,
  twin: Room,
  viewer: Str,
  game: Game,
  twin_game: Game,
  name: Str,
  was_unveiled: Bool,
) {
  require was.agrees_with(twin_was), was.tells_same(twin_was, viewer), game.agrees_with(twin_game)
  require room.has_announced_departure(was, game, name, was_unveiled),
    twin.has_announced_departure(twin_was, twin_game, name, was_unveiled)

  claim room.gives_nothing_away(twin, viewer)

  same_stage(game, twin_game)
  prove room.agrees_with(twin)
  prove every position, member in was.members {
    if member.name == viewer and shows_same(game, twin_game, game.seat_of(viewer)) {
      room.members[position] == twin.members[position]
    }
  } by {
    prove member == twin_was.members[position]
    prove twin_game.seat_of(viewer) == game.seat_of(viewer)
  }
}

proof fn looking(
  was: Room,
  twin_was: Room,
  room: Room,
  twin: Room,
  viewer: Str,
  name: Str,
  game: Game,
  twin_game: Game,
) {
  require was.agrees_with(twin_was), was.tells_same(twin_was, viewer)
  require identical(was.game, game), identical(twin_was.game, twin_game)
  require room.has_shown_board(was, game, name), twin.has_shown_board(twin_was, twin_game, name)

  claim room.gives_nothing_away(twin, viewer)

  same_stage(game, twin_game)
  prove twin_game.seat_of(name) == game.seat_of(name)
  prove room.agrees_with(twin)
  prove if name != viewer { room.tells_same(twin, viewer) }
  prove every position, member in was.members {
    if member.name == viewer
        and name == viewer
        and shows_same(game, twin_game, game.seat_of(viewer)) {
      room.members[position] == twin.members[position]
    }
  } by {
    prove member == twin_was.members[position]
  }
}
