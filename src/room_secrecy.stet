// Proves that a player's outbox never depends on a rival's key, nor on any other secret while a
// round is on. Each public function here does one thing at a table and at its twin, which may have
// other lenses, guesses, marks, answers and keys. A result says that both tables gave the same
// refusal, or none. Add a function for any new way to change a table. Nothing calls this code.
part of room

// Whether two tables are the same in all that's public.
spec fn Room.agrees_with(self, twin: Room) -> Bool {
  @turn_time == twin.turn_time
    and @seatings == twin.seatings
    and agree(@members, twin.members)
    and (@game is none) == (twin.game is none)
    and if @game is some(game) and twin.game is some(twin_game) { game.agrees_with(twin_game) }
}

// Whether this player has the same key and style at both, and is about to be sent the same bytes.
spec fn Room.tells_same(self, twin: Room, viewer: Str) -> Bool {
  every member in @members {
    every twin_member in twin.members {
      if member.name == viewer and twin_member.name == viewer { member == twin_member }
    }
  }
}

// Whether the round is on, and this seat has the same lens and view in both games.
spec fn shows_same(game: Game, twin: Game, seat: Seat) -> Bool {
  require seat < game.contestants.size == twin.contestants.size

  not game.round.is_over()
    and game.round.lens(seat) == twin.round.lens(seat)
    and game.round.view(seat) returns _
    and twin.round.view(seat) returns _
    and game.round.view(seat) == twin.round.view(seat)
}

// Whether the round is on, and this seat has guessed the same words in both games.
spec fn lists_same(game: Game, twin: Game, seat: Seat) -> Bool {
  require seat < game.contestants.size == twin.contestants.size

  not game.round.is_over() and game.round.has_same_guesses(twin.round, seat)
}

// Whether two tables agree, and this player can't tell them apart but by their own lens and view.
spec fn Room.gives_nothing_away(self, twin: Room, viewer: Str) -> Bool {
  @agrees_with(twin)
    and if @game is some(game) and twin.game is some(twin_game) {
      every seat, contestant in game.contestants {
        if contestant.name == viewer and shows_same(game, twin_game, seat) {
          @tells_same(twin, viewer)
        }
      }
    }
}

// Whether two tables that had the very same game still do, and tell this player the same. They may
// differ in every key but this player's, and this holds with no game on and past a round's end.
spec fn Room.gives_no_key_away(self, twin: Room, was: Room, twin_was: Room, viewer: Str) -> Bool {
  if identical(was.game, twin_was.game) {
    identical(@game, twin.game) and @tells_same(twin, viewer)
  }
}

// These three turn a refusal into a value, so that two can be compared. They aren't methods, or
// Room's claims on every method would have to exempt them along with the methods that they call.
fn refusal_to_join(
  edit room: Room,
  name: Name,
  key: Key,
  connection: ConnectionId,
  now: MonotonicTime,
) -> Refusal? {
  room.join(name, key, connection, now) catch refusal { return refusal }
  none
}

fn refusal_to_rejoin(
  edit room: Room,
  key: Str,
  connection: ConnectionId,
  now: MonotonicTime,
) -> Refusal? {
  room.rejoin(key, connection, now) catch refusal { return refusal }
  none
}

fn refusal_to_handle(
  edit room: Room,
  name: Str,
  request: Request,
  now: MonotonicTime,
  seed: u64,
) -> Refusal? {
  room.handle(name, request, now, seed) catch refusal { return refusal }
  none
}

pub fn joining_keeps_secrets(
  edit room: Room,
  edit twin: Room,
  viewer: Str,
  name: Name,
  key: Key,
  twin_key: Key,
  connection: ConnectionId,
  now: MonotonicTime,
) -> Bool fails nothing {
  proved require room.agrees_with(twin), room.tells_same(twin, viewer)
  proved require name != viewer or key == twin_key
  claim result and room.agrees_with(twin) and room.tells_same(twin, viewer)

  prove room.names() == twin.names()
  refusal_to_join(edit room, name, key, connection, now)
    == refusal_to_join(edit twin, name, twin_key, connection, now)
}

pub fn ticking_keeps_secrets(edit room: Room, edit twin: Room, viewer: Str, now: MonotonicTime)
    fails nothing {
  proved require room.agrees_with(twin), room.tells_same(twin, viewer)
  claim room.gives_nothing_away(twin, viewer)
  claim room.gives_no_key_away(twin, old room, old twin, viewer)

  spec was = room
  spec twin_was = twin
  room.tick(now)
  twin.tick(now)
  proof {
    same_leaver(was, twin_was, now)
    if was.next_to_leave(now) is some(name) {
      seeing_off(was, twin_was, room, twin, viewer, name, now)
    } else if was.game is some(game) and twin_was.game is some(twin_game) {
      tick_keeps_secrets(game, twin_game, now)
      if after_tick(game, now) returns (next, some(event))
          and after_tick(twin_game, now) returns (twin_next, _) {
        announcing(was, twin_was, room, twin, viewer, next, twin_next, :event(event))
      }
    }
  }
}

pub fn leaving_keeps_secrets(
  edit room: Room,
  edit twin: Room,
  viewer: Str,
  name: Name,
  now: MonotonicTime,
) fails nothing {
  proved require room.agrees_with(twin), room.tells_same(twin, viewer)
  claim room.gives_nothing_away(twin, viewer)
  claim room.gives_no_key_away(twin, old room, old twin, viewer)

  spec was = room
  spec twin_was = twin
  room.leave(name, now)
  twin.leave(name, now)
  proof seeing_off(was, twin_was, room, twin, viewer, name, now)
}

pub fn holding_keeps_secrets(
  edit room: Room,
  edit twin: Room,
  viewer: Str,
  name: Name,
  until: MonotonicTime,
  address: Address,
) fails nothing {
  proved require room.agrees_with(twin), room.tells_same(twin, viewer), room.has_game()
  claim room.agrees_with(twin) and room.tells_same(twin, viewer)

  room.hold_seat(name, until, address)
  twin.hold_seat(name, until, address)
}

// The two keys are those of the same seat, or of none.
pub fn rejoining_keeps_secrets(
  edit room: Room,
  edit twin: Room,
  viewer: Str,
  key: Key,
  twin_key: Key,
  connection: ConnectionId,
  now: MonotonicTime,
) -> Bool fails nothing {
  proved require room.agrees_with(twin), room.tells_same(twin, viewer)
  proved require room.keys().find(key) == twin.keys().find(twin_key)
  claim result and room.gives_nothing_away(twin, viewer)
  claim room.gives_no_key_away(twin, old room, old twin, viewer)

  spec was = room
  spec twin_was = twin
  refusal = refusal_to_rejoin(edit room, key, connection, now)
  twin_refusal = refusal_to_rejoin(edit twin, twin_key, connection, now)
  prove refusal == twin_refusal
  proof {
    if refusal is none and was.keys().find(key) is some(position) {
      giving_back(was, twin_was, room, twin, viewer, position, connection)
    }
  }

  refusal == twin_refusal
}

pub fn moving_keeps_secrets(
  edit room: Room,
  edit twin: Room,
  viewer: Str,
  name: Name,
  move: Move,
  twin_move: Move,
  now: MonotonicTime,
  seed: u64,
  twin_seed: u64,
) -> Bool fails nothing {
  proved require room.agrees_with(twin), room.tells_same(twin, viewer)
  proved require if room.game is some(game) and twin.game is some(twin_game) {
    every seat, contestant in game.contestants {
      if contestant.name == name { moves_agree(game, twin_game, seat, move, twin_move) }
    }
  }

  claim result and room.gives_nothing_away(twin, viewer)
  claim if move == twin_move { room.gives_no_key_away(twin, old room, old twin, viewer) }

  spec was = room
  spec twin_was = twin
  refusal = refusal_to_handle(edit room, name, :play(move), now, seed)
  twin_refusal = refusal_to_handle(edit twin, name, :play(twin_move), now, twin_seed)
  proof {
    if was.game is some(game)
        and twin_was.game is some(twin_game)
        and game.seat_of(name) returns seat {
      prove twin_game.seat_of(name) == seat
      play_keeps_secrets(game, twin_game, seat, move, twin_move, now)
      if after_play(game, seat, move, now) returns (next, outcome)
          and after_play(twin_game, seat, twin_move, now) returns (twin_next, _) {
        match outcome {
          :accepted(event) =>
            announcing(was, twin_was, room, twin, viewer, next, twin_next, :event(event))
          :refused(reason) =>
            telling(was, twin_was, room, twin, viewer, name, wording.refusal(reason))
          :past_the_edge(edge) =>
            telling(was, twin_was, room, twin, viewer, name, wording.past_the_edge(edge.room))
        }
      }
    }
  }

  refusal == twin_refusal
}

// The two tables get different seeds, so they're dealt different games.
pub fn starting_keeps_secrets(
  edit room: Room,
  edit twin: Room,
  viewer: Str,
  name: Name,
  now: MonotonicTime,
  seed: u64,
  twin_seed: u64,
) -> Bool fails nothing {
  proved require room.agrees_with(twin), room.tells_same(twin, viewer)
  claim result and room.gives_nothing_away(twin, viewer)
  claim if seed == twin_seed { room.gives_no_key_away(twin, old room, old twin, viewer) }

  spec was = room
  spec twin_was = twin
  refusal = refusal_to_handle(edit room, name, :start, now, seed)
  twin_refusal = refusal_to_handle(edit twin, name, :start, now, twin_seed)
  prove refusal == twin_refusal
  proof {
    if refusal is none {
      starting(was, twin_was, room, twin, viewer, now, seed, twin_seed)
    }
  }

  refusal == twin_refusal
}

// A player who asks for the history is shown their own guesses, so those have to be the same at
// both tables. Their lens and view needn't be, and nor need anyone else's guesses.
pub fn listing_keeps_secrets(
  edit room: Room,
  edit twin: Room,
  viewer: Str,
  name: Name,
  now: MonotonicTime,
  seed: u64,
  twin_seed: u64,
) -> Bool fails nothing {
  proved require room.agrees_with(twin), room.tells_same(twin, viewer)
  claim result and room.agrees_with(twin)
  claim if name != viewer { room.tells_same(twin, viewer) }
  claim if room.game is some(game) and twin.game is some(twin_game) {
    every seat, contestant in game.contestants {
      if contestant.name == viewer and lists_same(game, twin_game, seat) {
        room.tells_same(twin, viewer)
      }
    }
  }

  claim room.gives_no_key_away(twin, old room, old twin, viewer)

  spec was = room
  spec twin_was = twin
  refusal = refusal_to_handle(edit room, name, :history, now, seed)
  twin_refusal = refusal_to_handle(edit twin, name, :history, now, twin_seed)
  proof {
    if was.game is some(game) and twin_was.game is some(twin_game) {
      listing(was, twin_was, room, twin, viewer, name, game, twin_game)
    }
  }

  refusal == twin_refusal
}

// This covers every other request.
pub fn asking_keeps_secrets(
  edit room: Room,
  edit twin: Room,
  viewer: Str,
  name: Name,
  request: Request,
  now: MonotonicTime,
  seed: u64,
  twin_seed: u64,
) -> Bool fails nothing {
  proved require room.agrees_with(twin), room.tells_same(twin, viewer)
  proved require request is not :play(_) | :start | :history
  claim result and room.gives_nothing_away(twin, viewer)
  claim room.gives_no_key_away(twin, old room, old twin, viewer)

  spec was = room
  spec twin_was = twin
  refusal = refusal_to_handle(edit room, name, request, now, seed)
  twin_refusal = refusal_to_handle(edit twin, name, request, now, twin_seed)
  proof {
    if request is :look and was.game is some(game) and twin_was.game is some(twin_game) {
      looking(was, twin_was, room, twin, viewer, name, game, twin_game)
    }

    if request is :use_style(style) { restyling(was, twin_was, room, twin, viewer, name, style) }
  }

  refusal == twin_refusal
}

// These carry the rule over each way that a table has of telling its members something.
proof fn telling(
  was: Room,
  twin_was: Room,
  room: Room,
  twin: Room,
  viewer: Str,
  name: Str,
  line: Str,
) {
  require was.agrees_with(twin_was), was.tells_same(twin_was, viewer)
  require room.has_told(was, name, line), twin.has_told(twin_was, name, line)

  claim room.agrees_with(twin) and room.tells_same(twin, viewer)
}

proof fn restyling(
  was: Room,
  twin_was: Room,
  room: Room,
  twin: Room,
  viewer: Str,
  name: Str,
  style: Style,
) {
  require was.agrees_with(twin_was), was.tells_same(twin_was, viewer)
  require room.has_restyled(was, name, style), twin.has_restyled(twin_was, name, style)

  claim room.agrees_with(twin) and room.tells_same(twin, viewer)
}

proof fn starting(
  was: Room,
  twin_was: Room,
  room: Room,
  twin: Room,
  viewer: Str,
  now: MonotonicTime,
  seed: u64,
  twin_seed: u64,
) {
  require was.agrees_with(twin_was), was.tells_same(twin_was, viewer)
  require room.has_started(was, now, seed), twin.has_started(twin_was, now, twin_seed)

  claim room.gives_nothing_away(twin, viewer)
  claim if seed == twin_seed {
    identical(room.game, twin.game) and room.tells_same(twin, viewer)
  }

  // Any two deals agree, and the rest is as for any other news.
  prove was.members.map(member => member.name) == twin_was.members.map(member => member.name)

  deal_keeps_secrets(was.members.map(member => member.name), was.turn_time, now, seed, twin_seed)
  if was.deal(now, seed) is some(game) and twin_was.deal(now, twin_seed) is some(twin_game) {
    announcing(
      was.with_no_drops(),
      twin_was.with_no_drops(),
      room,
      twin,
      viewer,
      game,
      twin_game,
      :event(:round_began),
    )
  }
}

proof fn announcing(
  was: Room,
  twin_was: Room,
  room: Room,
  twin: Room,
  viewer: Str,
  game: Game,
  twin_game: Game,
  news: News,
) {
  require was.agrees_with(twin_was), was.tells_same(twin_was, viewer), game.agrees_with(twin_game)
  require room.has_announced(was, game, news), twin.has_announced(twin_was, twin_game, news)

  claim room.gives_nothing_away(twin, viewer)
  claim if identical(game, twin_game) {
    identical(room.game, twin.game) and room.tells_same(twin, viewer)
  }

  same_stayers(was, twin_was, viewer, game, twin_game)
  prove agree(room.members, twin.members)
  prove room.agrees_with(twin)
  prove every position, member in was.stayers(game) {
    if member.name == viewer
        and (identical(game, twin_game) or shows_same(game, twin_game, game.seat_of(viewer))) {
      room.members[position] == twin.members[position]
    }
  } by {
    prove member == twin_was.stayers(twin_game)[position]
    prove twin_game.seat_of(viewer) == game.seat_of(viewer)
    announcement_keeps_secrets(
      game,
      twin_game,
      news,
      game.seat_of(viewer),
      member.style,
      member.key,
    )
  }
}

proof fn looking(
  was: Room,
  twin_was: Room,
  room: Room,
  twin: Room,
  viewer: Str,
  name: Str,
  game: Game,
  twin_game: Game,
) {
  require was.agrees_with(twin_was), was.tells_same(twin_was, viewer)
  require identical(was.game, game), identical(twin_was.game, twin_game)
  require room.has_shown_board(was, game, name), twin.has_shown_board(twin_was, twin_game, name)

  claim room.gives_nothing_away(twin, viewer)
  claim room.gives_no_key_away(twin, was, twin_was, viewer)

  same_stage(game, twin_game)
  prove twin_game.seat_of(name) == game.seat_of(name)
  prove room.agrees_with(twin)
  prove if name != viewer { room.tells_same(twin, viewer) }
  prove every position, member in was.members {
    if member.name == viewer
        and name == viewer
        and (identical(game, twin_game) or shows_same(game, twin_game, game.seat_of(viewer))) {
      room.members[position] == twin.members[position]
    }
  } by {
    prove member == twin_was.members[position]
  }
}

proof fn listing(
  was: Room,
  twin_was: Room,
  room: Room,
  twin: Room,
  viewer: Str,
  name: Str,
  game: Game,
  twin_game: Game,
) {
  require was.agrees_with(twin_was), was.tells_same(twin_was, viewer)
  require identical(was.game, game), identical(twin_was.game, twin_game)
  require room.has_listed_moves(was, game, name), twin.has_listed_moves(twin_was, twin_game, name)

  claim room.agrees_with(twin)
  claim if name != viewer
      or identical(game, twin_game)
      or lists_same(game, twin_game, game.seat_of(name)) {
    room.tells_same(twin, viewer)
  }

  history_keeps_secrets(game, twin_game, game.seat_of(name))
}

proof fn giving_back(
  was: Room,
  twin_was: Room,
  room: Room,
  twin: Room,
  viewer: Str,
  position: Size,
  connection: ConnectionId,
) {
  require was.agrees_with(twin_was), was.tells_same(twin_was, viewer)
  require identical(room.game, was.game),
    identical(twin.game, twin_was.game),
    room.is_same_but_for_members_and_game(twin)
  require room.has_given_back(was, position, connection),
    twin.has_given_back(twin_was, position, connection)

  claim room.gives_nothing_away(twin, viewer)
  claim room.gives_no_key_away(twin, was, twin_was, viewer)

  prove room.agrees_with(twin)

  back = was.members[position]
  prove if back.name != viewer { room.tells_same(twin, viewer) }
  if back.name == viewer and was.game is some(game) and twin_was.game is some(twin_game) {
    seat = game.seat_of(viewer)
    prove twin_game.seat_of(viewer) == seat
    prove back == twin_was.members[position]
    catching_up_keeps_secrets(game, twin_game, seat, back.style)
    prove if shows_same(game, twin_game, seat) { room.members[position] == twin.members[position] }
  }
}

proof fn seeing_off(
  was: Room,
  twin_was: Room,
  room: Room,
  twin: Room,
  viewer: Str,
  name: Str,
  now: MonotonicTime,
) {
  require was.agrees_with(twin_was), was.tells_same(twin_was, viewer)
  require room.has_seen_off(was, name, now), twin.has_seen_off(twin_was, name, now)

  claim room.gives_nothing_away(twin, viewer)
  claim room.gives_no_key_away(twin, was, twin_was, viewer)

  rest = was.without(name)
  twin_rest = twin_was.without(name)
  same_without(was.members, twin_was.members, name)
  prove rest.agrees_with(twin_rest)
  prove rest.tells_same(twin_rest, viewer)
  if was.game is some(game) and twin_was.game is some(twin_game) {
    seat = game.seat_of(name)
    prove twin_game.seat_of(name) == seat
    leave_keeps_secrets(game, twin_game, seat, now)
    same_stage(game, twin_game)
    if after_leave(game, seat, now) returns next
        and after_leave(twin_game, seat, now) returns twin_next {
      news: News = :departure(name, game.round.is_over())
      announcing(rest, twin_rest, room, twin, viewer, next, twin_next, news)
    }
  }
}

spec fn agree(members: [Member], others: [Member]) -> Bool {
  members.size == others.size and every at, member in members {
    member.name == others[at].name
      and member.presence == others[at].presence
      and member.drops == others[at].drops
  }
}

proof fn same_without(members: [Member], others: [Member], name: Str) {
  require agree(members, others)
  claim agree(
    members.filter(member => member.name != name),
    others.filter(member => member.name != name),
  )

  if members.size > 0 {
    last = members.size - 1
    same_without(members[..last], others[..last], name)
  }
}

proof fn same_stayers(was: Room, twin_was: Room, viewer: Str, game: Game, twin_game: Game) {
  require was.agrees_with(twin_was), was.tells_same(twin_was, viewer), game.agrees_with(twin_game)

  claim game.stage() == twin_game.stage() and absent(was.members) == absent(twin_was.members)
  claim agree(was.stayers(game), twin_was.stayers(twin_game))
  claim every position, member in was.stayers(game) {
    if member.name == viewer { member == twin_was.stayers(twin_game)[position] }
  }

  in_step(was.members, twin_was.members)
}

proof fn same_leaver(room: Room, twin: Room, now: MonotonicTime) {
  require room.agrees_with(twin)
  claim room.next_to_leave(now) == twin.next_to_leave(now)
}
