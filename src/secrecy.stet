// Proves that neither a game's texts nor its course depend on a secret. room_secrecy.stet carries
// that on to the outboxes. Nothing calls this code.
part of room

// Every rival's lens, every guess, the answer and the marks that this seat can't see may all be
// different in `twin`, and it's told just the same.
pub proof fn wording_keeps_secrets(
  game: Game,
  twin: Game,
  seat: Seat,
  event: Event,
  style: Style,
  key: Key,
) {
  require game.agrees_with(twin), seat < game.contestants.size

  claim wording.event_lines(game, event, seat, key) == wording.event_lines(twin, event, seat, key)
  claim wording.prompt(game, seat) == wording.prompt(twin, seat)
  claim if game.round.lens(seat) == twin.round.lens(seat)
      and game.round.view(seat) == twin.round.view(seat) {
    wording.board_for(game, seat, style) == wording.board_for(twin, seat, style)
  }
}

proof fn announcement_keeps_secrets(
  game: Game,
  twin: Game,
  news: News,
  seat: Seat,
  style: Style,
  key: Key,
) {
  require game.agrees_with(twin), seat < game.contestants.size

  claim if shows_same(game, twin, seat) {
    wording.announcement(game, news, seat, style, key)
      == wording.announcement(twin, news, seat, style, key)
  }

  same_stage(game, twin)
  if news is :event(event) { wording_keeps_secrets(game, twin, seat, event, style, key) }
}

proof fn catching_up_keeps_secrets(game: Game, twin: Game, seat: Seat, style: Style) {
  require game.agrees_with(twin), seat < game.contestants.size

  claim if shows_same(game, twin, seat) {
    wording.catching_up(game, seat, style) == wording.catching_up(twin, seat, style)
  }

  same_stage(game, twin)
}

// While the round is on, the only secret in a seat's history is what it guessed itself.
proof fn history_keeps_secrets(game: Game, twin: Game, seat: Seat) {
  require game.agrees_with(twin), seat < game.contestants.size

  claim if lists_same(game, twin, seat)
      and wording.history(game, seat) returns text
      and wording.history(twin, seat) returns twin_text {
    text == twin_text
  }

  if lists_same(game, twin, seat)
      and wording.history(game, seat) returns _
      and wording.history(twin, seat) returns _ {
    lines = wording.history_lines(game, seat)
    twin_lines = wording.history_lines(twin, seat)
    prove every at, line in lines { line == twin_lines[at] }
  }
}

// The end of a round shows its answer and its lenses, but no guess, and nothing of a later round.
pub proof fn unveiling_keeps_secrets(game: Game, twin: Game, solution: Solution, style: Style) {
  require game.agrees_with(twin)
  require every seat in 0..game.contestants.size { game.round.lens(seat) == twin.round.lens(seat) }

  claim wording.unveiling(game, solution, style) == wording.unveiling(twin, solution, style)
}

// Whether two moves are the same, but for the word that's guessed. Everyone is told whether a guess
// was right, and can tell that a repeated one wasn't counted.
spec fn moves_agree(game: Game, twin: Game, seat: Seat, move: Move, twin_move: Move) -> Bool {
  require seat < game.contestants.size == twin.contestants.size

  if move is :guess(title) and twin_move is :guess(twin_title) {
    game.round.has_tried(seat, title) == twin.round.has_tried(seat, twin_title)
      and game.round.is_answer(title) == twin.round.is_answer(twin_title)
  } else {
    move == twin_move
  }
}

// The next four say that no secret reaches what's public, such as a refusal, a score, the order of
// turns or a deadline. So two games that agree go on agreeing.
pub proof fn deal_keeps_secrets(
  names: [Text],
  turn_time: Duration,
  now: MonotonicTime,
  seed: u64,
  twin_seed: u64,
) {
  require min_players <= names.size <= max_players
  require every seat, name in names {
    every other in 0..seat { names[other] != name }
  }

  claim if Game(names, turn_time, now, seed) returns game
      and Game(names, turn_time, now, twin_seed) returns twin {
    game.agrees_with(twin)
  }
}

pub proof fn play_keeps_secrets(
  game: Game,
  twin: Game,
  seat: Seat,
  move: Move,
  twin_move: Move,
  now: MonotonicTime,
) {
  require game.agrees_with(twin), seat < game.contestants.size
  require moves_agree(game, twin, seat, move, twin_move)

  claim if after_play(game, seat, move, now) returns (next, outcome)
      and after_play(twin, seat, twin_move, now) returns (twin_next, twin_outcome) {
    outcome == twin_outcome and next.agrees_with(twin_next)
  }

  same_stage(game, twin)
  if after_play(game, seat, move, now) returns (next, outcome)
      and after_play(twin, seat, twin_move, now) returns (twin_next, twin_outcome) {
    prove (outcome is :accepted(_)) == (twin_outcome is :accepted(_))
    prove outcome == twin_outcome
    prove next.round.has_agreeing_players(twin_next.round)
    same_mover(game.round, twin.round, next.round, twin_next.round)
    same_stage(next, twin_next)
  }
}

pub proof fn leave_keeps_secrets(game: Game, twin: Game, seat: Seat, now: MonotonicTime) {
  require game.agrees_with(twin), seat < game.contestants.size

  claim if after_leave(game, seat, now) returns next
      and after_leave(twin, seat, now) returns twin_next {
    next.agrees_with(twin_next)
  }

  same_stage(game, twin)
  if after_leave(game, seat, now) returns next and after_leave(twin, seat, now) returns twin_next {
    prove next.contestants == twin_next.contestants
    prove next.round.has_agreeing_players(twin_next.round)
    prove next.round.agrees_with(twin_next.round)
    same_stage(next, twin_next)
  }
}

pub proof fn tick_keeps_secrets(game: Game, twin: Game, now: MonotonicTime) {
  require game.agrees_with(twin)

  claim if after_tick(game, now) returns (next, event)
      and after_tick(twin, now) returns (twin_next, twin_event) {
    event == twin_event and next.agrees_with(twin_next)
  }

  same_stage(game, twin)
  if after_tick(game, now) returns (next, event)
      and after_tick(twin, now) returns (twin_next, twin_event) {
    prove event == twin_event
    prove next.contestants == twin_next.contestants
    prove next.round.has_agreeing_players(twin_next.round) by { cases game.stage() }

    // The stages are taken one by one, or the proof takes the longer search.
    prove if game.stage() is :turn(_, _) { next.round.agrees_with(twin_next.round) } by {
      same_mover(game.round, twin.round, next.round, twin_next.round)
    }

    prove if game.stage() is :between_rounds { next.round.agrees_with(twin_next.round) }
    prove next.round.agrees_with(twin_next.round)
    same_stage(next, twin_next)
  }
}

proof fn same_stage(game: Game, twin: Game) {
  require game.round.agrees_with(twin.round), game.contestants == twin.contestants
  require game.round_number == twin.round_number, game.round_count() == twin.round_count()

  claim game.round.is_over() == twin.round.is_over()
  claim game.round.prize() == twin.round.prize()
  claim game.stage() == twin.stage()
}

proof fn same_mover(was: Round, twin_was: Round, next: Round, twin_next: Round) {
  require was.agrees_with(twin_was), next.has_agreeing_players(twin_next)
  require next.panes == twin_next.panes, next.turns_taken == twin_next.turns_taken
  require next.follows(was), twin_next.follows(twin_was), if was.is_over() { next.is_over() }

  claim next.agrees_with(twin_next)
}
