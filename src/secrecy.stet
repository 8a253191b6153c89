// Proves that what a player is sent doesn't depend on a secret. Nothing calls this code.
part of room

// Every rival's lens, every guess, the answer and the marks that this seat can't see may all be
// different in `twin`, and it's told just the same.
pub proof fn wording_keeps_secrets(game: Game, twin: Game, seat: Seat, event: Event, style: Style) {
  require game.agrees_with(twin), seat < game.contestants.size

  claim wording.news(game, event, seat) == wording.news(twin, event, seat)
  claim wording.prompt(game, seat) == wording.prompt(twin, seat)
  claim if game.round.lens(seat) == twin.round.lens(seat)
      and game.round.view(seat) == twin.round.view(seat) {
    wording.board_for(game, seat, style) == wording.board_for(twin, seat, style)
  }
}

// The end of a round shows its answer and its lenses, but no guess, and nothing of a later round.
pub proof fn unveiling_keeps_secrets(
  game: Game,
  twin: Game,
  solution: round.Solution,
  style: Style,
) {
  require game.agrees_with(twin)
  require every seat in 0..game.contestants.size { game.round.lens(seat) == twin.round.lens(seat) }

  claim wording.unveiling(game, solution, style) == wording.unveiling(twin, solution, style)
}
