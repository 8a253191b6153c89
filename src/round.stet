// One picture's contest: the lenses, the turns and the guesses.
import random { Rng }
import ./board { Board, View }
import ./color { Color, Primary }
import ./gallery { Picture }
import ./pane { Direction, Distance, Pane }
import ./scatter

pub const min_players = 2
pub const max_players = 4
pub const max_turns = 24  // which two, three or four players can share equally

pub type PlayerCount = Int where min_players <= it <= max_players

// A player's position at the table, which is also the order of turns.
pub type Seat = Int where 0 <= it < max_players

pub type Standing = guessing | out

type Player { lens: Color, standing: Standing = :guessing }

fn Player.is_guessing(self) -> Bool { @standing is :guessing }

pub type Round {
  board: Board,
  pub readonly panes: [Pane; 3],
  players: List<Player>,
  mover: Seat,
  pub readonly turns_taken: Int = 0,
}
  claim @mover < @players.size <= max_players
  claim 0 <= @turns_taken <= max_turns

  // The turn never rests with someone who can't take it.
  claim @players[@mover].is_guessing() or not @players.any(player => player.is_guessing())

pub type Refusal = not_your_turn | no_turns_left | not_guessing

pub fn deal(picture: Picture, count: PlayerCount, opener: Seat, edit rng: Rng) -> Round {
  require opener < count

  lenses = deal_lenses(count, opener, edit rng)
  Round {
    board: scatter.hide(picture, edit rng),
    panes: [Pane(:red), Pane(:green), Pane(:blue)],
    players: lenses.map(lens => Player { lens }),
    mover: opener,
  }
}

// There are only three lenses that pass two primaries. A fourth has to pass just one, and goes to
// the opener, so that everyone has it once in a game.
fn deal_lenses(count: PlayerCount, opener: Seat, edit rng: Rng) -> List<Color> {
  require opener < count
  claim result.size == count

  var blocked = [Primary.red, :green, :blue]
  rng.shuffle(edit blocked)
  var lenses = blocked.first_items(count).map(primary => color.all_but(primary))
  if count > 3 { lenses.insert(opener, color.only(Primary.all[rng.below(3)])) }
  lenses
}

pub fn Round.lens(self, seat: Seat) -> Color { @players[seat].lens }

pub fn Round.standing(self, seat: Seat) -> Standing { @players[seat].standing }

pub fn Round.view(self, seat: Seat) -> View {
  claim result == @board.view(@panes, @players[seat].lens)

  @board.view(@panes, @lens(seat))
}

pub fn Round.is_over(self) -> Bool { not @players.any(player => player.is_guessing()) }

// This is none once the turns have run out, or the round is over.
pub fn Round.whose_turn(self) -> Seat? {
  claim (result is none) == (@turns_taken == max_turns or @is_over())
  claim if result is some(seat) { @players[seat].is_guessing() }

  if @turns_taken < max_turns and not @is_over() { @mover } else { none }
}

pub fn Round.slide(edit self, seat: Seat, tint: Primary, direction: Direction, distance: Distance) {
  claim succeeds
    == ((old self).whose_turn() == seat
      and distance <= (old @panes)[Int(tint)].room_to_slide(direction))
  claim if fails { identical(self, old self) }

  @check_turn(seat)
  @panes[Int(tint)].slide(direction, distance)
  @end_turn()
}

pub fn Round.pass(edit self, seat: Seat) {
  claim succeeds == ((old self).whose_turn() == seat)
  claim if fails { identical(self, old self) }
  claim @panes == old @panes

  @check_turn(seat)
  @end_turn()
}

// Takes a player out of the rest of the round.
pub fn Round.fold(edit self, seat: Seat) {
  claim if fails { identical(self, old self) }
  claim not @players[seat].is_guessing()

  @check_guessing(seat)
  @settle(seat, :out)
}

fn Round.check_guessing(self, seat: Seat) {
  if not @players[seat].is_guessing() { fail Refusal.not_guessing }
}

fn Round.check_turn(self, seat: Seat) {
  @check_guessing(seat)
  mover = @whose_turn() else fail Refusal.no_turns_left
  if seat != mover { fail Refusal.not_your_turn }
}

fn Round.end_turn(edit self) {
  require @turns_taken < max_turns

  @turns_taken += 1
  @mover = next_mover(@players, @mover)
}

// Ends a player's part in the round. If it was their turn, it goes to the next player unspent.
fn Round.settle(edit self, seat: Seat, standing: Standing) {
  require standing is not :guessing

  @players[seat].standing = standing
  if seat == @mover { @mover = next_mover(@players, seat) }
}

// The next player round the table who's still guessing, or else `mover` again.
fn next_mover(players: [Player], mover: Seat) -> Seat {
  require mover < players.size <= max_players
  claim result < players.size
  claim players[result].is_guessing() or not players.any(player => player.is_guessing())

  for seat in mover + 1..players.size {
    if players[seat].is_guessing() { return seat }
  }

  players.find_where(player => player.is_guessing()) else mover
}
