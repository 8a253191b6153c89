// One picture's contest: the lenses, the turns and the guesses.
import random { Rng }
import ./board { Board, View }
import ./color { Color, Primary }
import ./gallery { Picture }
import ./pane { Direction, Distance, Pane }
import ./scatter { Puzzle }

pub const min_players = 2
pub const max_players = 4
pub const max_turns = 24  // which two, three or four players can share equally
pub const max_guesses = 3

pub const opening_prize = 100
pub const drop_per_turn = 3
pub const drop_per_answer = 5

pub type PlayerCount = Int where min_players <= it <= max_players

// A player's position at the table, which is also the order of turns.
pub type Seat = Int where 0 <= it < max_players

pub type Standing = guessing | solved(points: Int) | out

type Player {
  lens: Color,
  standing: Standing = :guessing,
  guesses: List<Text> = [],
  is_warned: Bool = false,  // They missed a turn, and haven't slid, passed or guessed since.
}

fn Player.is_guessing(self) -> Bool { @standing is :guessing }

pub type Round {
  title: Text,
  puzzle: Frozen<Puzzle>,  // Every change to a table copies its round, but not this.
  pub readonly panes: [Pane; 3],
  players: List<Player>,
  mover: Seat,
  pub readonly turns_taken: Int = 0,
}
  claim @mover < @players.size <= max_players
  claim 0 <= @turns_taken <= max_turns

  // The turn never rests with someone who can't take it.
  claim @players[@mover].is_guessing() or not @players.any(player => player.is_guessing())

  // Turns go round the table in order, and a guess or a fold doesn't use one up.
  claim every method except [slide, pass, miss_turn, end_turn] {
    @turns_taken == old @turns_taken and is_first_in_line(@mover, old @mover, @players)
  }

  // `slide` finds a pane by its tint, and nothing else moves one.
  claim every position, each in @panes { Int(each.tint) == position }
  claim every method except [slide] { @panes == old @panes }

  // No two seats have the same lens.
  claim every seat, player in @players {
    every other in 0..seat { @players[other].lens != player.lens }
  }

  // The answer, the marks and the lenses stay as they were dealt.
  claim every method {
    @title == old @title
      and identical(@puzzle, old @puzzle)
      and every seat, was in old @players { @players[seat].lens == was.lens }
  }

  // Nobody gets a fourth guess.
  claim every player in @players {
    player.guesses.size <= 3 and if player.is_guessing() { player.guesses.size < 3 }
  }

  // Whoever has named the picture got more than is on offer now.
  claim every player in @players {
    if player.standing is :solved(points) { points > prize_after(@turns_taken, @players) }
  }

  // No guess is given back, and nobody who has scored or dropped out gets another chance.
  claim every method {
    @players.size == (old @players).size and every seat, was in old @players {
      was.guesses.size <= @players[seat].guesses.size
        and if not was.is_guessing() { @players[seat] == was }
    }
  }

  // Only a missed turn brings a warning.
  claim every method except [miss_turn] {
    every seat, was in old @players {
      if @players[seat].is_warned { was.is_warned }
    }
  }

  // Only a slide, a pass or a guess takes one away.
  claim every method except [slide, pass, guess] {
    every seat, was in old @players {
      if was.is_warned { @players[seat].is_warned }
    }
  }

// Whether nobody who's still guessing sits before `mover`, going round the table from `start`.
spec fn is_first_in_line(mover: Seat, start: Int, players: [Player]) -> Bool {
  every seat, player in players {
    is_skipped = if start <= mover { start <= seat < mover } else { seat >= start or seat < mover }
    if is_skipped { not player.is_guessing() }
  }
}

// Whether just one turn has been used since `was`, and the next player in line has the next.
spec fn Round.is_a_turn_after(self, was: Round) -> Bool {
  @turns_taken == was.turns_taken + 1 and is_first_in_line(@mover, was.mover + 1, @players)
}

// Whether a move left this seat's player unwarned, and everyone else as they were.
spec fn clears_warning(seat: Seat, before: [Player], after: [Player]) -> Bool {
  after.size == before.size and every other, was in before {
    if other == seat { not after[other].is_warned } else { after[other] == was }
  }
}

// The same, and nothing else about that player has changed either.
spec fn only_clears_warning(seat: Seat, before: [Player], after: [Player]) -> Bool {
  seat < before.size == after.size and every other, was in before {
    after[other] == if other == seat { Player { ..was, is_warned: false } } else { was }
  }
}

// Whether this seat's player is out, unless they had scored, and nothing else has changed.
spec fn puts_out(seat: Seat, before: [Player], after: [Player]) -> Bool {
  after.size == before.size and every other, was in before {
    is_put_out = other == seat and was.is_guessing()
    after[other] == if is_put_out { Player { ..was, standing: :out } } else { was }
  }
}

// Whether the pane with this tint has slid just so far, and the others have stayed where they were.
pub spec fn slid_one(
  before: [Pane; 3],
  after: [Pane; 3],
  tint: Primary,
  direction: Direction,
  distance: Int,
) -> Bool {
  every position, was in before {
    if was.tint == tint {
      after[position].has_slid_from(was, direction, distance)
    } else {
      after[position] == was
    }
  }
}

pub type Refusal = not_your_turn | no_turns_left | not_guessing | already_guessed

pub fn deal(picture: Picture, count: PlayerCount, opener: Seat, edit rng: Rng) -> Round {
  require opener < count
  claim result.players.size == count and result.title == picture.title
  claim result.whose_turn() == opener and result.is_fresh(opener)
  claim every player in result.players { player.is_guessing() and not player.is_warned }
  claim every seat, player in result.players {
    player.lens.primary_count() == if count == 4 and seat == opener { 1 } else { 2 }
  }

  lenses = deal_lenses(count, opener, edit rng)
  Round {
    title: picture.title,
    puzzle: Frozen.of(scatter.hide(picture, edit rng)),
    panes: [Pane(:red), Pane(:green), Pane(:blue)],
    players: lenses.map(lens => Player { lens }),
    mover: opener,
  }
}

// There are only three lenses that pass two primaries. A fourth has to pass just one, and goes to
// the opener, so that everyone has it once in a game.
fn deal_lenses(count: PlayerCount, opener: Seat, edit rng: Rng) -> List<Color> {
  require opener < count
  claim result.size == count
  claim every seat, lens in result {
    lens.primary_count() == (if count == 4 and seat == opener { 1 } else { 2 })
      and every other in 0..seat { result[other] != lens }
  }

  var blocked = [Primary.red, :green, :blue]
  rng.shuffle(edit blocked)
  var lenses = blocked.first_items(count).map(primary => color.all_but(primary))
  if count > 3 { lenses.insert(opener, color.only(Primary.all[rng.below(3)])) }
  lenses
}

pub fn Round.lens(self, seat: Seat) -> Color { @players[seat].lens }

pub fn Round.standing(self, seat: Seat) -> Standing { @players[seat].standing }

pub fn Round.is_warned(self, seat: Seat) -> Bool { @players[seat].is_warned }

pub spec fn Round.player_count(self) -> Int { @players.size }

pub spec fn Round.has_tried(self, seat: Seat, title: Str) -> Bool {
  @players[seat].guesses.has(title)
}

// Whether nothing has happened since the deal, except that some players may have dropped out.
pub spec fn Round.is_fresh(self, opener: Seat) -> Bool {
  @turns_taken == 0
    and is_first_in_line(@mover, opener, @players)
    and @panes == [Pane(:red), Pane(:green), Pane(:blue)]
    and every player in @players {
      player.guesses.is_empty() and not player.is_warned and player.standing is not :solved(_)
    }
}

pub spec fn Round.is_answer(self, title: Str) -> Bool { title == @title }

pub spec fn Round.has_same_player(self, other: Round, seat: Seat) -> Bool {
  @players[seat] == other.players[seat]
}

pub spec fn Round.has_same_guesses(self, other: Round, seat: Seat) -> Bool {
  @players[seat].guesses == other.players[seat].guesses
}

// Whether two rounds are the same in all that's public. They may differ in their answers and marks,
// in every lens, and in what each guess was.
pub spec fn Round.agrees_with(self, other: Round) -> Bool {
  @panes == other.panes
    and (@mover == other.mover or @is_over())
    and @turns_taken == other.turns_taken
    and @has_agreeing_players(other)
}

pub spec fn Round.has_agreeing_players(self, other: Round) -> Bool {
  @players.size == other.players.size and every seat, player in @players {
    player.standing == other.players[seat].standing
      and player.is_warned == other.players[seat].is_warned
      and player.guesses.size == other.players[seat].guesses.size
  }
}

// Whether the turn has gone round in order since `was`.
pub spec fn Round.follows(self, was: Round) -> Bool {
  is_first_in_line(@mover, was.mover + @turns_taken - was.turns_taken, @players)
}

pub fn Round.view(self, seat: Seat) -> View {
  claim result == @puzzle.noisy.view(@panes, @players[seat].lens)

  @puzzle.noisy.view(@panes, @lens(seat))
}

pub fn Round.guesses_left(self, seat: Seat) -> Int { max_guesses - @players[seat].guesses.size }

// What the next right answer earns.
pub fn Round.prize(self) -> Int { prize_after(@turns_taken, @players) }

fn prize_after(turns: Int, players: [Player]) -> Int {
  answers = players.count(player => player.standing is :solved(_))
  opening_prize - drop_per_turn * turns - drop_per_answer * answers
}

pub data Solution { title: Text, picture: Board }

// The only way for another module to get at the answer.
pub fn Round.solution(self) -> Solution? {
  claim (result is none) == @players.any(player => player.is_guessing())

  if @is_over() { Solution { title: @title, picture: @puzzle.clean } } else { none }
}

// The only way for another module to get at what a seat has guessed, oldest first. While the round
// is on, a rival's guesses would give away the answer, or what it isn't.
pub fn Round.guesses_shown_to(self, viewer: Seat, guesser: Seat) -> [Text]? {
  if viewer == guesser or @is_over() { @players[guesser].guesses[..] } else { none }
}

pub fn Round.is_over(self) -> Bool { not @players.any(player => player.is_guessing()) }

// This is none once the turns have run out, or the round is over.
pub fn Round.whose_turn(self) -> Seat? {
  claim (result is none) == (@turns_taken == max_turns or @is_over())
  claim if result is some(seat) { seat == @mover and @players[seat].is_guessing() }

  if @turns_taken < max_turns and not @is_over() { @mover } else { none }
}

pub fn Round.slide(edit self, seat: Seat, tint: Primary, direction: Direction, distance: Distance) {
  claim succeeds
    == ((old self).whose_turn() == seat
      and distance <= (old @panes)[Int(tint)].room_to_slide(direction))
  claim if fails { identical(self, old self) }
  claim if succeeds { slid_one(old @panes, @panes, tint, direction, distance) }
  claim if succeeds { only_clears_warning(seat, old @players, @players) }
  claim if succeeds { @is_a_turn_after(old self) }

  @check_turn(seat)
  @panes[Int(tint)].slide(direction, distance)
  @players[seat].is_warned = false
  @end_turn()
}

pub fn Round.pass(edit self, seat: Seat) {
  claim succeeds == ((old self).whose_turn() == seat)
  claim if fails { identical(self, old self) }
  claim if succeeds { only_clears_warning(seat, old @players, @players) }
  claim if succeeds { @is_a_turn_after(old self) }

  @check_turn(seat)
  @players[seat].is_warned = false
  @end_turn()
}

pub type Penalty = warned | put_out

// Uses up the turn of a player who has run out of time.
pub fn Round.miss_turn(edit self, seat: Seat) -> Penalty {
  require @whose_turn() == seat
  claim @is_a_turn_after(old self)
  claim result == if (old @players)[seat].is_warned { :put_out } else { :warned }
  claim @players[seat].is_warned and @players[seat].guesses == (old @players)[seat].guesses
  claim @players[seat].standing == if result is :put_out { :out } else { :guessing }
  claim every other, was in old @players {
    if other != seat { @players[other] == was }
  }

  @end_turn()
  if @players[seat].is_warned {
    @drop_out(seat)
    return :put_out
  }

  @players[seat].is_warned = true
  :warned
}

pub type Verdict = right(points: Int) | wrong

// Spends a guess on the picture with this title. It needn't be the player's turn.
pub fn Round.guess(edit self, seat: Seat, title: Str) -> Verdict {
  spec player = (old @players)[seat]
  claim succeeds == (player.is_guessing() and not player.guesses.has(title))
  claim if fails { identical(self, old self) }
  claim if succeeds { clears_warning(seat, old @players, @players) }
  claim if succeeds { (result is :right(_)) == (title == @title) }

  // What's remembered is the word that was guessed, so a refusal to repeat one tells nothing new.
  claim if succeeds { @players[seat].guesses == player.guesses + [title] }

  // Only the third wrong guess puts a player out.
  claim if succeeds and result is :wrong {
    @players[seat].standing == if player.guesses.size == 2 { :out } else { :guessing }
  }

  // A right answer earns something, but less than every one before it.
  claim if succeeds and result is :right(points) {
    points == (old self).prize()
      and points > 0
      and @players[seat].standing == :solved(points)
      and every rival in old @players {
        if rival.standing is :solved(earlier) { earlier > points }
      }
  }

  @check_guessing(seat)
  if @players[seat].guesses.has(title) { fail Refusal.already_guessed }
  verdict: Verdict = if title == @title { :right(@prize()) } else { :wrong }
  edit guesser = @players[seat]
  guesser.guesses.push(title)
  guesser.is_warned = false
  guesser.standing = match verdict {
    :right(points) => :solved(points)
    :wrong => if guesser.guesses.size < max_guesses { :guessing } else { :out }
  }

  @mover = mover_from(@players, @mover)
  verdict
}

// Takes a player out of the rest of the round.
pub fn Round.fold(edit self, seat: Seat) {
  claim if fails { identical(self, old self) }
  claim succeeds == (old @players)[seat].is_guessing()
  claim not @players[seat].is_guessing() and puts_out(seat, old @players, @players)

  @check_guessing(seat)
  @drop_out(seat)
}

// Like `fold`, but it does nothing to a player who has already scored or dropped out.
pub fn Round.drop_out(edit self, seat: Seat) {
  claim not @players[seat].is_guessing() and puts_out(seat, old @players, @players)

  if not @players[seat].is_guessing() { return }
  @players[seat].standing = :out
  @mover = mover_from(@players, @mover)
}

fn Round.check_guessing(self, seat: Seat) {
  if not @players[seat].is_guessing() { fail Refusal.not_guessing }
}

fn Round.check_turn(self, seat: Seat) {
  @check_guessing(seat)
  mover = @whose_turn() else fail Refusal.no_turns_left
  if seat != mover { fail Refusal.not_your_turn }
}

fn Round.end_turn(edit self) {
  require @turns_taken < max_turns

  // Nobody gets two turns running while a rival is waiting for one.
  claim if @mover == old @mover {
    every seat, player in @players { seat == @mover or not player.is_guessing() }
  }

  @turns_taken += 1
  @mover = mover_from(@players, (@mover + 1) % @players.size)
}

// The first player who's still guessing, going round the table from `start`. So the turn of a
// player who scores or drops out goes to the next one unspent.
fn mover_from(players: [Player], start: Seat) -> Seat {
  require start < players.size <= max_players
  claim result < players.size
  claim players[result].is_guessing() or not players.any(player => player.is_guessing())
  claim is_first_in_line(result, start, players)

  for seat in start..players.size {
    if players[seat].is_guessing() { return seat }
  }

  players.find_where(player => player.is_guessing()) else start
}
