// A whole game: its rounds, its clock and its scores.
import random { Rng }
import ./color { Primary }
import ./gallery { Picture }
import ./pane { Direction, Distance }
import ./round { Penalty, PlayerCount, Round, Seat }

// Time to look at the answer. It also keeps a late guess from being spent on the next picture.
pub const break_time = 10s

pub data Contestant { name: Text, score: Int = 0, has_left: Bool = false }

pub type Game {
  pub readonly contestants: List<Contestant>,
  pub readonly round: Round,
  pub readonly round_number: Int = 1,
  pub readonly history: Frozen<List<Event>>,  // this round's moves and misses, oldest first
  pub readonly turn_time: Duration,
  deadline: MonotonicTime,          // when the game moves on by itself
  pictures: Frozen<List<Picture>>,  // one for each round
  rng: Rng,
}
  claim @contestants.size == @round.player_count()

  // A name finds just one seat.
  claim every seat, contestant in @contestants {
    every other in 0..seat { @contestants[other].name != contestant.name }
  }

  // Nobody waits for a player who has left, in this round or a later one.
  claim every seat, contestant in @contestants {
    if contestant.has_left { @round.standing(seat) is not :guessing }
  }

  // Everyone keeps their seat, and only leaving takes them out of the game.
  claim every method {
    @turn_time == old @turn_time
      and @contestants.size == (old @contestants).size
      and every seat, was in old @contestants { @contestants[seat].name == was.name }
  }
  claim every method except [leave] {
    every seat, was in old @contestants { @contestants[seat].has_left == was.has_left }
  }

  // Only a move changes a total.
  claim every method except [play, apply] {
    every seat, was in old @contestants { @contestants[seat].score == was.score }
  }

  // Only a move or the clock touches the history, so it keeps the moves of someone who leaves.
  claim every method except [play, tick, begin_next_round] { @history == old @history }

// What the game is waiting for. The last call is for guesses, after the turns have run out.
pub type Stage = turn(seat: Seat, number: Int) | last_call | between_rounds | over

pub type Move = slide(tint: Primary, Direction, Distance) | pass | guess(title: Text) | fold

// Everyone is told of these, so none of them holds a guess.
pub type Event =
  | round_began
  | slid(Seat, tint: Primary, Direction, Distance)
  | passed(Seat)
  | ran_out_of_time(Seat, Penalty)
  | guessed_right(Seat, points: Int)
  | guessed_wrong(Seat, guesses_left: Int)
  | folded(Seat)
  | last_call_ended

// Whether the others can't go on until this seat acts, or the deadline passes.
spec fn Game.awaits(self, seat: Seat) -> Bool {
  match @stage() {
    :turn(mover, _) => mover == seat
    :last_call => @round.standing(seat) is :guessing
    :between_rounds | :over => false
  }
}

// How many more times the clock may be started for this seat in this round, if its player sends
// nothing. A wait that's under way has been counted already.
spec fn Game.waits_left(self, seat: Seat) -> Int {
  require seat < @contestants.size
  claim 0 <= result <= 2

  if @round.standing(seat) is not :guessing or @stage() is :last_call { return 0 }
  (if @round.is_warned(seat) { 1 } else { 2 }) - (if @awaits(seat) { 1 } else { 0 })
}

// Whether the step from `was` gave this seat no time for free. If it's awaited now, its old
// deadline stands, or else it has spent one of its waits on exactly one turn time.
spec fn Game.gave_no_free_time(self, was: Game, seat: Seat, now: MonotonicTime) -> Bool {
  require seat < @contestants.size == was.contestants.size

  if @awaits(seat) and not (was.awaits(seat) and @stage() == was.stage()) {
    @waits_left(seat) < was.waits_left(seat) and @deadline == now + @turn_time
  } else {
    @waits_left(seat) <= was.waits_left(seat) and if @awaits(seat) { @deadline == was.deadline }
  }
}

// Whether the deadline stands if the stage does, and a new turn or last call has its whole time.
spec fn Game.kept_time(self, was: Game, now: MonotonicTime) -> Bool {
  if @stage() == was.stage() {
    @deadline == was.deadline
  } else {
    if @stage() is :turn(_, _) | :last_call { @deadline == now + @turn_time }
  }
}

// Whether a round has just been dealt. Its first turn is one of the opener's two waits.
pub spec fn Game.began_round_at(self, now: MonotonicTime) -> Bool {
  @stage() is :turn(opener, 1) and @waits_left(opener) == 1 and @deadline == now + @turn_time
}

// Whether two games are the same in all that's public. Beyond their rounds' secrets, they may
// differ in the pictures and the deals that are to come.
pub spec fn Game.agrees_with(self, other: Game) -> Bool {
  @round.agrees_with(other.round)
    and @contestants == other.contestants
    and @round_number == other.round_number
    and @history == other.history
    and @pictures.size == other.pictures.size
    and @turn_time == other.turn_time
    and @deadline == other.deadline
}

// Everyone opens the same number of rounds.
fn rounds_for(count: PlayerCount) -> Int {
  if count == 3 { 3 } else { 4 }
}

pub fn Game.new(names: [Text], turn_time: Duration, now: MonotonicTime, seed: u64) -> Game {
  require round.min_players <= names.size <= round.max_players
  proved require every seat, name in names {
    every other in 0..seat { names[other] != name }
  }

  claim result.contestants.size == names.size
    and every seat, name in names { result.contestants[seat] == Contestant { name } }
  claim result.round_number == 1 and result.round.is_fresh(0) and result.history.is_empty()
  claim result.pictures.size == min(rounds_for(names.size), gallery.pictures.size)
  claim every seat in 0..names.size { result.round.standing(seat) is :guessing }
  claim result.turn_time == turn_time and result.began_round_at(now)

  var rng = random.new(seed)
  pictures = rng.sample(gallery.pictures, rounds_for(names.size))
  first_round = round.deal(pictures[0], names.size, 0, edit rng)
  Game {
    contestants: names.map(name => Contestant { name }),
    round: first_round,
    history: Frozen.of([]),
    turn_time,
    deadline: now + turn_time,
    pictures: Frozen.of(pictures),
    rng,
  }
}

pub fn Game.round_count(self) -> Int { @pictures.size }

pub fn Game.seat_of(self, name: Str) -> Seat {
  claim result < @contestants.size and @contestants[result].name == name

  @contestants.find_where(each => each.name == name) else panic("everyone at the table is playing")
}

pub fn Game.stage(self) -> Stage {
  if @round.whose_turn() is some(seat) { return :turn(seat, @round.turns_taken + 1) }
  if not @round.is_over() { return :last_call }
  if @round_number < @round_count() and not @is_abandoned() { :between_rounds } else { :over }
}

fn Game.is_abandoned(self) -> Bool {
  @contestants.count(each => not each.has_left) < round.min_players
}

// The names of those who have the best score among the players who stayed.
pub fn Game.leaders(self) -> List<Text> {
  claim every contestant in @contestants {
    result.has(contestant.name)
      == (not contestant.has_left
        and every rival in @contestants { rival.has_left or rival.score <= contestant.score })
  }

  present = @contestants.filter(each => not each.has_left)
  best = present.map(each => each.score).max()
  present.filter(each => each.score == best).map(each => each.name)
}

pub fn Game.play(edit self, seat: Seat, move: Move, now: MonotonicTime) -> Event {
  // A refused move costs nothing, and buys no time.
  claim if fails { identical(self, old self) }

  // An accepted one goes on the end of the history, just as everyone is told it.
  claim if succeeds { @history == old @history + [result] }

  // Nobody slides or passes out of turn, and nobody is refused a move that the rules allow.
  spec has_turn = (old self).stage() is :turn(mover, _) and mover == seat
  claim succeeds == match move {
    :slide(tint, direction, distance) => {
      has_turn and distance <= (old @round).panes[Int(tint)].room_to_slide(direction)
    }
    :pass => has_turn
    :guess(title) => {
      (old @round).standing(seat) is :guessing and not (old @round).has_tried(seat, title)
    }
    :fold => (old @round).standing(seat) is :guessing
  }

  // A move never puts a rival out, or touches their warning.
  claim every other in 0..@contestants.size {
    other == seat or @round.has_same_player((old @round), other)
  }

  // It buys a rival no time, and nor does it cut anyone's turn short.
  claim every other in 0..@contestants.size {
    other == seat or @gave_no_free_time(old self, other, now)
  }

  claim @kept_time(old self, now)

  // The panes do what the player asked, and that's what everyone is told.
  claim if succeeds and move is :slide(tint, direction, distance) {
    round.slid_one((old @round).panes, @round.panes, tint, direction, distance)
      and result == :slid(seat, tint, direction, distance)
  }

  claim if move is not :slide(_, _, _) { @round.panes == (old @round).panes }

  // A slide or a pass costs a turn, a guess costs a guess, and a fold costs the round.
  claim if succeeds {
    @round.turns_taken
        == (old @round).turns_taken + (if move is :slide(_, _, _) | :pass { 1 } else { 0 })
      and @round.guesses_left(seat)
        == (old @round).guesses_left(seat) - (if move is :guess(_) { 1 } else { 0 })
      and if move is :fold { @round.standing(seat) is :out }
  }

  // A guess is judged against the answer, and a right one adds the prize that was on offer.
  claim if succeeds and move is :guess(title) and (old @round).is_answer(title) {
    result == :guessed_right(seat, (old @round).prize())
  } else if succeeds {
    result is not :guessed_right(_, _)
  }

  // Only a right answer changes a score, and only that of the player who gave it.
  claim if succeeds {
    every other, was in old @contestants {
      @contestants[other].score
        == was.score + match result {
          :guessed_right(_, points) if other == seat => points
          else => 0
        }
    }
  }

  before = @stage()
  event = @apply(seat, move)
  @history.edit_value(moves => moves.push(event))
  @restart_clock_if_past(before, now)
  event
}

fn Game.apply(edit self, seat: Seat, move: Move) -> Event {
  match move {
    :slide(tint, direction, distance) => {
      @round.slide(seat, tint, direction, distance)
      :slid(seat, tint, direction, distance)
    }
    :pass => {
      @round.pass(seat)
      :passed(seat)
    }
    :guess(title) => {
      :right(points) =
        @round.guess(seat, title) else return :guessed_wrong(seat, @round.guesses_left(seat))
      @contestants[seat].score += points
      :guessed_right(seat, points)
    }
    :fold => {
      @round.fold(seat)
      :folded(seat)
    }
  }
}

// If only one player is left after this, the game is over.
pub fn Game.leave(edit self, seat: Seat, now: MonotonicTime) {
  claim every other, was in old @contestants {
    @contestants[other].has_left == (was.has_left or other == seat)
      and @contestants[other].score == was.score
  }

  claim if @contestants.count(each => not each.has_left) < 2 {
    @stage() is :over
  } else {
    every other in 0..@contestants.size {
      other == seat or @round.has_same_player(old @round, other)
    }
  }

  claim every other in 0..@contestants.size { @gave_no_free_time(old self, other, now) }
  claim @kept_time(old self, now)

  before = @stage()
  @contestants[seat].has_left = true
  @round.drop_out(seat)
  if @is_abandoned() { @end_round() }
  @restart_clock_if_past(before, now)
}

pub fn Game.is_due(self, now: MonotonicTime) -> Bool { now >= @deadline }

// Moves the game on, if its players have let the deadline pass.
pub fn Game.tick(edit self, now: MonotonicTime) -> Event? {
  // While there are turns, the clock puts out nobody but a warned player whose time is up.
  claim if (old self).stage() is :turn(mover, _) {
    every seat in 0..@round.player_count() {
      @round.standing(seat) == (old @round).standing(seat)
        or (seat == mover and (old @round).is_warned(seat) and now >= old @deadline)
    }
  }

  // Nobody is waited for past the deadline without being warned, or put out if they had been.
  claim if now >= old @deadline and (old self).stage() is :turn(mover, _) {
    @round.is_warned(mover) and if (old @round).is_warned(mover) { @round.standing(mover) is :out }
  }

  // The event says truly whose turn was missed, and whether that's their warning.
  claim if now >= old @deadline and (old self).stage() is :turn(mover, _) {
    result
      == :ran_out_of_time(mover, if (old @round).is_warned(mover) { :put_out } else { :warned })
  }

  // A missed turn goes on the end of the history, and only a new round empties it.
  claim match result {
    some(:round_began) => @history.is_empty()
    some(:ran_out_of_time(seat, penalty)) =>
      @history == old @history + [Event.ran_out_of_time(seat, penalty)]
    else => @history == old @history
  }

  // Every stage ends at its deadline, and not before.
  claim if now < old @deadline or (old self).stage() is :over {
    result is none and identical(self, old self)
  } else {
    result is not none and @stage() != (old self).stage()
  }

  claim if result == :round_began {
    (old self).stage() is :between_rounds and @began_round_at(now)
  } else {
    every seat in 0..@contestants.size { @gave_no_free_time(old self, seat, now) }
  }

  claim @kept_time(old self, now)

  if not @is_due(now) { return none }
  before = @stage()
  event: Event = match before {
    :turn(seat, _) => {
      miss: Event = :ran_out_of_time(seat, @round.miss_turn(seat))
      @history.edit_value(moves => moves.push(miss))
      miss
    }
    :last_call => {
      @end_round()
      :last_call_ended
    }
    :between_rounds => {
      @begin_next_round()
      :round_began
    }
    :over => return none
  }

  @restart_clock_if_past(before, now)
  event
}

fn Game.end_round(edit self) {
  claim @round.is_over() and identical(self, Game { ..old self, round: @round })
  claim @round.panes == (old @round).panes and @round.turns_taken == (old @round).turns_taken
  claim every seat in 0..@contestants.size {
    was = (old @round).standing(seat)
    @round.standing(seat) == (if was is :guessing { :out } else { was })
      and @round.is_warned(seat) == (old @round).is_warned(seat)
      and @round.guesses_left(seat) == (old @round).guesses_left(seat)
  }

  for seat in 0..@contestants.size { @round.drop_out(seat) }
}

fn Game.begin_next_round(edit self) {
  claim identical(self, Game {
    ..old self,
    round: @round,
    round_number: @round_number,
    history: @history,
    rng: @rng,
  })

  claim @history.is_empty()
  claim @round_number == old @round_number + 1
    and @round.is_fresh((old @round_number) % @contestants.size)

  // Everyone who's still here is dealt in, whatever happened in the last round.
  claim every seat, contestant in @contestants {
    (@round.standing(seat) is :guessing) != contestant.has_left
  }

  count = @contestants.size
  @round = round.deal(@pictures[@round_number], count, @round_number % count, edit @rng)
  @round_number += 1
  @history = Frozen.of([])
  for seat, contestant in @contestants {
    invariant every other in 0..count {
      (@round.standing(other) is :guessing) == (other >= seat or not @contestants[other].has_left)
    }

    if contestant.has_left { @round.drop_out(seat) }
  }
}

// Each stage gets its time once, so a guess doesn't lengthen anyone's turn.
fn Game.restart_clock_if_past(edit self, before: Stage, now: MonotonicTime) {
  stage = @stage()
  if stage == before { return }
  @deadline = now + if stage is :between_rounds { break_time } else { @turn_time }
}
