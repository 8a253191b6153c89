// What players are told at a table. It has five sections: comings and goings, the state of the
// game, news, the history and the welcome back.
import ./game { Event, Game }
import ./key { Key }
import ./round { Seat, Solution }
import ./screen { Style }

const warning = "Miss your next turn too, and you're out of this round."

fn name_at(game: Game, seat: Seat) -> Str { game.contestants[seat].name }

// --- Comings and goings ---

pub fn seating_text(name: Str, names: [Text]) -> Text {
  line = "{name} sits down. At the table: {names.join(", ")}."
  if names.size < round.min_players { line } else { "{line}\nType start when everyone's here." }
}

pub fn how_to_rejoin(key: Key) -> Text { "If you lose your connection, type: rejoin {key}" }

pub fn drop_text(name: Str) -> Text { "{name} has lost the connection." }

pub fn final_drop_text(name: Str) -> Text {
  "{name} keeps losing the connection. You won't be told again in this game."
}

pub fn return_text(name: Str) -> Text { "{name} is back." }

pub fn departure_text(name: Str) -> Text { "{name} has left." }

pub fn departures_text(names: [Text]) -> Text { names.map(name => departure_text(name)).join("\n") }

// --- The state of the game ---

pub fn look(game: Game, seat: Seat, style: Style) -> Text {
  claim result.starts_with(board_for(game, seat, style))

  "{board_for(game, seat, style)}\n{prompt(game, seat)}"
}

// The board as one player sees it, and what else only they may know.
pub fn board_for(game: Game, seat: Seat, style: Style) -> Text {
  spec own_lens = game.round.lens(seat)
  spec own_view = screen.draw_view(game.round.view(seat), game.round.panes, own_lens, style)
  claim result.starts_with("{own_view}\nYour lens is {own_lens.name()}. ")

  standing = match game.round.standing(seat) {
    :guessing => "You have {game.round.guesses_left(seat).with_noun("guess", "guesses")} left."
    :solved(_) => "You've named this picture."
    :out => "You're out of this round."
  }

  lens = game.round.lens(seat)
  drawing = screen.draw_view(game.round.view(seat), game.round.panes, lens, style)
  "{drawing}\nYour lens is {lens.name()}. {standing}"
}

// What the game is waiting for.
pub fn prompt(game: Game, listener: Seat) -> Text {
  prize = "The picture is worth {game.round.prize()}."
  match game.stage() {
    :turn(seat, number) => {
      whose = if seat == listener { "YOUR move" } else { "{name_at(game, seat)}'s move" }
      "{prize} Turn {number} of {round.max_turns}: {whose}."
    }
    :last_call => "{prize} No turns are left: guess or fold before time runs out."
    :between_rounds => "The next round begins shortly."
    :over => "Game over: {outcome(game.leaders())}. Type start to play again."
  }
}

fn outcome(leaders: [Text]) -> Text {
  if leaders is [winner] { "{winner} wins" } else { "{leaders.join(" and ")} share the win" }
}

// The unveiling, if the round is over, and then what the game is waiting for.
fn aftermath(game: Game, seat: Seat, style: Style) -> Text {
  solution = game.round.solution() else return prompt(game, seat)
  "{unveiling(game, solution, style)}\n{prompt(game, seat)}"
}

// The end of a round, when nothing is secret any more.
pub fn unveiling(game: Game, solution: Solution, style: Style) -> Text {
  var lines: List<Text> = [
    "\nIt was the {solution.title}!",
    screen.draw_picture(solution.picture, style),
  ]
  for seat, contestant in game.contestants {
    earned = if game.round.standing(seat) is :solved(points) { points } else { 0 }
    lens = game.round.lens(seat).name()
    status = if contestant.has_left { ", and has left" } else { "" }
    lines.push(
      "{contestant.name} ({lens} lens) earned {earned}, for {contestant.score} in all{status}."
    )
  }

  lines.join("\n")
}

// --- News, and refused moves ---

// What a whole table is told of its game. A departure isn't an Event, since the game doesn't list
// it. `was_unveiled` is whether the round had ended before it.
pub type News = event(Event) | departure(name: Str, was_unveiled: Bool)

// All that one seat is told of some news.
pub fn announcement(game: Game, news: News, seat: Seat, style: Style, key: Key) -> Text {
  claim if news is :event(event) { result.starts_with(event_lines(game, event, seat, key)) }

  // Whenever the board has changed, everyone is shown their own.
  claim if news is :event(event) and event is :round_began | :slid(_, _, _, _) {
    result.starts_with("{event_lines(game, event, seat, key)}\n{board_for(game, seat, style)}\n")
  }

  match news {
    :event(event) => {
      text = event_lines(game, event, seat, key)
      next = aftermath(game, seat, style)
      if event is not :round_began | :slid(_, _, _, _) { return "{text}\n{next}" }
      "{text}\n{board_for(game, seat, style)}\n{next}"
    }
    :departure(name, was_unveiled) => {
      // No picture is unveiled twice.
      next = if was_unveiled { prompt(game, seat) } else { aftermath(game, seat, style) }
      "{departure_text(name)}\n{next}"
    }
  }
}

// The news of something that has just happened. It's the same for everyone, except for a warning
// and the listener's own key.
pub fn event_lines(game: Game, event: Event, listener: Seat, key: Key) -> Text {
  claim if event is :ran_out_of_time(seat, :warned) {
    line = "{game.contestants[seat].name} runs out of time."
    if listener == seat { result == "{line}\n{warning}" } else { result == line }
  }

  text = headline(game, event)
  match event {
    :round_began => "\n{how_to_rejoin(key)}\n{text}"
    :slid(_, _, _, _) => "\n{text}"
    :ran_out_of_time(seat, :warned) if seat == listener => "{text}\n{warning}"
    else => text
  }
}

// The line that the whole table is told of an event. It reads the same all through its round.
fn headline(game: Game, event: Event) -> Text {
  match event {
    :round_began => "=== Round {game.round_number} of {game.round_count()} ==="
    :slid(seat, tint, direction, distance) => {
      "{name_at(game, seat)} slides {tint.name} {direction.name} {distance}."
    }
    :passed(seat) => "{name_at(game, seat)} passes."
    :ran_out_of_time(seat, :warned) => "{name_at(game, seat)} runs out of time."
    :ran_out_of_time(seat, :put_out) => {
      "{name_at(game, seat)} runs out of time again, and is out of this round."
    }
    :guessed_right(seat, points) => "{name_at(game, seat)} names the picture, for {points} points!"
    :guessed_wrong(seat, left) => {
      "{name_at(game, seat)} guesses wrong, and has {left.with_noun("guess", "guesses")} left."
    }
    :folded(seat) => "{name_at(game, seat)} folds."
    :last_call_ended => "Time is up."
  }
}

pub table refusal(reason: round.Refusal) -> Str {
  :not_your_turn   => "It isn't your turn, but you can guess at any time."
  :no_turns_left   => "No turns are left. You can guess or fold."
  :not_guessing    => "You're done with this picture. Wait for the next."
  :already_guessed => "You've tried that one already, so it's free."
}

pub fn past_the_edge(room: Int) -> Text {
  if room == 0 { return "That pane is already at that edge." }
  "That pane can only go {room.with_noun("square", "squares")} that way."
}

// --- The history ---

pub fn history(game: Game, listener: Seat) -> Text {
  // This is close to the body, but it's all that ties the reply to `history_lines`. Without it, a
  // slip here could drop or reorder moves, and every other claim would still hold.
  claim history_lines(game, listener) returns _
    and if game.history.is_empty() {
      result == "No moves yet in round {game.round_number}."
    } else {
      result == "Moves in round {game.round_number}:\n{history_lines(game, listener).join("\n")}"
    }

  lines = history_lines(game, listener)
  if lines.is_empty() { return "No moves yet in round {game.round_number}." }
  "Moves in round {game.round_number}:\n{lines.join("\n")}"
}

// One line for each move, in order. It's public for the proof of secrecy.
pub fn history_lines(game: Game, listener: Seat) -> List<Text> {
  claim result.size == game.history.size and every at, event in game.history {
    history_line(game, event, listener) returns _
      and result[at] == history_line(game, event, listener)
  }

  game.history.map(event => history_line(game, event, listener))
}

// A guess that the listener may not see reads as it did at the time, like any other move. An event
// never holds the word that was guessed, so that's looked up among the seat's guesses.
fn history_line(game: Game, event: Event, listener: Seat) -> Text {
  match event {
    :guessed_wrong(seat, left) if game.round.guesses_shown_to(listener, seat) is some(titles) => {
      guess_number = round.max_guesses - left  // 1 for the seat's first
      "{name_at(game, seat)} guesses {titles[guess_number - 1]}, which is wrong."
    }
    :guessed_right(seat, points) if game.round.guesses_shown_to(listener, seat) is some(titles) => {
      // A right answer is always the seat's last guess.
      "{name_at(game, seat)} guesses {titles[titles.size - 1]}, and earns {points}."
    }
    else => headline(game, event)
  }
}

// --- The welcome back ---

// All that a player is told on taking their seat back.
pub fn welcome_back(game: Game?, name: Str, style: Style) -> Text {
  claim if game is some(game_on) {
    result == "Welcome back, {name}. {catching_up(game_on, game_on.seat_of(name), style)}"
  }

  greeting = "Welcome back, {name}."
  game_on = game else return greeting
  "{greeting} {catching_up(game_on, game_on.seat_of(name), style)}"
}

pub fn catching_up(game: Game, seat: Seat, style: Style) -> Text {
  claim if game.round.solution() is some(solution) {
    ending = "{unveiling(game, solution, style)}\n{prompt(game, seat)}"
    result == "{round_and_totals(game)}\n{board_for(game, seat, style)}\n{ending}"
  } else {
    result.starts_with("{round_and_totals(game)}\n{look(game, seat, style)}")
  }

  text = "{round_and_totals(game)}\n{board_for(game, seat, style)}\n{aftermath(game, seat, style)}"
  is_at_risk = game.round.is_warned(seat) and game.round.standing(seat) is :guessing
  if is_at_risk { "{text}\n{warning}" } else { text }
}

fn round_and_totals(game: Game) -> Text {
  totals =
    game.contestants.filter(each => not each.has_left).map(each => "{each.name} {each.score}")
  "Round {game.round_number} of {game.round_count()}. Totals: {totals.join(", ")}."
}
