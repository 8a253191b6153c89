// What players are told about a game.
import ./game { Game }
import ./round { Seat }
import ./screen

fn name_at(game: Game, seat: Seat) -> Str { game.contestants[seat].name }

pub fn round_heading(game: Game) -> Text {
  "\n=== Round {game.round_number} of {game.round_count()} ==="
}

// The board as one player sees it, and what else only they may know.
pub fn board_for(game: Game, seat: Seat) -> Text {
  standing = match game.round.standing(seat) {
    :guessing => "You have {game.round.guesses_left(seat).with_noun("guess", "guesses")} left."
    :solved(_) => "You've named this picture."
    :out => "You're out of this round."
  }

  drawing = screen.draw_view(game.round.view(seat), game.round.panes)
  "{drawing}\nYour lens is {game.round.lens(seat).name()}. {standing}"
}

// What the game is waiting for.
pub fn prompt(game: Game, listener: Seat) -> Text {
  prize = "The picture is worth {game.round.prize()}."
  match game.stage() {
    :turn(seat, number) => {
      whose = if seat == listener { "YOUR move" } else { "{name_at(game, seat)}'s move" }
      "{prize} Turn {number} of {round.max_turns}: {whose}."
    }
    :last_call => "{prize} No turns are left: guess or fold before time runs out."
    :between_rounds => "The next round begins shortly."
    :over => "Type start to play again."
  }
}
