// The sentence under the board, which says what's happening or what to try.
import ./rules/game { Game, Refusal }
import ./rules/labels { letter_text }
import ./rules/reading { reading_of }

pub fn explain_refusal(game: Game, refusal: Refusal) -> Text {
  match refusal {
    :blank_face => "Write a letter on all six faces before you roll."
    :finished => "You’re already out. Undo or restart to try another way."
    :wall => "There’s a wall in the way."
    :unreadable(letter) => {
      next = letter_text(letter)
      "That would bring up {next}, and no word begins with {unfinished_word(game)}{next}."
    }
  }
}

pub fn describe_game(game: Game) -> Text {
  if not game.labels.is_complete() { return "Write a letter on each of the die’s six faces." }
  if game.is_won() { return "You’re out, in {game.rolls()} rolls." }

  rest = unfinished_word(game)
  if game.route.is_at_exit() {
    return "This is the exit, but {rest} isn’t a whole word yet."
  }

  if game.is_stuck() {
    return "No roll from here spells anything. Undo, or change a letter."
  }

  if game.rolls() == 0 {
    return "Now roll to the exit. The letters that land on top have to spell words."
  }

  if rest.is_empty() {
    "All whole words so far. Roll on."
  } else {
    "{rest}… could still become a word."
  }
}

fn unfinished_word(game: Game) -> Text { reading_of(game.lexicon, game.record).rest }
