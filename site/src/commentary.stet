// The sentence under the board, which says what's happening or what to try.
import ./rules/challenge { Mode, NotInTray }
import ./rules/compass { Direction }
import ./rules/forecast { Forecast }
import ./rules/game { Game, Refusal }
import ./rules/labels { Labels, letter_text }
import ./rules/maze { Square }
import ./rules/reading { reading_of }
import ./rules/route { Route }
import ./rules/vocabulary { words_under_way }

pub fn explain_refusal(game: Game, refusal: Refusal) -> Text {
  match refusal {
    :blank_face => "Write a letter on all six faces before you roll."
    :finished => "You’re already out. Undo or restart to try another way."
    :wall => "There’s a wall in the way."
    :unreadable(letter) => {
      next = letter_text(letter)
      "That would bring up {next}, and no word begins with {unfinished_word(game)}{next}."
    }
  }
}

pub fn explain_foreign_letter(refusal: NotInTray) -> Text {
  letters = refusal.tray.letters().map(it => letter_text(it)).join(" ")
  "{letter_text(refusal.letter)} isn’t in the tray. Your letters are {letters}."
}

pub fn describe_game(game: Game) -> Text {
  if game.is_won() { return "You’re out, in {game.rolls()} rolls." }

  rest = unfinished_word(game)
  if game.route.is_at_exit() {
    return "This is the exit, but {rest} isn’t a whole word yet."
  }

  if game.is_stuck() {
    return "No roll from here spells anything. Undo, or change a letter."
  }

  if game.rolls() == 0 {
    return "Now roll to the exit. The letters that land on top have to spell words."
  }

  if rest.is_empty() { return "All whole words so far. Roll on." }
  if words_under_way(game).is_empty() {
    return "{rest}… begins a word, but not one that this die can finish."
  }

  "{rest}… could still become a word."
}

pub fn describe_sketch(sketch: Route, labels: Labels, forecast: Forecast, mode: Mode) -> Text {
  claim result.starts_with("That works!") == (forecast.gets_out() and not sketch.steps.is_empty())

  if sketch.steps.is_empty() {
    if labels.is_complete() { return "Pencil a route to see what it would spell." }
    return "{how_to_letter(mode)}, or pencil a route first to see which faces come up."
  }

  if forecast.gets_out() {
    return describe_way_out(sketch, labels, forecast.rolls, mode)
  }

  rest = forecast.reading.rest
  if forecast.halt == :unreadable {
    next = labels.on(sketch.steps[forecast.rolls].place.pose.top)
    return "No word begins with {rest}{letter_text(next)}."
  }

  if not sketch.is_at_exit() {
    if labels.is_complete() {
      return "This is only a sketch. Pencil on to the exit, or switch to Roll."
    }

    return "Pencil on to the exit. Each tile is the face that would land on top."
  }

  if forecast.halt == :blank_face {
    how = if mode == :challenge { "put the tray’s letters" } else { "type" }
    return "Now {how} on the tiles to make words. Tiles with one number share a letter."
  }

  "That reaches the exit, but {rest} isn’t a whole word."
}

fn describe_way_out(sketch: Route, labels: Labels, rolls: Int, mode: Mode) -> Text {
  how_soon = if rolls < sketch.steps.size { " It gets out in {rolls} rolls." } else { "" }
  if labels.blank_faces().first() is some(face) {
    letter = if mode == :challenge { "a spare letter from the tray" } else { "any letter" }
    return "That works!{how_soon} Give face {face.number} {letter}, and then roll."
  }

  "That works!{how_soon} Now roll it."
}

pub table how_to_letter(mode: Mode) -> Str {
  :free_play => "Write six letters on the die"
  :challenge => "Put the tray’s six letters on the die"
}

fn unfinished_word(game: Game) -> Text { reading_of(game.lexicon, game.record).rest }

// The picture in words, for someone who can't see it.
pub fn describe_surroundings(route: Route) -> Text {
  (board, here) = (route.board, route.end().square)
  ways = Direction.all.filter(it => board.maze.is_open(here, it)).map(it => Text(it.word))
  spinner = if board.spinners.get(here) is some(spin) { ", on a {spin.name} spinner" } else { "" }
  "The die is at {address(here)}{spinner}. Open ways: {ways.join(", ")}. The exit is at {address(board.exit)}."
}

fn address(square: Square) -> Text { "column {square.column + 1}, row {square.row + 1}" }
