import ./fixtures { at, moves, yard }

// Along the top of the yard and down its side, faces 4, 6, 3, 1 and 4 come up, so this die spells
// TREAT.
const treat_die = "AOETNR"

fn played(words: [Text], letters: Str) -> Game {
  var game = Game(Frozen.of(Lexicon(words)), yard(), Labels.from_spelled(treat_die))
  game.roll_along(moves(letters))
  game
}

test "whole words that end at the exit win" {
  game = played(["TREAT"], "EEESS")
  expect game.record == "TREAT" and game.is_won()
  expect game.try_roll(:west) fails Refusal.finished
  expect played(["TRE", "AT"], "EEESS").is_won()
}

test "whole words that end somewhere else don't win" {
  expect not played(["TREA"], "EEES").is_won()
}

test "reaching the exit partway through a word doesn't win, and the die can roll on" {
  game = played(["TREATA"], "EEESS")
  expect game.route.is_at_exit() and not game.is_won()
  expect game.try_roll(:north) == 'A'
}

test "a refused roll says why" {
  game = played(["TREAT"], "E")
  expect game.try_roll(:south) fails Refusal.wall
  expect game.try_roll(:north) fails Refusal.wall
  expect game.try_roll(:west) fails Refusal.unreadable('A')
}

test "a die with a blank face doesn't roll" {
  var game = played(["TREAT"], "")
  game.relabel(Labels.from_spelled("A.ETNR"))
  expect game.try_roll(:east) fails Refusal.blank_face
}

test "relabeling restarts the route, but writing the same letters again doesn't" {
  var game = played(["TREAT"], "EEE")
  game.relabel(Labels.from_spelled(treat_die))
  expect game.record == "TRE"
  game.relabel(game.labels.with_letter(:two, 'I'))
  expect game.record.is_empty() and game.route.end().square == at(0, 0)
}

test "taking a roll back undoes its spin too" {
  var game = played(["TREAT"], "EEES")
  game.rewind(2)
  expect game == played(["TREAT"], "EE")
}
