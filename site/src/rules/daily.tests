import codec
import sha256
import ./compass { Direction }
import ./fixtures { drawing }
import ./lexicon { everyday_words }

fn day(text: Str) -> Date { Date.parse(text) else panic("that isn't a date") }

// Finds the shortest way by flooding the board, so as not to rely on the setter's own search.
fn fewest_rolls(puzzle: Puzzle) -> Int {
  board = puzzle.board()
  var reached = Set.of([board.start]), rolls = 0
  while not reached.has(board.exit) {
    for square in copy reached {
      for direction in Direction.all {
        if board.maze.is_open(square, direction) { reached.add(square.toward(direction)) }
      }
    }

    rolls += 1
  }

  rolls
}

fn expect_fair(puzzle: Puzzle, recipe: Recipe) {
  board = puzzle.board()
  expect puzzle.par() == recipe.par and fewest_rolls(puzzle) == recipe.par
  expect puzzle.answer.record == puzzle.words.join("")
  expect puzzle.tray().letters() == Set.of(puzzle.answer.record).keys().sorted()
  expect puzzle.tray().letters().size == 6
  expect puzzle.words.all(word => everyday_words.has(word))
  expect board.maze.distances(board.start).size == recipe.columns * recipe.rows
  expect board.spinners.size >= recipe.spinners and board.maze.walls.size >= recipe.walls
  expect not board.spinners.has(board.start) and not board.spinners.has(board.exit)
}

test "every day has a puzzle whose par is the shortest way out" {
  set_time_limit(120s)
  year = each(2027, 2028, 2100)
  for date in day("{year}-01-01").through(day("{year}-12-31")) {
    expect_fair(puzzle_for(:daily(date)), weekday_recipes[date.weekday() - 1])
  }
}

test "the warm-up's par is its shortest way out" {
  expect_fair(puzzle_for(:warm_up), warm_up_recipe)
}

// People compare their scores, and their saved routes are replayed, so a day's board mustn't move.
test "a day's puzzle stays the same from one release to the next" {
  expect puzzle_for(:daily(day("2027-01-05"))).words == ["RISEN", "EAR"]
  expect puzzle_for(:daily(day("2027-01-07"))).words == ["FRUIT", "SURF"]
}

// All that a player can see of a puzzle, including its hints.
fn portrait(puzzle: Puzzle) -> Text {
  route = puzzle.answer.route.directions().map(it => it.name[..1].upper_ascii()).join("")
  "{drawing(puzzle.board())}\n{puzzle.words.join(" ")} on {puzzle.answer.labels.spelled()} by {route}"
}

fn fingerprint(text: Str) -> Text { codec.hex(sha256.sha256(text)[..4]) }

// One fingerprint for all of a year's Mondays, one for its Tuesdays, and so on.
fn fingerprints(year: Int) -> Text {
  var weekdays = List.filled(7, Text(""))
  for date in day("{year}-01-01").through(day("{year}-12-31")) {
    weekdays[date.weekday() - 1].add("{date}\n{portrait(puzzle_for(:daily(date)))}\n")
  }

  weekdays.map(it => fingerprint(it)).join(" ")
}

// If this fails, don't paste in the new fingerprints, since the old boards are the ones that people
// have played. A new recipe or setter has to apply only from a day that hasn't come yet.
test "no wall, spinner, word or hint of any day's puzzle has moved" {
  set_time_limit(120s)
  (year, released) = each(
    (2026, "69332286 66bb7feb bffa2f88 94c28b29 91d80c05 efe23690 a6e575ed"),
    (2027, "31b2e5ac 12d76daf 2b2df749 01e0939e 2fb91f11 8bd64492 6bf169d3"),
    (2028, "6c873d8b 22a3829c 4e3f9ca5 05c8766a f8cbc947 495f7a6b 12bf7b00"),
    (2029, "5547b588 798d9265 ba4b3337 b7b16f6e 5d78a21d 8aea11ee 362bc3f6"),
    (2100, "9c5dd22d 609ecb3a 222cb59d 7379993b e4acfd25 f24ffa5b 4e87b53e"),
  )
  expect fingerprints(year) == released
}

test "no wall, word or hint of the warm-up has moved" {
  expect portrait(puzzle_for(:warm_up)) == """
    +---+---+---+---+
    |   |         X |
    +   +   +   +   +
    |           |   |
    +   +   +---+   +
    |               |
    +   +---+---+   +
    | S             |
    +---+---+---+---+
    LISTEN on NLEITS by NENENE
    """
}

test "the words that puzzles are set from haven't changed" {
  expect fingerprint(everyday_words.join(" ")) == "e457019e"
}
