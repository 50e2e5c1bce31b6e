import ./compass { Direction }
import ./lexicon { everyday_words }

fn day(text: Str) -> Date { Date.parse(text) else panic("that isn't a date") }

// Finds the shortest way by flooding the board, so as not to rely on the setter's own search.
fn fewest_rolls(puzzle: Puzzle) -> Int {
  board = puzzle.board()
  var reached = Set.of([board.start]), rolls = 0
  while not reached.has(board.exit) {
    for square in copy reached {
      for direction in Direction.all {
        if board.maze.is_open(square, direction) { reached.add(square.toward(direction)) }
      }
    }

    rolls += 1
  }

  rolls
}

fn expect_fair(puzzle: Puzzle, recipe: Recipe) {
  board = puzzle.board()
  expect puzzle.par() == recipe.par and fewest_rolls(puzzle) == recipe.par
  expect puzzle.answer.record == puzzle.words.join("")
  expect puzzle.words.all(word => everyday_words.has(word))
  expect board.maze.distances(board.start).size == recipe.columns * recipe.rows
  expect board.spinners.size >= recipe.spinners and board.maze.walls.size >= recipe.walls
  expect not board.spinners.has(board.start) and not board.spinners.has(board.exit)
}

test "every day has a puzzle whose par is the shortest way out" {
  set_time_limit(120s)
  year = each(2027, 2028, 2100)
  for date in day("{year}-01-01").through(day("{year}-12-31")) {
    expect_fair(puzzle_for(:daily(date)), weekday_recipes[date.weekday() - 1])
  }
}

test "so does the warm-up" { expect_fair(puzzle_for(:warm_up), warm_up_recipe) }

// People compare their scores, and their saved routes are replayed, so a day's board mustn't move.
test "a day's puzzle stays the same from one release to the next" {
  expect puzzle_for(:daily(day("2027-01-05"))).words == ["RISEN", "EAR"]
  expect puzzle_for(:daily(day("2027-01-07"))).words == ["FRUIT", "SURF"]
}
