// Sets a puzzle backward: it picks some words, rolls a die so as to spell them, and then builds
// walls until no way to the exit is shorter than that one.
import random { Rng }
import ./board { Board }
import ./challenge { Tray }
import ./compass { Direction, Spin }
import ./die { Pose }
import ./game { Game }
import ./lexicon { built_in }
import ./maze { Edge, Maze, Square }
import ./phrase { Phrase, pick, try_phrase }
import ./route { shortest_way_out, takes_at_least }

// `walls` is the least number of inner walls. `spinners` counts those on the setter's route, and
// `decoys` is the most that are put elsewhere.
pub data Recipe { columns: Int, rows: Int, par: Int, walls: Int, spinners: Int, decoys: Int }

// A puzzle carries a finished game, so there can't be one without a solution.
pub type Puzzle { pub readonly answer: Game, pub readonly words: List<Text> }
  claim @answer.is_won()
  // Nobody can get out in less than par, whatever their letters.
  claim takes_at_least(@answer.route.board, @answer.rolls())
  // The solution has six different letters, so it's a solution of the Challenge too.
  claim @answer.labels.is_complete() and Tray(@answer.labels).allows(@answer.labels)

pub fn Puzzle.board(self) -> read Board { @answer.route.board }

pub fn Puzzle.par(self) -> Int { @answer.rolls() }

pub fn Puzzle.tray(self) -> Tray { Tray(@answer.labels) }

// The same recipe and seed always give the same puzzle.
pub fn set_puzzle(recipe: Recipe, seed: Int) -> Puzzle {
  claim result.par() == recipe.par

  var rng = random.new(seed)
  loop {
    phrase = try_phrase(edit rng, recipe.par) else continue
    for _ in 0..12 {
      if try_puzzle(edit rng, recipe, phrase) is some(puzzle) { return puzzle }
    }
  }
}

fn try_puzzle(edit rng: Rng, recipe: Recipe, phrase: Phrase) -> Puzzle? {
  trail = try try_placing(edit rng, recipe, try try_trail(edit rng, recipe, phrase))
  maze = try try_maze(edit rng, recipe, trail)
  var answer = Game(built_in, furnish(edit rng, recipe, trail, maze), phrase.labels)
  answer.roll_along(trail.directions)
  if not answer.is_won() or answer.rolls() != recipe.par { return none }
  if shortest_way_out(answer.route.board) != recipe.par { return none }
  if not phrase.labels.is_complete() or not Tray(phrase.labels).allows(phrase.labels) {
    return none
  }

  Puzzle { answer, words: phrase.words }
}

// The setter's route, before it has a board. `spins` goes by position in `squares`.
data Trail { squares: List<Square>, directions: List<Direction>, spins: Map<Int, Spin> }

fn Trail.exit(self) -> Square { @squares[@directions.size] }

fn Trail.crosses(self, edge: Edge) -> Bool {
  for i, direction in @directions {
    if @squares[i].edge(direction) == edge { return true }
  }

  false
}

fn random_spin(edit rng: Rng) -> Spin {
  if rng.below(2) == 0 { :clockwise } else { :counterclockwise }
}

// Spells the phrase on an open floor, without visiting any square twice.
fn try_trail(edit rng: Rng, recipe: Recipe, phrase: Phrase) -> Trail? {
  var spins = Map<Int, Spin>()
  while spins.size < recipe.spinners {
    spins[2 + rng.below(recipe.par - 2)] = random_spin(edit rng)
  }

  var trail = Trail { squares: [Square { column: 0, row: 0 }], directions: [], spins }
  var pose = Pose.start()
  for i, letter in phrase.words.join("").bytes {
    if spins.get(i) is some(spin) { pose = pose.spun(spin) }
    direction = try Direction.all.first_where(it => phrase.labels.on(pose.rolled(it).top) == letter)
    next = trail.exit().toward(direction)

    // A spinner is a corner, so the trail can't go straight through one.
    if trail.squares.has(next) or (spins.has(i) and trail.directions.last() == direction) {
      return none
    }

    trail.squares.push(next)
    trail.directions.push(direction)
    pose = pose.rolled(direction)
  }

  trail
}

// Moves a trail to somewhere on the board, unless it's too large or ends too near its start.
fn try_placing(edit rng: Rng, recipe: Recipe, trail: Trail) -> Trail? {
  if 2 * (trail.exit().column.abs() + trail.exit().row.abs()) < recipe.par { return none }
  right = try try_shift(edit rng, trail.squares.map(it => it.column), recipe.columns)
  down = try try_shift(edit rng, trail.squares.map(it => it.row), recipe.rows)
  squares = trail.squares.map(it => Square { column: it.column + right, row: it.row + down })
  Trail { ..trail, squares }
}

// How far to move some positions so that they all lie from 0 up to `size`.
fn try_shift(edit rng: Rng, positions: [Int], size: Int) -> Int? {
  (lowest, highest) = (try positions.min(), try positions.max())
  slack = size - (highest - lowest)
  if slack <= 0 { return none }
  rng.below(slack) - lowest
}

fn try_maze(edit rng: Rng, recipe: Recipe, trail: Trail) -> Maze? {
  var maze = Maze { columns: recipe.columns, rows: recipe.rows }
  for i, _ in trail.spins {
    for direction in Direction.all { build_wall(edit maze, trail, trail.squares[i], direction) }
  }

  block_shortcuts(edit rng, edit maze, trail)
  while maze.walls.size < recipe.walls {
    square = try pick(edit rng, maze.squares())
    build_wall(edit maze, trail, square, try pick(edit rng, Direction.all))
  }

  if maze.distances(trail.exit()).size < recipe.columns * recipe.rows { return none }
  maze
}

// Builds a wall beside a square, unless there's one already or the trail goes that way.
fn build_wall(edit maze: Maze, trail: Trail, square: Square, direction: Direction) {
  edge = square.edge(direction)
  if maze.is_open(square, direction) and not trail.crosses(edge) { maze.walls.add(edge) }
}

fn block_shortcuts(edit rng: Rng, edit maze: Maze, trail: Trail) {
  loop {
    way = maze.shortest_way(trail.squares[0], trail.exit()) else panic("the trail is never walled")
    if way.size == trail.directions.size { return }
    blocked = rng.below(way.size)
    var square = trail.squares[0]
    for direction in way[..blocked] { square = square.toward(direction) }
    build_wall(edit maze, trail, square, way[blocked])
  }
}

// Adds the trail's spinners, and some others so that those don't give the route away.
fn furnish(edit rng: Rng, recipe: Recipe, trail: Trail, maze: Maze) -> Board {
  var board = Board(maze, trail.squares[0], trail.exit())
  for i, spin in trail.spins { board.add_spinner(trail.squares[i], spin) }
  spare = maze.squares().filter(it => is_bend(maze, it) and not trail.squares.has(it))
  for square in rng.sample(spare, recipe.decoys) {
    board.add_spinner(square, random_spin(edit rng))
  }

  board
}

// A corner that isn't a dead end.
fn is_bend(maze: Maze, square: Square) -> Bool {
  maze.is_corner(square) and Direction.all.count(it => maze.is_open(square, it)) == 2
}
