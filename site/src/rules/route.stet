// A way across the board, and how the die lies at each step of it. Letters play no part here.
import ./board { Board }
import ./compass { Direction }
import ./die { Pose }
import ./maze { Square }

// Where the die is at rest.
pub data Place { square: Square, pose: Pose }

// One roll, and where it left the die, after any spin.
pub data Step { direction: Direction, place: Place }

pub fn first_place(board: Board) -> Place { Place { square: board.start, pose: Pose.start() } }

// Where one roll leads, or none if a wall is in the way.
pub fn next_place(board: Board, from: Place, direction: Direction) -> Place? {
  claim (result is not none) == board.maze.is_open(from.square, direction)
  claim if result is some(to) {
    tipped = from.pose.rolled(direction)
    to.square == from.square.toward(direction) and match board.spinners.get(to.square) {
      some(spin) => to.pose == tipped.spun(spin)
      none => to.pose == tipped
    }
  }

  claim if result is some(to) {
    board.maze.has(to.square) and to.pose.top.touches(from.pose.top)
  }

  // Only a wall or the rim stops the die, and it never gets past either.
  claim (result is none)
    == (board.maze.walls.has(from.square.edge(direction))
      or not (0 <= from.square.toward(direction).column < board.maze.columns)
      or not (0 <= from.square.toward(direction).row < board.maze.rows))

  if not board.maze.is_open(from.square, direction) { return none }
  square = from.square.toward(direction)
  landed = from.pose.rolled(direction)
  pose = if board.spinners.get(square) is some(spin) { landed.spun(spin) } else { landed }
  Place { square, pose }
}

pub type Route { pub readonly board: Board, pub readonly steps: List<Step> = [] }
  // Each step is one roll on from the step before.
  claim every i in 0..@steps.size {
    next_place(@board, place_along(@board, @steps, i), @steps[i].direction) == some(@steps[i].place)
  }

pub fn Route.new(take board: Board) -> Route { Route { board } }

// Where the die is after the first `rolls` steps.
pub fn Route.place_after(self, rolls: Int) -> Place { place_along(@board, @steps, rolls) }

fn place_along(board: Board, steps: [Step], rolls: Int) -> Place {
  if rolls == 0 { first_place(board) } else { steps[rolls - 1].place }
}

pub fn Route.end(self) -> Place { @place_after(@steps.size) }

pub fn Route.is_at_exit(self) -> Bool { @end().square == @board.exit }

pub fn Route.directions(self) -> List<Direction> { @steps.map(step => step.direction) }

// How many rolls two routes have in common before they part.
pub fn Route.shared_rolls(self, other: Route) -> Size {
  most = min(@steps.size, other.steps.size)
  for roll in 0..most {
    if @steps[roll] != other.steps[roll] { return roll }
  }

  most
}

// Where one more roll would lead.
pub fn Route.peek(self, direction: Direction) -> Place? { next_place(@board, @end(), direction) }

// Returns false if a wall is in the way.
pub fn Route.extend(edit self, direction: Direction) -> Bool {
  place = @peek(direction) else return false
  @steps.push(Step { direction, place })
  true
}

// Keeps only the first `rolls` steps.
pub fn Route.rewind(edit self, rolls: Size) { @steps.truncate(rolls) }

// The route that follows `directions` as far as the first wall.
pub fn Route.along(take board: Board, directions: [Direction]) -> Route {
  claim identical(result.board, old board)
  claim result.steps.size <= directions.size
  claim every i, step in result.steps { step.direction == directions[i] }
  claim if directions.get(result.steps.size) is some(next) { result.peek(next) is none }

  var route = Route(board)
  for direction in directions {
    if not route.extend(direction) { break }
  }

  route
}

pub proof fn opposite_faces_never_follow(route: Route, roll: Int) {
  require 0 <= roll < route.steps.size
  claim route.place_after(roll).pose.top.number + route.place_after(roll + 1).pose.top.number != 7
}

// The directions alone decide where a route goes, which is why nothing else has to be saved.
pub proof fn same_directions_same_steps(a: Route, b: Route, rolls: Int) {
  require identical(a.board, b.board) and 0 <= rolls <= min(a.steps.size, b.steps.size)
  require every i in 0..rolls { a.steps[i].direction == b.steps[i].direction }
  claim every i in 0..rolls { a.steps[i] == b.steps[i] }

  if rolls > 0 { same_directions_same_steps(a, b, rolls - 1) }
}

// No route gets to a square in fewer rolls than its distance from the start.
pub proof fn no_route_beats_the_distances(route: Route, distances: Map<Square, Int>, rolls: Int) {
  require distances.get(route.board.start) == 0 and route.board.maze.has_no_shortcut(distances)
  require 0 <= rolls <= route.steps.size
  claim distances.get(route.place_after(rolls).square) is some(distance) and distance <= rolls

  if rolls > 0 { no_route_beats_the_distances(route, distances, rolls - 1) }
}

// Whether every way from the start to the exit takes at least this many rolls.
pub spec fn takes_at_least(board: Board, rolls: Int) -> Bool {
  every route: Route {
    if identical(route.board, board) and route.is_at_exit() { route.steps.size >= rolls }
  }
}

// The fewest rolls from the start to the exit, if spelling didn't matter.
pub fn shortest_way_out(board: Board) -> Int? {
  claim if result is some(rolls) { takes_at_least(board, rolls) }

  distances = board.maze.distances(board.start)
  rolls = try distances.get(board.exit)
  prove every route: Route {
    if identical(route.board, board) and route.is_at_exit() { route.steps.size >= rolls }
  } by {
    if identical(route.board, board) {
      no_route_beats_the_distances(route, distances, route.steps.size)
    }
  }

  rolls
}
