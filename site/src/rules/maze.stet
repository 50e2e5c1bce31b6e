// A grid of squares with walls between them.
import ./compass { Direction }

// Counted from the top left of the board.
pub data Square { column: Int, row: Int }

pub fn Square.toward(self, direction: Direction) -> Square {
  Square { column: @column + direction.columns, row: @row + direction.rows }
}

// The way to another square in the same row or column.
pub fn Square.direction_to(self, other: Square) -> Direction? {
  heading = ((other.column - @column).clamp(-1, 1), (other.row - @row).clamp(-1, 1))
  Direction.all.first_where(it => (it.columns, it.rows) == heading)
}

// The line between two squares. It has one name, whichever side it's seen from.
pub type Edge = east_of(Square) | south_of(Square)

pub fn Square.edge(self, direction: Direction) -> Edge {
  match direction {
    :east => :east_of(self)
    :south => :south_of(self)
    :west => :east_of(@toward(:west))
    :north => :south_of(@toward(:north))
  }
}

pub data Maze { columns: Int, rows: Int, walls: Set<Edge> = Set() }

pub fn Maze.has(self, square: Square) -> Bool {
  0 <= square.column < @columns and 0 <= square.row < @rows
}

// Every square, in reading order.
pub fn Maze.squares(self) -> List<Square> {
  List.filled_by(@columns * @rows, i => Square { column: i % @columns, row: i / @columns })
}

// Whether the die can leave a square this way. The rim counts as a wall.
pub fn Maze.is_open(self, from: Square, direction: Direction) -> Bool {
  @has(from.toward(direction)) and not @walls.has(from.edge(direction))
}

pub proof fn walls_stop_both_ways(maze: Maze, from: Square, direction: Direction) {
  require maze.has(from) and maze.is_open(from, direction)
  claim maze.is_open(from.toward(direction), direction.reversed())
}

// A corner is a square where two walls meet.
pub fn Maze.is_corner(self, square: Square) -> Bool {
  not (@is_open(square, :north) and @is_open(square, :south))
    and not (@is_open(square, :east) and @is_open(square, :west))
}

// The fewest rolls from `origin` to each square that it can reach, if spelling didn't matter.
pub fn Maze.distances(self, origin: Square) -> Map<Square, Int> {
  var found = Map<Square, Int>(), waiting = Deque<(Square, Int)>()
  found[origin] = 0
  waiting.push_back((origin, 0))
  while waiting.pop_front() is some((square, distance)) {
    for direction in Direction.all {
      next = square.toward(direction)
      if not @is_open(square, direction) or found.has(next) { continue }
      found[next] = distance + 1
      waiting.push_back((next, distance + 1))
    }
  }

  found
}

// One of the shortest ways between two squares, or none if walls part them.
pub fn Maze.shortest_way(self, from: Square, to: Square) -> List<Direction>? {
  distances = @distances(to)
  var square = from, way = List<Direction>()
  for left in reverse 0..try distances.get(from) {
    direction = try Direction.all.first_where(
      it => @is_open(square, it) and distances.get(square.toward(it)) == left
    )
    way.push(direction)
    square = square.toward(direction)
  }

  way
}
