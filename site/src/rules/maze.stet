// A grid of squares with walls between them.
import ./compass { Direction }

// Counted from the top left of the board.
pub data Square { column: Int, row: Int }

pub fn Square.toward(self, direction: Direction) -> Square {
  claim (result.column - @column, result.row - @row) == match direction {
    :north => (0, -1)
    :east => (1, 0)
    :south => (0, 1)
    :west => (-1, 0)
  }

  Square { column: @column + direction.columns, row: @row + direction.rows }
}

// The way to another square in the same row or column.
pub fn Square.direction_to(self, other: Square) -> Direction? {
  heading = ((other.column - @column).clamp(-1, 1), (other.row - @row).clamp(-1, 1))
  Direction.all.first_where(it => (it.columns, it.rows) == heading)
}

// The line between two squares. It has one name, whichever side it's seen from.
pub type Edge = east_of(Square) | south_of(Square)

pub fn Square.edge(self, direction: Direction) -> Edge {
  match direction {
    :east => :east_of(self)
    :south => :south_of(self)
    :west => :east_of(@toward(:west))
    :north => :south_of(@toward(:north))
  }
}

// A wall parts just the two squares that it stands between, and no others.
pub proof fn each_edge_is_between_two_squares(
  a: Square,
  from_a: Direction,
  b: Square,
  from_b: Direction,
) {
  claim (a.edge(from_a) == b.edge(from_b))
    == ((b == a and from_b == from_a) or (b == a.toward(from_a) and from_b == from_a.reversed()))
}

pub data Maze { columns: Int, rows: Int, walls: Set<Edge> = Set() }

pub fn Maze.has(self, square: Square) -> Bool {
  0 <= square.column < @columns and 0 <= square.row < @rows
}

// Every square, in reading order.
pub fn Maze.squares(self) -> List<Square> {
  List.filled_by(@columns * @rows, i => Square { column: i % @columns, row: i / @columns })
}

// Whether the die can leave a square this way. The rim counts as a wall.
pub fn Maze.is_open(self, from: Square, direction: Direction) -> Bool {
  @has(from.toward(direction)) and not @walls.has(from.edge(direction))
}

pub proof fn walls_stop_both_ways(maze: Maze, from: Square, direction: Direction) {
  require maze.has(from) and maze.is_open(from, direction)
  claim maze.is_open(from.toward(direction), direction.reversed())
}

// A corner is a square where two walls meet.
pub fn Maze.is_corner(self, square: Square) -> Bool {
  claim result == any a: Direction {
    any b: Direction {
      b != a and b != a.reversed() and not @is_open(square, a) and not @is_open(square, b)
    }
  }

  not (@is_open(square, :north) and @is_open(square, :south))
    and not (@is_open(square, :east) and @is_open(square, :west))
}

// One roll from any square in `distances` leads to another, whose distance is at most one more.
pub spec fn Maze.has_no_shortcut(self, distances: Map<Square, Int>) -> Bool {
  every square, _ in distances { @is_settled(distances, square) }
}

pub spec fn Maze.is_settled(self, distances: Map<Square, Int>, square: Square) -> Bool {
  every direction: Direction {
    if @is_open(square, direction) {
      distances.get(square) is some(here)
        and distances.get(square.toward(direction)) is some(next)
        and next <= here + 1
    }
  }
}

// The fewest rolls from `origin` to each square that it can reach, if spelling didn't matter.
pub fn Maze.distances(self, origin: Square) -> Map<Square, Int> {
  claim result.get(origin) == 0 and @has_no_shortcut(result)

  var found = Map<Square, Int>(), waiting = Deque<(Square, Int)>()
  found[origin] = 0
  waiting.push_back((origin, 0))
  spec var queue = waiting
  while waiting.pop_front() is some((square, distance)) {
    invariant identical(queue, waiting)
    invariant found.get(origin) == 0 and is_in_order(waiting, found)
    invariant every _, reached in found { waiting.is_empty() or reached <= waiting[0].1 + 1 }
    invariant every other, _ in found { @is_settled(found, other) or is_waiting(waiting, other) }

    prove queue[0] == (square, distance) and queue.size == waiting.size + 1
    prove every i in 0..waiting.size { waiting[i] == queue[i + 1] }
    prove every i in 1..queue.size { queue[i] == waiting[i - 1] }
    for at, direction in Direction.all {
      invariant found.get(origin) == 0
        and is_in_order(waiting, found)
        and found.get(square) == distance
      invariant every i in 0..waiting.size { distance <= waiting[i].1 }
      invariant every _, reached in found { reached <= distance + 1 }
      invariant every done in Direction.all[..at] {
        not @is_open(square, done) or found.has(square.toward(done))
      }

      invariant every other, _ in found {
        other == square or @is_settled(found, other) or is_waiting(waiting, other)
      }

      next = square.toward(direction)
      if not @is_open(square, direction) or found.has(next) { continue }
      found[next] = distance + 1
      waiting.push_back((next, distance + 1))
    }

    spec queue = waiting
  }

  found
}

// The squares wait with their own distances, and the nearest goes first.
spec fn is_in_order(waiting: Deque<(Square, Int)>, found: Map<Square, Int>) -> Bool {
  every later in 0..waiting.size {
    found.get(waiting[later].0) == waiting[later].1
      and every earlier in 0..later { waiting[earlier].1 <= waiting[later].1 }
  }
}

spec fn is_waiting(waiting: Deque<(Square, Int)>, square: Square) -> Bool {
  any i in 0..waiting.size { waiting[i].0 == square }
}

// One of the shortest ways between two squares, or none if walls part them.
pub fn Maze.shortest_way(self, from: Square, to: Square) -> List<Direction>? {
  distances = @distances(to)
  var square = from, way = List<Direction>()
  for left in reverse 0..try distances.get(from) {
    direction = try Direction.all.first_where(
      it => @is_open(square, it) and distances.get(square.toward(it)) == left
    )
    way.push(direction)
    square = square.toward(direction)
  }

  way
}
