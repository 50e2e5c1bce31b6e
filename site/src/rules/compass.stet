// The ways that the die can move. North is up the screen.

pub table Direction | columns: Int | rows: Int | word: Str {
  north             | 0            | -1        | "up"
  east              | 1            | 0         | "right"
  south             | 0            | 1         | "down"
  west              | -1           | 0         | "left"
}

pub table Direction.reversed(self) -> Direction {
  :north => :south
  :east  => :west
  :south => :north
  :west  => :east
}

// A quarter turn in place, as it's seen from above.
pub type Spin = clockwise | counterclockwise
