// Where things in the room fall on the canvas. The view is from above and a little to the
// southeast, without perspective, so that the arrow keys still point the way that the die goes.
import ../rules/maze { Maze, Square }

// The canvas has this many pixels across, and the style sheet scales it to fit.
const canvas_width = 1400.0

// How much the floor is foreshortened, and how far a unit of height moves a point up and left.
const depth = 0.84
const rise = 0.52
const lean = 0.2

// In squares, from the board's northwest corner: x points east, y north and z up.
pub data Vector { x: F64 = 0.0, y: F64 = 0.0, z: F64 = 0.0 }

pub fn Vector.plus(self, other: Vector) -> Vector {
  Vector { x: @x + other.x, y: @y + other.y, z: @z + other.z }
}

pub fn Vector.times(self, factor: F64) -> Vector {
  Vector { x: @x * factor, y: @y * factor, z: @z * factor }
}

pub fn Vector.dot(self, other: Vector) -> F64 { @x * other.x + @y * other.y + @z * other.z }

pub fn Vector.cross(self, other: Vector) -> Vector {
  Vector {
    x: @y * other.z - @z * other.y,
    y: @z * other.x - @x * other.z,
    z: @x * other.y - @y * other.x,
  }
}

// Turns about a unit axis, counterclockwise as it's seen from the axis's tip.
pub fn Vector.turned(self, axis: Vector, angle: F64) -> Vector {
  along = axis.times(axis.dot(self) * (1.0 - angle.cos()))
  @times(angle.cos()).plus(axis.cross(self).times(angle.sin())).plus(along)
}

pub fn center_of(square: Square) -> Vector {
  Vector { x: F64(square.column) + 0.5, y: -F64(square.row) - 0.5 }
}

// The square under a point, which may be off the board.
pub fn Vector.square(self) -> Square {
  Square { column: @x.floor().to_int_clamped(-1, 99), row: (-@y).floor().to_int_clamped(-1, 99) }
}

// Whether the viewer can see a surface that faces this way.
pub fn faces_viewer(normal: Vector) -> Bool {
  normal.dot(Vector { x: lean, y: -rise / depth, z: 1.0 }) > 0.01
}

// A position on the canvas.
pub data Pixel { x: F64, y: F64 }

// `unit` is the width of a square, and `size` is that of the canvas, in pixels.
pub data Camera { origin: Pixel, unit: F64, size: Pixel }

// Frames a maze, with room above it for a rolling die and below it for the board's edge.
pub fn Camera.framing(maze: Maze) -> Camera {
  unit = canvas_width / (F64(maze.columns) + 0.4)
  Camera {
    origin: Pixel { x: 0.2 * unit, y: 0.3 * unit },
    unit,
    size: Pixel { x: canvas_width, y: ((F64(maze.rows) * depth + 0.5) * unit).round() },
  }
}

// How far an arrow reaches across the canvas.
pub fn Camera.span(self, arrow: Vector) -> Pixel {
  Pixel { x: (arrow.x - arrow.z * lean) * @unit, y: -(arrow.y * depth + arrow.z * rise) * @unit }
}

pub fn Camera.pixel(self, point: Vector) -> Pixel {
  offset = @span(point)
  Pixel { x: @origin.x + offset.x, y: @origin.y + offset.y }
}

// The point at height `z` that's drawn at a pixel.
pub fn Camera.point_at(self, pixel: Pixel, z: F64) -> Vector {
  x = (pixel.x - @origin.x) / @unit + z * lean
  y = ((@origin.y - pixel.y) / @unit - z * rise) / depth
  Vector { x, y, z }
}
