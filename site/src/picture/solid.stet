// The die as a solid in the room, at rest or partway through a move.
import math { pi }
import ../rules/compass { Direction, Spin }
import ../rules/die { Axis, Face }
import ../rules/route { Place }
import ./camera { Vector, center_of }

// The length of the die's edge, in squares.
pub const die_size = 0.64

// `x`, `y` and `z` are where the die's own axes now point.
pub data Solid { center: Vector, x: Vector, y: Vector, z: Vector }

fn vector(axis: Axis) -> Vector { Vector { x: F64(axis.x), y: F64(axis.y), z: F64(axis.z) } }

pub fn Solid.resting(place: Place) -> Solid {
  Solid {
    center: Vector { ..center_of(place.square), z: die_size / 2.0 },
    x: vector(place.pose.heading_of(:three)),
    y: vector(place.pose.heading_of(:five)),
    z: vector(place.pose.heading_of(:one)),
  }
}

fn Solid.in_room(self, axis: Axis) -> Vector {
  @x.times(F64(axis.x)).plus(@y.times(F64(axis.y))).plus(@z.times(F64(axis.z)))
}

pub fn Solid.normal(self, face: Face) -> Vector { @in_room(face.normal) }

// The way that the foot of a face's letter points. At the start, the letters on the sides stand
// upright, and the one on top reads from the south.
pub fn Solid.foot(self, face: Face) -> Vector {
  @normal(if face is :one | :six { Face.two } else { Face.six })
}

fn Solid.turned(self, axis: Vector, angle: F64) -> Solid {
  Solid {
    center: @center,
    x: @x.turned(axis, angle),
    y: @y.turned(axis, angle),
    z: @z.turned(axis, angle),
  }
}

// The die after some fraction of a roll, with its lowest edge on the floor.
pub fn Solid.tipped(self, direction: Direction, fraction: F64) -> Solid {
  way = Vector { x: F64(direction.columns), y: -F64(direction.rows) }
  angle = fraction * pi / 2.0
  height = die_size / 2.0 * (angle.cos() + angle.sin())
  center = Vector { ..@center.plus(way.times(fraction)), z: height }
  Solid { ..@turned(Vector { z: 1.0 }.cross(way), angle), center }
}

pub fn Solid.spun(self, spin: Spin, fraction: F64) -> Solid {
  @turned(Vector { z: if spin == :clockwise { -1.0 } else { 1.0 } }, fraction * pi / 2.0)
}
