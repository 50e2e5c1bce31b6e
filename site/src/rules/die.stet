// The die: its six faces, and how rolling and spinning turn it.
import ./compass { Direction, Spin }

// An arrow of whole numbers. In the room, x points east, y north and z up.
pub data Axis { x: Int, y: Int, z: Int }

// The faces are numbered as on an ordinary die. `normal` points out of each while the die is in
// its starting pose, so this table is the die's true arrangement.
pub table Face | number: Int | normal: Axis {
  one          | 1           | Axis { x: 0, y: 0, z: 1 }
  two          | 2           | Axis { x: 0, y: -1, z: 0 }
  three        | 3           | Axis { x: 1, y: 0, z: 0 }
  four         | 4           | Axis { x: -1, y: 0, z: 0 }
  five         | 5           | Axis { x: 0, y: 1, z: 0 }
  six          | 6           | Axis { x: 0, y: 0, z: -1 }
}

pub fn Face.opposite(self) -> Face {
  claim result.number + @number == 7
  claim result.normal == Axis { x: -@normal.x, y: -@normal.y, z: -@normal.z }

  match self {
    :one => :six
    :two => :five
    :three => :four
    :four => :three
    :five => :two
    :six => :one
  }
}

// Whether two faces share an edge, so that one can come up straight after the other.
pub fn Face.touches(self, other: Face) -> Bool { other != self and other != @opposite() }

// Whether a real die can show these faces. A mirror image of it fails this test, since the cross
// product of east and north would point down.
spec fn is_true_arrangement(top: Axis, north: Axis, east: Axis) -> Bool {
  top.x == east.y * north.z - east.z * north.y
    and top.y == east.z * north.x - east.x * north.z
    and top.z == east.x * north.y - east.y * north.x
}

// How the die is lying. Each hidden face is the opposite of one of these three.
pub type Pose { pub readonly top: Face, pub readonly north: Face, pub readonly east: Face }
  claim is_true_arrangement(@top.normal, @north.normal, @east.normal)

pub fn Pose.start() -> Pose { Pose { top: :one, north: :five, east: :three } }

// The way that a face points in the room.
pub fn Pose.heading_of(self, face: Face) -> Axis {
  Axis { x: alignment(face, @east), y: alignment(face, @north), z: alignment(face, @top) }
}

fn alignment(a: Face, b: Face) -> Int {
  claim result == a.normal.x * b.normal.x + a.normal.y * b.normal.y + a.normal.z * b.normal.z

  if a == b { 1 } else if a == b.opposite() { -1 } else { 0 }
}

// Where an arrow points after the room's quarter turn that tips "up" toward `direction`.
spec fn is_tipped(from: Axis, to: Axis, direction: Direction) -> Bool {
  match direction {
    :north => (to.x, to.y, to.z) == (from.x, from.z, -from.y)
    :south => (to.x, to.y, to.z) == (from.x, -from.z, from.y)
    :east => (to.x, to.y, to.z) == (from.z, from.y, -from.x)
    :west => (to.x, to.y, to.z) == (-from.z, from.y, from.x)
  }
}

// The same for a quarter turn about the vertical, as it's seen from above.
spec fn is_turned(from: Axis, to: Axis, spin: Spin) -> Bool {
  match spin {
    :clockwise => (to.x, to.y, to.z) == (from.y, -from.x, from.z)
    :counterclockwise => (to.x, to.y, to.z) == (-from.y, from.x, from.z)
  }
}

pub fn Pose.rolled(self, direction: Direction) -> Pose {
  // All six faces turn together, as parts of one solid.
  claim every face: Face {
    is_tipped(@heading_of(face), result.heading_of(face), direction)
  }

  claim result.top != @top and result.top.number + @top.number != 7

  match direction {
    :north => Pose { top: @north.opposite(), north: @top, east: @east }
    :south => Pose { top: @north, north: @top.opposite(), east: @east }
    :east => Pose { top: @east.opposite(), north: @north, east: @top }
    :west => Pose { top: @east, north: @north, east: @top.opposite() }
  }
}

pub fn Pose.spun(self, spin: Spin) -> Pose {
  claim every face: Face { is_turned(@heading_of(face), result.heading_of(face), spin) }
  claim result.top == @top

  match spin {
    :clockwise => Pose { top: @top, north: @east.opposite(), east: @north }
    :counterclockwise => Pose { top: @top, north: @east, east: @north.opposite() }
  }
}
