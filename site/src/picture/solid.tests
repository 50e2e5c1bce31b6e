import ../rules/fixtures { at, yard }
import ../rules/route { Route }

fn is_near(a: Vector, b: Vector) -> Bool {
  gap = a.plus(b.times(-1.0))
  gap.dot(gap) < 0.000001
}

test "the drawn die lands just as the rules say that it does" (directions: List<Direction>) {
  // These are the corners nearest to the start, so that short routes meet both kinds of spinner.
  var board = yard()
  board.add_spinner(at(0, 0), :counterclockwise)
  board.add_spinner(at(1, 1), :clockwise)
  var route = Route(board)
  var solid = Solid.resting(route.end())
  for direction in directions {
    if not route.extend(direction) { continue }
    solid = solid.tipped(direction, 1.0)
    if route.board.spinners.get(route.end().square) is some(spin) { solid = solid.spun(spin, 1.0) }
    expected = Solid.resting(route.end())
    expect is_near(solid.center, expected.center)
    expect Face.all.all(face => is_near(solid.normal(face), expected.normal(face)))
    expect is_near(solid.normal(route.end().pose.top), Vector { z: 1.0 })
  }
}
