fn tops(directions: [Direction]) -> List<Int> {
  var pose = Pose.start(), seen = List<Int>()
  for direction in directions {
    pose = pose.rolled(direction)
    seen.push(pose.top.number)
  }

  seen
}

test "the faces come up as they do on a real die" {
  expect tops([:east, :east, :east, :east]) == [4, 6, 3, 1]
  expect tops([:north, :north, :north, :north]) == [2, 6, 5, 1]
  expect tops([:east, :north, :west, :south]) == [4, 2, 1, 4]
}

test "a clockwise spin carries the north face round to the east" {
  pose = Pose.start().spun(:clockwise)
  expect (pose.top, pose.north, pose.east) == (Face.one, Face.four, Face.five)
}

test "a counterclockwise spin carries the north face round to the west" {
  pose = Pose.start().spun(:counterclockwise)
  expect (pose.top, pose.north, pose.east) == (Face.one, Face.three, Face.two)
}

test "rolling back undoes a roll" (directions: List<Direction>, last: Direction) {
  var pose = Pose.start()
  for direction in directions { pose = pose.rolled(direction) }
  expect pose.rolled(last).rolled(last.reversed()) == pose
}
