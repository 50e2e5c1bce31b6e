import ../rules/compass { Direction, Spin }
import ../rules/die { Face }
import ../rules/fixtures { at, moves, yard }

test "however it's interrupted, the drawn die ends up where the game's is" (
  first: List<Direction>,
  second: List<Direction>,
  frames: u8,
) {
  var motion = Motion.resting(Route(yard()))
  for _ in 0..frames % 40 { motion.advance(Route.along(yard(), first), 0.016) }
  target = Route.along(yard(), second)
  for _ in 0..200 { motion.advance(target, 0.016) }
  expect motion.is_resting(target) and motion.solid() == Solid.resting(target.end())
}

test "an undone roll is rolled back before the next one is shown" {
  var motion = Motion.resting(Route.along(yard(), moves("E")))
  target = Route.along(yard(), moves("S"))
  motion.advance(target, 0.03)
  center = motion.solid().center
  expect 0.5 < center.x < 1.5 and center.y == -0.5
  expect motion.landed(target) == 0 and not motion.is_resting(target)
}

test "the drawn die turns the way that its spinner does, and doesn't jump as it comes to rest" {
  var board = yard()
  board.add_spinner(at(0, 2), each(Spin.clockwise, Spin.counterclockwise))
  route = Route.along(board, moves("SS"))
  (nearly, rested) = (Motion { route, position: 1.99 }.solid(), Solid.resting(route.end()))
  expect Face.all.all(face => nearly.normal(face).dot(rested.normal(face)) > 0.99)
}
