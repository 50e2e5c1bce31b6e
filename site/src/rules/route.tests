import ./fixtures { at, moves, yard }

fn tops(letters: Str) -> List<Int> {
  Route.along(yard(), moves(letters)).steps.map(step => step.place.pose.top.number)
}

test "a spinner leaves the top face alone, and changes the one that comes up next" {
  // The spin carries the 1 from the west side to the north, where the 5 would have been.
  expect tops("EEESS") == [4, 6, 3, 1, 4]
}

test "a spinner turns the die each time that it arrives" {
  expect tops("EEEWEW") == [4, 6, 3, 5, 3, 1]
}

test "a route ends at the first wall" {
  route = Route.along(yard(), moves("ESE"))
  expect route.directions() == moves("E") and route.end().square == at(1, 0)
}
