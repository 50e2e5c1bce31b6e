import ./fixtures { at, moves, yard }

test "walls and the rim stop the die, from either side" {
  maze = yard().maze
  expect not maze.is_open(at(1, 0), :south) and not maze.is_open(at(1, 1), :north)
  expect not maze.is_open(at(1, 1), :east) and not maze.is_open(at(2, 1), :west)
  expect not maze.is_open(at(0, 0), :north) and not maze.is_open(at(3, 2), :east)
  expect maze.is_open(at(1, 1), :west) and maze.is_open(at(1, 1), :south)
}

test "a corner is where two walls meet" {
  maze = yard().maze
  corners = maze.squares().filter(square => maze.is_corner(square))
  expect corners == [at(0, 0), at(3, 0), at(1, 1), at(0, 2), at(3, 2)]
}

test "the shortest way goes round the walls" {
  maze = yard().maze
  distances = maze.distances(at(1, 1))
  expect maze.squares().filter_map(it => distances.get(it)) == [2, 3, 4, 5, 1, 0, 3, 4, 2, 1, 2, 3]
  expect maze.shortest_way(at(1, 1), at(2, 1)) == moves("SEN")
}

test "there's no way into a square that's walled off" {
  var maze = yard().maze
  maze.walls.add(:south_of(at(3, 1)))
  maze.walls.add(:east_of(at(2, 2)))
  expect maze.shortest_way(at(0, 0), at(3, 2)) is none
}
