// A board is a maze with a start, an exit, and some corners that spin the die.
import ./compass { Spin }
import ./maze { Maze, Square }

pub type Board {
  pub readonly maze: Maze,
  pub readonly start: Square,
  pub readonly exit: Square,
  pub readonly spinners: Map<Square, Spin> = Map(),
}
  claim @maze.has(@start) and @maze.has(@exit)
  claim every square, _ in @spinners { @maze.is_corner(square) }

pub fn Board.new(take maze: Maze, start: Square, exit: Square) -> Board {
  require maze.has(start) and maze.has(exit)

  Board { maze, start, exit }
}

pub fn Board.add_spinner(edit self, square: Square, spin: Spin) {
  require @maze.is_corner(square)

  @spinners[square] = spin
}
