// Paints the parts of a board that never move.
import browser
import math { pi }
import ../rules/board { Board }
import ../rules/compass { Spin }
import ../rules/maze { Edge, Maze, Square }
import ./brush { Brush }
import ./camera { Vector, center_of }

const wall_height = 0.13
const slab_depth = 0.2

// Half of a wall's thickness, where a square is 100 wide.
const wall_reach = 5.5

pub fn paint_floor(brush: Brush, board: Board) {
  paint_slab(brush, board.maze)
  for square in board.maze.squares() {
    brush.on_level(center_of(square))
    brush.tile(97.0, 5.0)
    brush.fill(if (square.column + square.row) % 2 == 0 { "#fbf3e0" } else { "#f3e7cc" })
    if square == board.start { paint_start(brush) }
    if square == board.exit { paint_exit(brush) }
    if board.spinners.get(square) is some(spin) { paint_spinner(brush, spin) }
  }
}

// Solids are built up from thin slices, which gives them rounded corners and clean joints.
fn paint_slab(brush: Brush, maze: Maze) {
  (right, bottom) = (F64(maze.columns) * 100.0 + wall_reach, F64(maze.rows) * 100.0 + wall_reach)
  for slice in reverse 0..=14 {
    brush.on_level(Vector { z: -slab_depth * F64(slice) / 14.0 })
    brush.slab(-wall_reach, -wall_reach, right, bottom, wall_reach)
    brush.fill(if slice == 0 { "#e2d1ab" } else { "#5b3520" })
  }
}

fn paint_start(brush: Brush) {
  brush.tile(70.0, 12.0)
  brush.stroke("#cdb98c", 2.5)
  brush.write("START", 14.0, "#9a8455")
}

fn paint_exit(brush: Brush) {
  brush.tile(97.0, 5.0)
  brush.fill("#1f9d6b")
  brush.tile(74.0, 12.0)
  brush.stroke("#9fe8c6", 2.5)
  brush.write("EXIT", 21.0, "#ffffff")
}

// A turntable with three arrows round its edge.
fn paint_spinner(brush: Brush, spin: Spin) {
  pen = brush.pen
  pen.scale(0.92, 0.92)
  brush.disc(42.0)
  brush.fill("#e3d7fa")
  if spin == :counterclockwise { pen.scale(-1, 1) }
  for _ in 0..3 {
    pen.begin_path()
    pen.arc(0, 0, 32, -1.4, -0.1)
    brush.stroke("#6f4bc4", 4.5)
    pen.begin_path()
    pen.move_to(23.5, -3)
    pen.line_to(40.5, -3)
    pen.line_to(30.5, 11)
    brush.fill("#6f4bc4")
    pen.rotate(2.0 * pi / 3.0)
  }
}

pub fn paint_walls(brush: Brush, maze: Maze) {
  paint_wall_slice(brush, maze, Vector { x: 0.03, y: -0.04 }, "rgb(70 40 10 / 0.16)")
  for slice in 0..=8 {
    color = if slice == 8 { "#b9783f" } else { "#74452a" }
    paint_wall_slice(brush, maze, Vector { z: wall_height * F64(slice) / 8.0 }, color)
  }
}

fn paint_wall_slice(brush: Brush, maze: Maze, offset: Vector, color: Str) {
  pen = brush.pen
  brush.on_level(offset)
  pen.begin_path()
  pen.rect(0, 0, maze.columns * 100, maze.rows * 100)
  for wall in maze.walls {
    (square, columns, rows) = match wall {
      :east_of(square) => (square, 0, 1)
      :south_of(square) => (square, 1, 0)
    }

    // Both kinds of wall end at the square's southeast corner.
    pen.move_to((square.column + 1) * 100, (square.row + 1) * 100)
    pen.line_to((square.column + 1 - columns) * 100, (square.row + 1 - rows) * 100)
  }

  brush.stroke(color, 2.0 * wall_reach)
}
