// The canvas.
import browser
import ./picture/brush { Brush }
import ./picture/camera { Camera }
import ./picture/cube { paint_die }
import ./picture/scenery { paint_floor, paint_walls }
import ./picture/solid { Solid }
import ./rules/game { Game }

fn paint(canvas: HTMLCanvasElement, game: Game) {
  pen = canvas.get_context("2d") else return
  board = game.route.board
  brush = Brush { pen, camera: Camera.framing(board.maze) }
  paint_floor(brush, board)
  paint_walls(brush, board.maze)
  paint_die(brush, Solid.resting(game.route.end()), game.labels)
}

pub view Stage(game: Game) {
  live size = Camera.framing(game.route.board.maze).size

  <canvas
    id="board"
    width="{@size.x}"
    height="{@size.y}"
    role="img"
    aria-label="The board"
    on.mount={paint(element, game)}
  ></canvas>
}
