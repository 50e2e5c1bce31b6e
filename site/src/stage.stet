// The canvas, which is repainted for as long as something on it is moving.
import browser
import math { pi }
import ./picture/brush { Brush }
import ./picture/camera { Camera }
import ./picture/cube { paint_die }
import ./picture/marks { paint_choices, paint_track }
import ./picture/motion { Motion }
import ./picture/scenery { paint_floor, paint_walls }
import ./picture/solid { Solid }
import ./session

const wobble_seconds = 0.3

var motion = Motion.resting(session.game.route)

live camera = Camera.framing(session.game.route.board.maze)

task animate {
  restart on session.game.route, session.game.labels, session.refused

  await next_draw()
  pen = document.element("canvas#board").get_context("2d") else return
  is_calm = Window.matches_media("(prefers-reduced-motion: reduce)")
  if is_calm { @motion = Motion.resting(session.game.route) }
  var elapsed = if is_calm { wobble_seconds } else { 0.0 }
  var last_frame = await Window.next_frame(), seconds = 0.016
  loop {
    @motion.advance(session.game.route, seconds)
    elapsed += seconds
    paint(Brush { pen, camera: @camera }, elapsed)
    if elapsed >= wobble_seconds and @motion.is_resting(session.game.route) { return }
    now = await Window.next_frame()

    // A hidden tab gets no frames, so a long gap counts as a short one.
    seconds = min(now - last_frame, 100.0) / 1000.0
    last_frame = now
  }
}

// `elapsed` is the seconds since the player last did something.
fn paint(brush: Brush, elapsed: F64) {
  game = session.game
  brush.pen.reset_transform()
  brush.pen.clear_rect(0, 0, @camera.size.x, @camera.size.y)
  paint_floor(brush, game.route.board)
  paint_track(brush, game, @motion.landed(game.route))
  paint_walls(brush, game.route.board.maze)
  if @motion.is_resting(game.route) { paint_choices(brush, game) }
  paint_die(brush, wobbled(@motion.solid(), elapsed), game.labels)
}

// After a refused roll, the die leans that way and falls back.
fn wobbled(solid: Solid, elapsed: F64) -> Solid {
  refused = session.refused else return solid
  if elapsed >= wobble_seconds or not @motion.is_resting(session.game.route) { return solid }
  solid.tipped(refused.direction, 0.12 * (pi * elapsed / wobble_seconds).sin())
}

pub view Stage() {
  <canvas
    id="board"
    width="{@camera.size.x}"
    height="{@camera.size.y}"
    tabindex="0"
    role="img"
    aria-label="The board"
  ></canvas>
}
