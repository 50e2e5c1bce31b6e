// The canvas, which is repainted for as long as something on it is moving.
import browser
import math { pi }
import ./picture/brush { Brush }
import ./picture/camera { Camera }
import ./picture/confetti { confetti_seconds, paint_confetti }
import ./picture/cube { paint_die, paint_ghost }
import ./picture/marks { paint_choices, paint_pencil_line, paint_tiles, paint_track }
import ./picture/motion { Motion }
import ./picture/scenery { paint_floor, paint_walls }
import ./picture/solid { Solid }
import ./pointer
import ./session

const wobble_seconds = 0.3

var motion = Motion.resting(session.active_route)

// The other mode's route is on the same board, but the die never rolls from one to the other.
var drawn_mode = session.mode

// Each winning roll has its confetti once, so coming back to a win throws none.
var celebrated = 0

live camera = Camera.framing(session.active_route.board.maze)

task animate {
  restart on session.game,
    session.sketch,
    session.refused_move,
    session.is_sketching,
    session.mode,
    session.wins

  is_celebrating = @celebrated != session.wins and session.is_out and session.refused_move is none
  @celebrated = session.wins
  if @drawn_mode != session.mode { @motion = Motion.resting(session.active_route) }
  @drawn_mode = session.mode
  await next_draw()
  brush = board_brush() else return
  if Window.matches_media("(prefers-reduced-motion: reduce)") {
    @motion = Motion.resting(session.active_route)
    return paint(brush, 0.0)
  }

  var last_frame = await Window.next_frame(), seconds = 0.016, rested = 0.0
  loop {
    @motion.advance(session.active_route, seconds)
    if @motion.is_resting(session.active_route) { rested += seconds }
    paint(brush, rested)
    if is_celebrating { paint_confetti(brush, session.game, rested) }
    if rested >= if is_celebrating { confetti_seconds } else { wobble_seconds } { return }
    now = await Window.next_frame()

    // A hidden tab gets no frames, so a long gap counts as a short one.
    seconds = min(now - last_frame, 100.0) / 1000.0
    last_frame = now
  }
}

fn board_brush() -> Brush? {
  Brush { pen: try document.element("canvas#board").get_context("2d"), camera: @camera }
}

// A browser that restarts its graphics gives back an empty canvas. Starting `animate` again would
// repeat a wobble, or cut confetti short.
fn repaint() {
  if board_brush() is some(brush) { paint(brush, 0.0) }
}

// `rested` is how many seconds ago the drawn die caught up with the game.
fn paint(brush: Brush, rested: F64) {
  (game, sketch) = (session.game, session.sketch)
  landed = @motion.landed(session.active_route)
  solid = wobbled(@motion.solid(), rested)
  brush.pen.reset_transform()
  brush.pen.clear_rect(0, 0, @camera.size.x, @camera.size.y)
  paint_floor(brush, game.route.board)
  paint_walls(brush, game.route.board.maze)
  if not session.is_sketching {
    paint_pencil_line(brush, sketch, sketch.steps.size)
    paint_track(brush, game, landed)
    if @motion.is_resting(game.route) { paint_choices(brush, game) }
    paint_die(brush, solid, game.labels)
  } else if sketch.steps.is_empty() {
    paint_die(brush, solid, game.labels)
  } else {
    paint_pencil_line(brush, sketch, landed)
    paint_tiles(brush, sketch, game.labels, landed)
    paint_ghost(brush, solid, game.labels)
  }
}

// After a refused roll, the die leans that way and falls back.
fn wobbled(solid: Solid, rested: F64) -> Solid {
  refused = session.refused_move else return solid
  solid.tipped(refused.direction, 0.12 * (pi * min(1.0, rested / wobble_seconds)).sin())
}

pub view Stage() {
  <canvas
    id="board"
    width="{@camera.size.x}"
    height="{@camera.size.y}"
    tabindex="0"
    role="img"
    aria-label="The board"
    aria-describedby="surroundings"
    on.mount={element.on_contextrestored(_ => repaint())}
    on.pointerdown={pointer.press(event, @camera)}
    on.pointermove={pointer.follow(event, @camera)}
    on.pointerup={pointer.release()}
    on.pointercancel={pointer.release()}
  ></canvas>
}
