// The canvas, which is repainted for as long as something on it is moving.
import browser
import math { pi }
import ./picture/brush { Brush }
import ./picture/camera { Camera }
import ./picture/confetti { confetti_seconds, paint_confetti }
import ./picture/cube { paint_die, paint_ghost }
import ./picture/marks { paint_choices, paint_pencil_line, paint_tiles, paint_track }
import ./picture/motion { Motion }
import ./picture/scenery { paint_floor, paint_walls }
import ./picture/solid { Solid }
import ./pointer
import ./rules/compass { Direction }
import ./session

const wobble_seconds = 0.3

// What plays once the drawn die has caught up with the game.
type Flourish = nothing | wobble(Direction) | confetti

table duration(flourish: Flourish) -> F64 {
  :nothing   => 0.0
  :wobble(_) => wobble_seconds
  :confetti  => confetti_seconds
}

var motion = Motion.resting(session.active_route)

// How many of the session's wins have had their turn for confetti.
var celebrated = 0

live camera = Camera.framing(session.active_route.board.maze)

// The die never rolls from one board to another, or from one mode's route to the other's.
task place_die {
  restart on session.puzzle_id, session.mode

  skip_rolling()
}

fn skip_rolling() { @motion = Motion.resting(session.active_route) }

// Each winning roll has its confetti once, so coming back to a win throws none.
fn take_flourish() -> Flourish {
  is_new_win = @celebrated != session.wins
  @celebrated = session.wins
  if session.refused_move is some(refused) { return :wobble(refused.direction) }
  if is_new_win and session.is_out { :confetti } else { :nothing }
}

task animate {
  restart on session.game,
    session.sketch,
    session.refused_move,
    session.is_sketching,
    session.mode,
    session.wins

  flourish = take_flourish()
  await next_draw()
  brush = board_brush() else return
  if Window.matches_media("(prefers-reduced-motion: reduce)") {
    skip_rolling()
    return paint(brush, @motion.solid())
  }

  var last_frame = await Window.next_frame(), seconds = 0.016, played = 0.0
  loop {
    @motion.advance(session.active_route, seconds)
    if @motion.is_resting(session.active_route) { played += seconds }
    paint_frame(brush, flourish, played)
    if played > duration(flourish) { return }
    now = await Window.next_frame()

    // A hidden tab gets no frames, so a long gap counts as a short one.
    seconds = min(now - last_frame, 100.0) / 1000.0
    last_frame = now
  }
}

fn board_brush() -> Brush? {
  Brush { pen: try document.element("canvas#board").get_context("2d"), camera: @camera }
}

// A browser that restarts its graphics gives back an empty canvas. Starting `animate` again would
// repeat a wobble, or cut confetti short. If either is playing, its next frame covers this one.
fn repaint() {
  if board_brush() is some(brush) { paint(brush, @motion.solid()) }
}

// `played` is how many seconds of the flourish have gone by.
fn paint_frame(brush: Brush, flourish: Flourish, played: F64) {
  solid = @motion.solid()
  paint(brush, if flourish is :wobble(toward) { wobbled(solid, toward, played) } else { solid })
  if flourish == :confetti { paint_confetti(brush, session.game, played) }
}

// Paints the board, with the die standing as `solid` does.
fn paint(brush: Brush, solid: Solid) {
  (game, sketch) = (session.game, session.sketch)
  landed = @motion.landed(session.active_route)
  brush.pen.reset_transform()
  brush.pen.clear_rect(0, 0, @camera.size.x, @camera.size.y)
  paint_floor(brush, game.route.board)
  paint_walls(brush, game.route.board.maze)
  if not session.is_sketching {
    paint_pencil_line(brush, sketch, sketch.steps.size)
    paint_track(brush, game, landed)
    if @motion.is_resting(game.route) { paint_choices(brush, game) }
    paint_die(brush, solid, game.labels)
  } else if sketch.steps.is_empty() {
    paint_die(brush, solid, game.labels)
  } else {
    paint_pencil_line(brush, sketch, landed)
    paint_tiles(brush, sketch, game.labels, landed)
    paint_ghost(brush, solid, game.labels)
  }
}

// After a refused roll, the die leans that way and falls back.
fn wobbled(solid: Solid, toward: Direction, played: F64) -> Solid {
  solid.tipped(toward, 0.12 * (pi * min(1.0, played / wobble_seconds)).sin())
}

pub view Stage() {
  <canvas
    id="board"
    width="{@camera.size.x}"
    height="{@camera.size.y}"
    tabindex="0"
    role="img"
    aria-label="The board"
    aria-describedby="surroundings"
    on.mount={element.on_contextrestored(_ => repaint())}
    on.pointerdown={pointer.press(event, @camera)}
    on.pointermove={pointer.follow(event, @camera)}
    on.pointerup={pointer.release()}
    on.pointercancel={pointer.release()}
  ></canvas>
}
