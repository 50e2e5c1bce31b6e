// Paints what the player has done on the board, and what they could do next.
import browser
import ../rules/compass { Direction }
import ../rules/game { Game }
import ../rules/labels { Labels, letter_text }
import ../rules/route { Route }
import ./brush { Brush, faint_ink, ink, solid_line }
import ./camera { Vector, center_of }
import ./cube { face_color }

// Begins a path through the middle of each square, as far as the given roll.
fn trace_route(brush: Brush, route: Route, rolls: Int) {
  brush.on_level(Vector {})
  brush.pen.begin_path()
  for roll in 0..=rolls {
    center = center_of(route.place_after(roll).square)
    brush.pen.line_to(center.x * 100.0, -center.y * 100.0)
  }
}

// The die's track, with a tile wherever a letter came up.
pub fn paint_track(brush: Brush, game: Game, rolls: Int) {
  trace_route(brush, game.route, rolls)
  brush.stroke("rgb(120 85 40 / 0.3)", 11.0)
  paint_tiles(brush, game.route, game.labels, rolls)
}

pub fn paint_pencil_line(brush: Brush, sketch: Route, rolls: Int) {
  trace_route(brush, sketch, rolls)
  brush.pen.set_line_dash([5.0, 8.0])
  brush.stroke("rgb(70 66 84 / 0.6)", 3.0)
  brush.pen.set_line_dash(solid_line)
}

// On each square, the face that lands on top there.
pub fn paint_tiles(brush: Brush, route: Route, labels: Labels, rolls: Int) {
  for step in route.steps[..rolls] {
    face = step.place.pose.top
    brush.on_level(center_of(step.place.square))
    brush.tile(42.0, 9.0)
    brush.fill(face_color(face))
    brush.stroke(ink, 1.5)
    if labels.on(face) is some(letter) {
      brush.write(letter_text(letter), 29.0, ink)
    } else {
      brush.write("{face.number}", 22.0, faint_ink)
    }
  }
}

// Beside the die, the letter that each roll would bring up. One that would be refused is struck
// out.
pub fn paint_choices(brush: Brush, game: Game) {
  if not game.labels.is_complete() or game.is_won() { return }
  for direction in Direction.all {
    place = game.route.peek(direction) else continue
    is_allowed = game.can_roll(direction)
    brush.on_level(center_of(place.square))
    if game.route.steps.any(step => step.place.square == place.square) {
      // The middle of this square already has a tile.
      brush.pen.translate(27, -27)
      brush.pen.scale(0.75, 0.75)
    }

    brush.disc(20.0)
    brush.fill(if is_allowed { face_color(place.pose.top) } else { "#e9e2d2" })
    brush.stroke(if is_allowed { "#14875a" } else { "#b8ad95" }, if is_allowed { 4.0 } else { 1.5 })
    brush.write(
      letter_text(game.labels.on(place.pose.top)),
      25.0,
      if is_allowed { ink } else { "#8c826c" },
    )
    if not is_allowed { strike_out(brush) }
  }
}

fn strike_out(brush: Brush) {
  brush.pen.begin_path()
  brush.pen.move_to(-14, 14)
  brush.pen.line_to(14, -14)
  brush.stroke("rgb(200 70 50 / 0.75)", 2.2)
}
