// The die's letters, thrown in the air when it gets out.
import browser
import random
import ../rules/die { Face }
import ../rules/game { Game }
import ../rules/labels { letter_text }
import ./brush { Brush, ink }
import ./camera { Vector, center_of }
import ./cube { face_color }

pub const confetti_seconds = 2.2

// The same seed throws the same pieces in every frame, so each one's place follows from the time.
pub fn paint_confetti(brush: Brush, game: Game, seconds: F64) {
  if seconds <= 0.0 or seconds >= confetti_seconds { return }
  (maze, exit) = (game.route.board.maze, center_of(game.route.board.exit))
  var rng = random.new(1)
  brush.pen.global_alpha = min(1.0, 2.0 * (confetti_seconds - seconds))
  for piece in 0..48 {
    face = Face.all[piece % 6]
    target = Vector { x: F64(maze.columns) * rng.float(), y: -F64(maze.rows) * rng.float() }
    flight = min(1.0, seconds / (0.7 + 0.7 * rng.float()))
    ground = exit.times(1.0 - flight).plus(target.times(flight))
    brush.on_level(Vector { ..ground, z: 7.0 * flight * (1.0 - flight) })
    brush.pen.rotate(12.0 * (rng.float() - 0.5) * flight)
    brush.tile(26.0, 6.0)
    brush.fill(face_color(face))
    brush.stroke(ink, 1.0)
    brush.write(letter_text(game.labels.on(face)), 18.0, ink)
  }

  brush.pen.global_alpha = 1.0
}
