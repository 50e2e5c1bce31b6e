// Paints the die.
import browser
import ../rules/die { Face }
import ../rules/labels { Labels, letter_text }
import ./brush { Brush, faint_ink, ink, solid_line }
import ./camera { Vector, faces_viewer }
import ./solid { Solid, die_size }

// Opposite faces are two shades of one color, as a reminder that they can't follow each other.
pub table face_color(face: Face) -> Literal {
  :one   => "#ff9478"
  :six   => "#ffd2c6"
  :two   => "#6fbdf5"
  :five  => "#c6e5fc"
  :three => "#f7c231"
  :four  => "#fdeba6"
}

const light = Vector { x: -0.2, y: -0.35, z: 0.91 }

pub fn paint_die(brush: Brush, solid: Solid, labels: Labels) {
  paint_shadow(brush, solid)
  visible = visible_faces(solid)

  // Outlining every face first leaves a line round only the outside of the die.
  for face in visible {
    on_face(brush, solid, face)
    brush.tile(100.0, 1.0)
    brush.pen.reset_transform()
    brush.stroke(ink, brush.camera.unit * 0.04)
  }

  for face in visible { paint_face(brush, solid, face, letter_text(labels.on(face))) }
}

// The die as it would lie at the end of a sketch: pale, and outlined in pencil.
pub fn paint_ghost(brush: Brush, solid: Solid, labels: Labels) {
  for face in visible_faces(solid) {
    paint_face(brush, solid, face, letter_text(labels.on(face)))
    brush.fill("rgb(255 253 247 / 0.35)")
    brush.pen.set_line_dash([11.0, 9.0])
    brush.stroke(ink, 3.0)
    brush.pen.set_line_dash(solid_line)
  }
}

fn visible_faces(solid: Solid) -> List<Face> {
  Face.all.filter(face => faces_viewer(solid.normal(face)))
}

fn on_face(brush: Brush, solid: Solid, face: Face) {
  (normal, foot) = (solid.normal(face), solid.foot(face))
  center = solid.center.plus(normal.times(die_size / 2.0))
  brush.on_surface(center, normal.cross(foot).times(die_size), foot.times(die_size))
}

fn paint_face(brush: Brush, solid: Solid, face: Face, letter: Str) {
  on_face(brush, solid, face)
  brush.tile(100.0, 1.0)
  brush.fill("#fffdf7")
  brush.tile(88.0, 14.0)
  brush.fill(face_color(face))
  if letter.is_empty() {
    brush.write("{face.number}", 44.0, faint_ink)
  } else {
    brush.write(letter, 64.0, ink, y: -4.0)

    // The underline tells an N from a Z when the die has turned it sideways.
    brush.pen.fill_rect(-16, 29, 32, 4)
  }

  brush.tile(100.0, 1.0)
  brush.fill("rgb(40 25 60 / {0.3 * max(0.0, 0.91 - solid.normal(face).dot(light))})")
}

fn paint_shadow(brush: Brush, solid: Solid) {
  brush.on_level(Vector { x: solid.center.x + 0.04, y: solid.center.y - 0.04 })
  for spread in 0..4 {
    brush.tile(die_size * 100.0 + F64(spread) * 4.0, 8.0 + F64(spread) * 3.0)
    brush.fill("rgb(60 35 10 / 0.08)")
  }
}
