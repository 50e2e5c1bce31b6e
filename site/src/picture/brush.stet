// Small drawing helpers, which work in the room's coordinates.
import browser
import math { tau }
import ./camera { Camera, Vector }

pub const ink = "#23202e"
pub const faint_ink = "rgb(35 32 46 / 0.5)"
pub const solid_line: List<F64> = []

pub data Brush { pen: CanvasRenderingContext2D, camera: Camera }

// Makes the pen draw on a flat surface. (0, 0) is at `center`, 100 along x reaches the tip of
// `right`, and 100 along y reaches the tip of `down`. Hundredths keep font sizes above the
// browser's minimum.
pub fn Brush.on_surface(self, center: Vector, right: Vector, down: Vector) {
  (origin, x, y) = (@camera.pixel(center), @camera.span(right), @camera.span(down))
  @pen.set_transform(x.x / 100.0, x.y / 100.0, y.x / 100.0, y.y / 100.0, origin.x, origin.y)
}

// The same for a level surface, on which a square is 100 wide.
pub fn Brush.on_level(self, center: Vector) {
  @on_surface(center, Vector { x: 1.0 }, Vector { y: -1.0 })
}

pub fn Brush.fill(self, color: Str) {
  @pen.fill_style = color
  @pen.fill()
}

pub fn Brush.stroke(self, color: Str, width: F64) {
  @pen.stroke_style = color
  @pen.line_width = width
  @pen.line_cap = :round
  @pen.line_join = :round
  @pen.stroke()
}

// Begins a path with a rounded rectangle.
pub fn Brush.slab(self, left: F64, top: F64, right: F64, bottom: F64, radius: F64) {
  @pen.begin_path()
  @pen.arc(right - radius, bottom - radius, radius, 0, tau * 0.25)
  @pen.arc(left + radius, bottom - radius, radius, tau * 0.25, tau * 0.5)
  @pen.arc(left + radius, top + radius, radius, tau * 0.5, tau * 0.75)
  @pen.arc(right - radius, top + radius, radius, tau * 0.75, tau)
  @pen.close_path()
}

// Begins a path with a rounded square about the origin.
pub fn Brush.tile(self, size: F64, radius: F64) {
  @slab(-size / 2.0, -size / 2.0, size / 2.0, size / 2.0, radius)
}

// Begins a path with a circle about the origin.
pub fn Brush.disc(self, radius: F64) {
  @pen.begin_path()
  @pen.arc(0, 0, radius, 0, tau)
}

// Writes a line of capitals that's centered on (0, y).
pub fn Brush.write(self, text: Str, size: F64, color: Str, y: F64 = 0.0) {
  @pen.font = "700 {size}px Rockwell, 'Roboto Slab', Georgia, 'DejaVu Serif', serif"
  @pen.text_align = :center
  @pen.fill_style = color
  @pen.fill_text(text, 0, y + size * 0.35)
}
