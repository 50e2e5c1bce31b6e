import test_tabs { BrowserTab, css, open_blank_tab, open_tab }
import ./picture/camera { Vector }
import ./player { die_of, par_die }

with test_tabs

// A square of paper in the room: the way that its printed side faces, and the ways that were right
// and down on the screen.
data Flap { normal: Vector, right: Vector, down: Vector }

// The flap that's one tile across the screen from this one, once it's folded away from the viewer.
fn Flap.neighbor(self, columns: Int, rows: Int) -> Flap? {
  inward = @normal.times(-1.0)
  match (columns, rows) {
    (1, 0) => Flap { ..self, normal: @right, right: inward }
    (-1, 0) => Flap { ..self, normal: @right.times(-1.0), right: @normal }
    (0, 1) => Flap { ..self, normal: @down, down: inward }
    (0, -1) => Flap { ..self, normal: @down.times(-1.0), down: @normal }
    else => none
  }
}

// How many tiles across and down one face's field is from another's.
fn tiles_between(tab: BrowserTab, from: Face, to: Face) -> (Int, Int) {
  a = tab.bounding_box(css(".net input[placeholder='{from.number}']"))
  b = tab.bounding_box(css(".net input[placeholder='{to.number}']"))
  (
    ((b.x - a.x) / a.width).round().to_int_clamped(-9, 9),
    ((b.y - a.y) / a.height).round().to_int_clamped(-9, 9),
  )
}

// Folds the net up as it's laid out, with face 1 on top and reading from the south.
fn folded(tab: BrowserTab) -> Map<Face, Flap> {
  var flaps = Map<Face, Flap>()
  flaps[:one] = Flap {
    normal: Vector { z: 1.0 },
    right: Vector { x: 1.0 },
    down: Vector { y: -1.0 },
  }

  var waiting: List<Face> = [:one]
  while waiting.pop() is some(from) {
    for to in Face.all {
      if flaps.has(to) { continue }
      (columns, rows) = tiles_between(tab, from, to)
      flaps[to] = flaps[from].neighbor(columns, rows) else continue
      waiting.push(to)
    }
  }

  flaps
}

test "the net folds up into the die, and not its mirror image" {
  // The style sheet has rules for each of these windows, and Arabic reads from right to left.
  (width, height, language) = each((1280, 900, "en"), (1366, 660, "en"), (340, 700, "ar"))
  tab = open_blank_tab()
  tab.resize(width, height)
  tab.set_language(language)
  tab.visit("/")
  flaps = folded(tab)
  for face in Face.all {
    expect flaps.get(face)?.normal
      == Vector { x: F64(face.normal.x), y: F64(face.normal.y), z: F64(face.normal.z) }
  }
}

test "typing moves along the net, and then to the board" {
  tab = open_tab("/")
  tab.click("Face 1, top")
  for key in ["y", "o", "p", "l", "u", "g"] { tab.press(key) }
  expect die_of(tab) == par_die and tab.is_focused(css("#board"))
  tab.click("Wipe")
  expect die_of(tab) == "......"
}

test "Backspace works back through the faces" {
  tab = open_tab("/")
  tab.click("Face 1, top")
  for key in ["a", "b", "c", "backspace", "backspace", "backspace", "x"] { tab.press(key) }
  expect die_of(tab) == "A..X.."
}
