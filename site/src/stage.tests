import codec
import test_tabs { BrowserTab, TestColor, css, open_tab, wait }
import time { Date }
import ./picture/camera { Vector, center_of }
import ./picture/cube { face_color }
import ./picture/solid { die_size }
import ./player {
  monday, open_still, open_still_with_die, open_with_die, par_die, par_route, record_of, steer,
  sunday, wednesday, write_die,
}
import ./rules/board { Board }
import ./rules/compass { Spin }
import ./rules/daily { puzzle_for }
import ./rules/die { Face }
import ./rules/fixtures { at }
import ./rules/maze { Maze, Square }

with test_tabs

const monday_maze = Maze { columns: 5, rows: 5 }

// Where a point of a board is in the canvas's element.
fn on_screen(tab: BrowserTab, point: Vector, maze: Maze = monday_maze) -> (F64, F64) {
  framing = Camera.framing(maze)
  scale = tab.bounding_box(css("#board")).width / framing.size.x
  (framing.pixel(point).x * scale, framing.pixel(point).y * scale)
}

fn color_of(tab: BrowserTab, point: Vector, maze: Maze = monday_maze) -> Text {
  (x, y) = on_screen(tab, point, maze: maze)
  color = tab.color_at(css("#board"), x, y)
  "#{color.r.hex(2)}{color.g.hex(2)}{color.b.hex(2)}"
}

// These look to one side of the letter.
fn mark_color(tab: BrowserTab, column: Int, row: Int) -> Text {
  color_of(tab, center_of(at(column, row)).plus(Vector { x: -0.155 }))
}

fn top_color(tab: BrowserTab, column: Int, row: Int) -> Text {
  color_of(tab, center_of(at(column, row)).plus(Vector { x: -0.21, y: 0.21, z: die_size }))
}

test "the picture shows the face on top, the track, and which rolls are allowed" {
  tab = open_with_die(par_die)
  wait(1s)
  expect top_color(tab, 3, 0) == face_color(:one)
  steer(tab, "DD")
  wait(1s)
  expect top_color(tab, 3, 2) == face_color(:six)
  expect mark_color(tab, 3, 1) == face_color(:five)

  // UGL begins a word, but UGO and UGP don't.
  expect mark_color(tab, 2, 2) == face_color(:three)
  expect mark_color(tab, 4, 2) == "#e9e2d2" and mark_color(tab, 3, 3) == "#e9e2d2"

  tab.click("Restart")
  wait(1s)
  expect top_color(tab, 3, 0) == face_color(:one) and mark_color(tab, 3, 2) == "#f3e7cc"
}

test "a disc takes a spin into account, and there's none behind a wall or once the die is out" {
  tab = open_still_with_die(par_die)
  steer(tab, "DDLLDL")
  wait(100ms)

  // Without the spinner here, face 6 would come up to the south. A wall is to the north.
  expect mark_color(tab, 0, 4) == face_color(:two) and mark_color(tab, 0, 2) == "#fbf3e0"
  steer(tab, "D")
  wait(100ms)
  expect mark_color(tab, 1, 4) == "#f3e7cc"
}

test "walls and the exit are drawn where they are" {
  tab = open_with_die(par_die)
  wait(1s)
  expect color_of(tab, Vector { x: 2.5, y: -1.0, z: 0.13 }) == "#b9783f"
  expect color_of(tab, Vector { x: 3.0, y: -4.5, z: 0.13 }) == "#b9783f"
  expect color_of(tab, Vector { x: 1.5, y: -1.0, z: 0.13 }) == "#f3e7cc"
  expect color_of(tab, Vector { x: 0.5, y: -4.25 }) == "#1f9d6b"
}

fn point_to(tab: BrowserTab, point: Vector) {
  (x, y) = on_screen(tab, point)
  tab.point_at(css("#board"), x, y)
}

fn click_square(tab: BrowserTab, column: Int, row: Int) {
  point_to(tab, center_of(at(column, row)))
  tab.pointer_down()
  tab.pointer_up()
}

test "a click rolls the die in a straight line, as far as it can spell" {
  tab = open_with_die(par_die)
  click_square(tab, 1, 3)
  expect record_of(tab).is_empty()
  click_square(tab, 3, 4)
  expect record_of(tab) == ["UG"]

  // The pointer does nothing once its button is up.
  point_to(tab, center_of(at(1, 2)))
  expect record_of(tab) == ["UG"]
}

test "a right click doesn't roll the die" {
  tab = open_with_die(par_die)
  steer(tab, "DDLL")
  point_to(tab, center_of(at(1, 3)))
  tab.right_click(css("#board"))
  expect record_of(tab) == ["UGLY"]
  click_square(tab, 1, 3)
  expect record_of(tab) == ["UGLY", "P"]
}

// Clicks a point of the board with a hand that shakes by a pixel, and says whether the board moved
// under it.
fn click_shakily(tab: BrowserTab, point: Vector) -> Bool {
  before = tab.bounding_box(css("#board"))
  (x, y) = on_screen(tab, point)
  tab.point_at(css("#board"), x, y)
  tab.pointer_down()
  after = tab.bounding_box(css("#board"))
  tab.point_at(css("#board"), before.x + x - after.x + 1.0, before.y + y - after.y)
  tab.pointer_up()
  after != before
}

// In this window the rack has room for eleven tiles, and a second row makes the board smaller.
fn open_with_full_rack(route: Str) -> BrowserTab {
  tab = open_still()
  tab.resize(920, 640)
  steer(tab, route)
  tab
}

test "a click that shrinks the board is still one move" {
  tab = open_with_full_rack("LRDDDLLUUUL")
  expect click_shakily(tab, center_of(at(1, 0)).plus(Vector { x: 0.3, y: -0.3 }))
  expect tab.count(css(".rack input")) == 12
}

test "a click ends on the square that was clicked, wherever that is when the board shrinks" {
  set_time_limit(120s)
  (route, square) = each(
    ("LRLRLRLRLRL", at(3, 0)),
    ("DUDUDUDUDDD", at(3, 4)),
    ("DUDUDUDDDLL", at(0, 3)),
    ("LRLRLRLRDDD", at(4, 3)),
  )
  tab = open_with_full_rack(route)
  for (x, y) in [(-0.3, -0.3), (-0.3, 0.1), (0.3, -0.3), (0.3, 0.1)] {
    expect click_shakily(tab, center_of(square).plus(Vector { x, y }))
    expect tab.count(css(".rack input")) == 12
    expect tab.has_text(
      css("#surroundings"),
      "The die is at column {square.column + 1}, row {square.row + 1}",
    )
    tab.click("Undo")
  }
}

test "a drag goes on by the board as it's now drawn, once that has shrunk" {
  tab = open_with_full_rack("DUDUDUDUDDD")
  point_to(tab, center_of(at(2, 3)))
  tab.pointer_down()
  for square in [at(1, 3), at(1, 2)] { point_to(tab, center_of(square)) }
  expect tab.count(css(".rack input")) == 14
  expect tab.has_text(css("#surroundings"), "The die is at column 2, row 3.")
}

test "a click finds its square on a board of another size" {
  tab = open_tab("/")
  tab.click(sunday)
  (x, y) = on_screen(tab, center_of(at(4, 5)), maze: board_of_february(28).maze)
  tab.point_at(css("#board"), x, y)
  tab.pointer_down()
  expect tab.has_text(css("#surroundings"), "The die is at column 5, row 6.")
}

test "the die can be dragged by its top, which is drawn over the square behind" {
  tab = open_with_die(par_die)
  steer(tab, "DD")
  grip = Vector { y: 0.25, z: die_size }
  point_to(tab, center_of(at(3, 2)).plus(grip))
  tab.pointer_down()
  for square in [at(2, 2), at(1, 2), at(1, 3), at(0, 3), at(0, 4)] {
    point_to(tab, center_of(square).plus(grip))
  }

  expect record_of(tab) == ["UGLY", "POP"]
}

test "a finger draws in pencil until the touch is canceled" {
  tab = open_tab("/")
  (x, y) = on_screen(tab, center_of(at(3, 1)))
  (_, lower) = on_screen(tab, center_of(at(3, 2)))
  tab.finger_down(css("#board"), x, y)
  tab.finger_move(css("#board"), x, lower)
  tab.cancel_touch()
  point_to(tab, center_of(at(2, 2)))
  wait(1s)
  expect tab.count(css(".rack input")) == 2 and mark_color(tab, 3, 1) == face_color(:five)
}

test "with reduced motion, the die is in its place at once" {
  tab = open_still_with_die(par_die)
  steer(tab, "DD")
  wait(40ms)
  expect top_color(tab, 3, 2) == face_color(:six)
}

test "after a refused roll, the die leans and falls back" {
  tab = open_with_die(par_die)
  wait(1s)
  upright = look_of(tab, at(3, 0), :top)
  for _ in 0..2 {
    steer(tab, "U")
    wait(150ms)
    expect look_of(tab, at(3, 0), :top) != upright
    wait(300ms)
    expect look_of(tab, at(3, 0), :top) == upright
  }
}

test "the confetti clears away" {
  tab = open_with_die(par_die)
  steer(tab, "DDLLDLD")
  wait(5s)
  expect top_color(tab, 0, 4) == face_color(:two)
  expect [at(0, 0), at(2, 0), at(4, 0), at(4, 2), at(2, 4), at(4, 4)].all(
    it => color_of(tab, center_of(it)) == "#fbf3e0"
  )
}

fn colors_across(tab: BrowserTab) -> List<TestColor> {
  width = tab.bounding_box(css("#board")).width
  List.filled_by(30, i => tab.color_at(css("#board"), width * F64(i + 5) / 40.0, width * 0.4))
}

// Once the die is at rest, confetti is all that changes in the picture.
fn has_confetti(tab: BrowserTab) -> Bool {
  expect tab.is_visible("Out in 7!")
  wait(1.5s)
  early = colors_across(tab)
  wait(2.5s)
  early != colors_across(tab)
}

fn open_lettered_at_ten_frames() -> BrowserTab {
  tab = open_with_die(par_die)
  tab.set_frame_rate(10)
  tab
}

test "confetti falls after the roll that gets the die out, and not on coming back to the win" {
  set_time_limit(120s)
  tab = open_lettered_at_ten_frames()
  steer(tab, par_route)
  expect has_confetti(tab)
  tab.reload()
  expect not has_confetti(tab)
  for (away, back) in [(sunday, monday), ("Challenge", "Free play")] {
    for label in [away, back] { tab.click(label) }
    expect not has_confetti(tab)
  }

  tab.click("Undo")
  steer(tab, "D")
  expect has_confetti(tab)
}

test "a sketch that's rolled out has confetti once, even if the player leaves while it falls" {
  set_time_limit(120s)
  tab = open_lettered_at_ten_frames()
  for label in ["Show a route", "Roll the sketch"] { tab.click(label) }
  wait(2.2s)
  expect has_confetti(tab)
  for (away, back) in [("Pencil", "Roll"), ("Restart", "Bring back"), ("Challenge", "Free play")] {
    for label in ["Undo", "Roll down"] { tab.click(label) }
    wait(500ms)
    for label in [away, back] { tab.click(label) }
    expect (away, has_confetti(tab)) == (away, false)
  }
}

test "a letter that's refused doesn't cut the confetti short" {
  set_time_limit(120s)
  tab = open_lettered_at_ten_frames()
  tab.click("Challenge")
  write_die(tab, par_die)
  steer(tab, par_route)
  wait(200ms)
  tab.press_in("Face 1, top", "e")
  expect tab.count(css(".refused")) == 1 and has_confetti(tab)
}

test "a win that arrives from another tab has no confetti" {
  set_time_limit(120s)
  (watching, rolling) = (open_lettered_at_ten_frames(), open_tab("/"))
  rolling.set_frame_rate(10)
  steer(rolling, par_route)
  expect not has_confetti(watching)
}

test "a clockwise spinner's arrows point clockwise" {
  tab = open_with_die(par_die)
  wait(1s)

  // One arrowhead spreads just short of three o'clock. Drawn the other way, it would be at nine.
  center = center_of(at(0, 1))
  expect color_of(tab, center.plus(Vector { x: 0.25, y: 0.01 })) == "#6f4bc4"
  expect color_of(tab, center.plus(Vector { x: -0.25, y: 0.01 })) == "#e3d7fa"
}

fn board_of_february(day: Int) -> Board {
  puzzle_for(:daily(Date.of(2027, 2, day) else panic("that isn't a date"))).board()
}

// Reads a spinner's way from whether an arrowhead spreads at three o'clock or at nine.
fn drawn_spin(tab: BrowserTab, center: Vector, maze: Maze) -> Spin? {
  at_three = color_of(tab, center.plus(Vector { x: 0.25, y: 0.01 }), maze: maze)
  at_nine = color_of(tab, center.plus(Vector { x: -0.25, y: 0.01 }), maze: maze)
  match (at_three[..], at_nine[..]) {
    ("#6f4bc4", "#e3d7fa") => :clockwise
    ("#e3d7fa", "#6f4bc4") => :counterclockwise
    else => none
  }
}

// The page sets its own puzzle, so this also shows that a browser gets the board that's pinned.
test "every wall, spinner and exit is drawn as the rules have it, and nothing else looks like one" {
  set_time_limit(120s)
  (label, day) = each((wednesday, 24), (sunday, 28))
  board = board_of_february(day)
  expect board.spinners.values().has(:clockwise) and board.spinners.values().has(:counterclockwise)
  tab = open_tab("/")
  tab.click(label)
  wait(1s)
  for square in board.maze.squares() {
    center = center_of(square)

    // The south wall is read near its end, where the die can't hide it.
    east = color_of(tab, center.plus(Vector { x: 0.5, z: 0.13 }), maze: board.maze)
    south = color_of(tab, center.plus(Vector { x: 0.38, y: -0.5, z: 0.13 }), maze: board.maze)
    floor = color_of(tab, center.plus(Vector { y: 0.25 }), maze: board.maze)
    expect (square, east == "#b9783f") == (square, not board.maze.is_open(square, :east))
    expect (square, south == "#b9783f") == (square, not board.maze.is_open(square, :south))
    expect (square, floor == "#1f9d6b") == (square, square == board.exit)
    expect (square, drawn_spin(tab, center, board.maze)) == (square, board.spinners.get(square))
  }
}

// Whether there's ink to the left of a point, and to its right, within `reach` squares.
fn ink_beside(tab: BrowserTab, point: Vector, reach: F64) -> (Bool, Bool) {
  inked = List.filled_by(21, i => {
    (x, y) = on_screen(tab, point.plus(Vector { x: reach * F64(i - 10) / 10.0 }))
    tab.color_at(css("#board"), x, y).r < 110
  })

  (inked[..10].has(true), inked[12..].has(true))
}

// Above its foot, an L has ink only on its left, whatever the font.
test "letters are drawn the right way round, on the die and on its choices" {
  tab = open_with_die("LPLOUG")
  wait(1s)
  expect ink_beside(tab, center_of(at(3, 0)).plus(Vector { y: 0.07, z: die_size }), 0.2)
    == (true, false)
  steer(tab, "DD")
  wait(1s)
  expect ink_beside(tab, center_of(at(2, 2)).plus(Vector { y: 0.03 }), 0.12) == (true, false)
}

// The sides of a resting die that can be seen, and how much shade is laid over each.
table Side | shade: F64 {
  top      | 0.0
  front    | 0.168
  right    | 0.333
}

// `across` and `along` run from -0.5 to 0.5 over the side.
fn pixel_on(tab: BrowserTab, square: Square, side: Side, across: F64, along: F64) -> TestColor {
  offset = match side {
    :top => Vector { x: across, y: along, z: 1.0 }
    :front => Vector { x: across, y: -0.5, z: 0.5 + along }
    :right => Vector { x: 0.5, y: across, z: 0.5 + along }
  }

  (x, y) = on_screen(tab, center_of(square).plus(offset.times(die_size)))
  tab.color_at(css("#board"), x, y)
}

fn look_of(tab: BrowserTab, square: Square, side: Side) -> List<TestColor> {
  spots = [-0.2, -0.12, -0.04, 0.04, 0.12, 0.2]
  spots.flat_map(across => spots.map(along => pixel_on(tab, square, side, across, along)))
}

// Whose color is in a corner of the side, under its shade and under a sketched die's pale `wash`.
fn faces_colored_like(tab: BrowserTab, square: Square, side: Side, wash: F64) -> List<Face> {
  pixel = pixel_on(tab, square, side, 0.36, 0.34)
  channels = [(pixel.r, 40.0, 255.0), (pixel.g, 25.0, 253.0), (pixel.b, 60.0, 247.0)]
  Face.all.filter(face => {
    own = codec.from_hex(face_color(face)[1..]) else panic("that isn't a color")
    for i, (found, shade, paper) in channels {
      shaded = F64(own[i]) * (1.0 - side.shade) + shade * side.shade
      if (F64(found) - (shaded * (1.0 - wash) + paper * wash)).abs() > 3.0 { return false }
    }

    true
  })
}

fn draw_die(tab: BrowserTab, letters: Str, tool: Str, route: Str) {
  write_die(tab, letters)
  tab.click(tool)
  if tab.is_enabled("Restart") { tab.click("Restart") }
  steer(tab, route)
  wait(100ms)
}

// Fonts differ, so a letter is known by how that side looks when every face has that letter.
test "the drawn die has the right letter and color on each side, rolled or sketched" {
  set_time_limit(120s)
  (tool, route, square, letters, faces) = each(
    ("Roll", "", at(3, 0), "YPL", [Face.one, :two, :three]),
    ("Roll", "D", at(3, 1), "UYL", [Face.five, :one, :three]),
    ("Roll", "L", at(2, 0), "LPG", [Face.three, :two, :six]),
    ("Pencil", "DLLL", at(0, 1), "OUG", [Face.four, :five, :six]),
  )
  tab = open_still()
  samples = par_die.bytes.map(letter => {
    draw_die(tab, "{Char(letter)}".repeat(6), tool, route)
    (letter, Side.all.map(side => look_of(tab, square, side)))
  })

  draw_die(tab, par_die, tool, route)
  wash = if tool == "Pencil" { 0.35 } else { 0.0 }
  for i, side in Side.all {
    look = look_of(tab, square, side)
    alike = samples.filter(((_, looks)) => looks[i] == look).map(((letter, _)) => letter)
    expect (side, alike.utf8_lossy()) == (side, Text(letters[i..i + 1]))
    expect (side, faces_colored_like(tab, square, side, wash)) == (side, [faces[i]])
  }
}

test "a sketch that another tab draws shows on the board, while this one has the die in hand" {
  (rolling, sketching) = (open_with_die(par_die), open_tab("/"))
  steer(rolling, "D")
  wait(1s)
  line = List.filled_by(13, i => center_of(at(3, 0)).plus(Vector { x: 0.55 + 0.01 * F64(i) }))
  expect line.all(point => color_of(rolling, point) == "#fbf3e0")
  sketching.click("Pencil")
  steer(sketching, "R")
  wait(1s)
  expect line.any(point => color_of(rolling, point) != "#fbf3e0")
}

test "a die that comes back from another day is in its place at once" {
  tab = open_with_die(par_die)
  steer(tab, "DD")
  for day in [sunday, monday] {
    wait(1s)
    tab.click(day)
  }

  wait(60ms)
  expect top_color(tab, 3, 2) == face_color(:six)
}

test "a switch of mode puts the die in its place at once" {
  tab = open_with_die(par_die)
  steer(tab, "DD")
  wait(1s)
  tab.click("Challenge")
  wait(60ms)
  expect top_color(tab, 3, 0) == face_color(:one)
  tab.click("Free play")
  wait(60ms)
  expect top_color(tab, 3, 2) == face_color(:six)
}
