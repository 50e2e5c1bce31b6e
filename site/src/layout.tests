import random
import test_tabs { BrowserTab, css, open_blank_tab }
import ./picture/camera { Camera }
import ./player { steer }
import ./rules/maze { Maze }

with test_tabs

type Pointer = finger | mouse

const sunday = Maze { columns: 7, rows: 6 }

fn open_window(pointer: Pointer, width: Int, height: Int) -> BrowserTab {
  tab = open_blank_tab()
  if pointer == :finger { tab.add_touch_screen() }
  tab.resize(width, height)
  tab.set_reduced_motion(true)
  tab.visit("/")
  tab
}

fn square_width(tab: BrowserTab, maze: Maze) -> F64 {
  framing = Camera.framing(maze)
  framing.unit * tab.bounding_box(css("#board")).width / framing.size.x
}

// How tall a window has to be to show the board, the tiles and the tray together.
fn height_in_play(tab: BrowserTab) -> F64 {
  boxes = tab.bounding_boxes(css("#board, .rack, .tray"))
  top = boxes.map(box => box.y).min() else panic("there's always a board")
  (boxes.map(box => box.y + box.height).max() else panic("there's always a board")) - top
}

test "a Sunday's Challenge can be played on a sideways phone, before and after the hint" {
  set_time_limit(120s)
  (pointer, width, height) = each(
    (Pointer.finger, 915, 412),
    (Pointer.finger, 932, 430),
    (Pointer.finger, 915, 340),
    (Pointer.finger, 568, 320),
    (Pointer.finger, 320, 568),
    (Pointer.mouse, 960, 540),
  )
  tab = open_window(pointer, width, height)
  tab.click("Sunday, Feb 28, 2027")
  for label in ["Challenge", "Show a route"] {
    tab.click(label)
    expect square_width(tab, sunday) >= 32.0 and not tab.overflows_horizontally(css("html"))
    expect not tab.overflows_horizontally(css("h1"))
    expect not tab.bounding_box(css("h1")).overlaps(tab.bounding_box("Earlier days"))
    expect pointer == :mouse or height_in_play(tab) <= F64(height)
  }

  rack = tab.bounding_box(css(".rack"))
  tiles = tab.bounding_boxes(css(".rack input"))
  expect tiles.size == 12 and tiles.all(tile => tile.y + tile.height <= rack.y + rack.height)
}

fn has_clear_header(tab: BrowserTab) -> Bool {
  boxes = tab.bounding_boxes(css("h1, .week-mode, .masthead button, .scoreline > *"))
  for i, box in boxes {
    if boxes[..i].any(other => other.overlaps(box)) { return false }
  }

  not tab.overflows_horizontally(css("h1, .masthead, .week, .day, .scoreline"))
}

// The smallest window, those at which the layout changes, and a few that are drawn.
fn window_sizes(seed: Int) -> List<(Int, Int)> {
  var rng = random.new(seed)
  widths = [320, 360, 900, 901, 1000, 1001, 1101, 1201]
  heights = [320, 333, 500, 501, 781]
  widths.flat_map(width => heights.map(height => (width, height)))
    + List.filled_by(12, _ => (320 + rng.below(1100), 320 + rng.below(500)))
}

test "in any window, even a crowded board can be played, and nothing overlaps or spills" {
  set_time_limit(120s)
  (pointer, mode, day, columns, rows) = each(
    (Pointer.finger, "Challenge", "Sunday, Feb 28, 2027", 7, 6),
    (Pointer.mouse, "Challenge", "Sunday, Feb 28, 2027", 7, 6),
    (Pointer.mouse, "Free play", "Friday, Feb 26, 2027", 6, 6),
    (Pointer.finger, "Free play", "Wednesday, Feb 24, 2027", 6, 5),
    (Pointer.finger, "Challenge", "Monday, Mar 1, 2027", 5, 5),
  )
  tab = open_window(pointer, 1280, 800)

  // A long sketch fills the rack, and a full store adds its notice.
  tab.set_storage_full(true)
  for label in [day, mode, "Show a route"] { tab.click(label) }
  steer(tab, "UDLR".repeat(8))
  for (width, height) in window_sizes(columns + rows + Int(pointer)) {
    tab.resize(width, height)
    faults = [
      (square_width(tab, Maze { columns, rows }) < 32.0, "small squares"),
      (tab.overflows_horizontally(css("html")), "scrolls sideways"),
      (not has_clear_header(tab), "crowded header"),
      (min(width, height) <= 500 and height_in_play(tab) > F64(height), "too tall for a phone"),
    ]
    expect (width, height, faults.filter(it => it.0).map(it => it.1)) == (width, height, [])
  }
}
