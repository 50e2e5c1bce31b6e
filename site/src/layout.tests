// Fitting the page to its window: rule 25 of the README.
import random
import test_tabs { BrowserTab, css, open_tab }
import ./picture/camera { Camera }
import ./player { Pointer, friday, height_in_play, monday, open_window, steer, sunday, wednesday }
import ./rules/maze { Maze }

with test_tabs

const sunday_maze = Maze { columns: 7, rows: 6 }

fn square_width(tab: BrowserTab, maze: Maze) -> F64 {
  framing = Camera.framing(maze)
  framing.unit * tab.bounding_box(css("#board")).width / framing.size.x
}

test "a Sunday's Challenge can be played on a sideways phone, before and after the hint" {
  set_time_limit(120s)
  (pointer, width, height) = each(
    (Pointer.finger, 915, 412),
    (Pointer.finger, 932, 430),
    (Pointer.finger, 915, 340),
    (Pointer.finger, 568, 320),
    (Pointer.finger, 320, 568),
    (Pointer.mouse, 960, 540),
  )
  tab = open_window(pointer, width, height)
  tab.click(sunday)
  for label in ["Challenge", "Show a route"] {
    tab.click(label)
    expect square_width(tab, sunday_maze) >= 32.0 and not tab.overflows_horizontally(css("html"))
    expect not tab.overflows_horizontally(css("h1"))
    expect not tab.bounding_box(css("h1")).overlaps(tab.bounding_box("Earlier days"))
    expect pointer == :mouse or height_in_play(tab) <= F64(height)
  }

  rack = tab.bounding_box(css(".rack"))
  tiles = tab.bounding_boxes(css(".rack input"))
  expect tiles.size == 12 and tiles.all(tile => tile.y + tile.height <= rack.y + rack.height)
}

fn has_clear_header(tab: BrowserTab) -> Bool {
  boxes = tab.bounding_boxes(css("h1, .week-mode, .masthead button, .scoreline > *"))
  for i, box in boxes {
    if boxes[..i].any(other => other.overlaps(box)) { return false }
  }

  not tab.overflows_horizontally(css("h1, .masthead, .week, .day, .scoreline"))
}

// The smallest window, those at which the layout changes, and a few that are drawn.
fn window_sizes(seed: Int) -> List<(Int, Int)> {
  var rng = random.new(seed)
  widths = [320, 360, 900, 901, 1000, 1001, 1101, 1201]
  heights = [320, 333, 500, 501, 781]
  widths.flat_map(width => heights.map(height => (width, height)))
    + List.filled_by(12, _ => (320 + rng.below(1100), 320 + rng.below(500)))
}

test "in any window, even a crowded board can be played, and nothing overlaps or spills" {
  set_time_limit(120s)
  (pointer, mode, day, columns, rows) = each(
    (Pointer.finger, "Challenge", sunday, 7, 6),
    (Pointer.mouse, "Challenge", sunday, 7, 6),
    (Pointer.mouse, "Free play", friday, 6, 6),
    (Pointer.finger, "Free play", wednesday, 6, 5),
    (Pointer.finger, "Challenge", monday, 5, 5),
  )
  tab = open_window(pointer, 1280, 800)

  // A long sketch fills the rack, and a full store adds its notice.
  tab.set_storage_full(true)
  for label in [day, mode, "Show a route"] { tab.click(label) }
  steer(tab, "UDLR".repeat(8))
  for (width, height) in window_sizes(columns + rows + Int(pointer)) {
    tab.resize(width, height)
    faults = [
      (square_width(tab, Maze { columns, rows }) < 32.0, "small squares"),
      (tab.overflows_horizontally(css("html")), "scrolls sideways"),
      (not has_clear_header(tab), "crowded header"),
      (min(width, height) <= 500 and height_in_play(tab) > F64(height), "too tall for a phone"),
    ]
    expect (width, height, faults.filter(it => it.0).map(it => it.1)) == (width, height, [])
  }
}

test "the page fits a phone, and a laptop's short window" {
  tab = open_tab("/")
  tab.resize(1366, 660)
  hints = tab.bounding_box(css(".hints"))
  expect hints.y + hints.height <= 660.0
  tab.resize(340, 700)
  tab.click(sunday)
  tab.click("Show a route")
  expect not tab.overflows_horizontally(css("html"))
}

test "the board, two rows of tiles and the tray fit together on any phone" {
  set_time_limit(120s)
  (width, height) = each((390, 780), (360, 640), (320, 568), (780, 390))
  tab = open_window(:finger, width, height)
  tab.tap("Challenge")
  steer(tab, "DU".repeat(12))
  expect tab.is_visible(css(".tray"))
  expect height_in_play(tab) <= F64(height) and not tab.overflows_horizontally(css("html"))
}

test "on a phone, a refusal is repeated beside the net" {
  tab = open_window(:finger, 390, 780)
  tab.tap("Challenge")
  tab.press_in("Face 1, top", "e")
  expect tab.texts(css(".net-refusal")) == ["E isn’t in the tray. Your letters are G L O P U Y."]
  tab.resize(1280, 800)
  expect tab.texts(css(".net-refusal")) == []
}
