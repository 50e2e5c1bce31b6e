import test_tabs { BrowserTab, css, open_blank_tab }
import ./picture/camera { Camera }
import ./rules/maze { Maze }

with test_tabs

type Pointer = finger | mouse

const sunday = Maze { columns: 7, rows: 6 }

fn open_window(pointer: Pointer, width: Int, height: Int) -> BrowserTab {
  tab = open_blank_tab()
  if pointer == :finger { tab.add_touch_screen() }
  tab.resize(width, height)
  tab.set_reduced_motion(true)
  tab.visit("/")
  tab
}

fn square_width(tab: BrowserTab, maze: Maze) -> F64 {
  framing = Camera.framing(maze)
  framing.unit * tab.bounding_box(css("#board")).width / framing.size.x
}

// How tall a window has to be to show the board, the tiles and the tray together.
fn height_in_play(tab: BrowserTab) -> F64 {
  boxes = tab.bounding_boxes(css("#board, .rack, .tray"))
  top = boxes.map(box => box.y).min() else panic("there's always a board")
  (boxes.map(box => box.y + box.height).max() else panic("there's always a board")) - top
}

test "a Sunday's Challenge can be played on a sideways phone, before and after the hint" {
  set_time_limit(120s)
  (pointer, width, height) = each(
    (Pointer.finger, 915, 412),
    (Pointer.finger, 932, 430),
    (Pointer.finger, 915, 340),
    (Pointer.finger, 568, 320),
    (Pointer.finger, 320, 568),
    (Pointer.mouse, 960, 540),
  )
  tab = open_window(pointer, width, height)
  tab.click("Sunday, Feb 28, 2027")
  for label in ["Challenge", "Show a route"] {
    tab.click(label)
    expect square_width(tab, sunday) >= 32.0 and not tab.overflows_horizontally(css("html"))
    expect not tab.overflows_horizontally(css("h1"))
    expect not tab.bounding_box(css("h1")).overlaps(tab.bounding_box("Earlier days"))
    expect pointer == :mouse or height_in_play(tab) <= F64(height)
  }

  rack = tab.bounding_box(css(".rack"))
  tiles = tab.bounding_boxes(css(".rack input"))
  expect tiles.size == 12 and tiles.all(tile => tile.y + tile.height <= rack.y + rack.height)
}
