// Steps that the page tests share.
//
// A test's clock starts on Monday, March 1, 2027, which has this board. Each @ spins clockwise.
//
//     +---+---+---+---+---+
//     |             S     |
//     +   +   +---+   +   +
//     | @                 |
//     +---+   +---+   +   +
//     |                   |
//     +---+   +   +   +   +
//     | @                 |
//     +   +---+---+   +---+
//     | X         |       |
//     +---+---+---+---+---+
import test_tabs { BrowserTab, css, open_blank_tab, open_tab }
import ./rules/fixtures { journal_text }

// How the page names the days of that week.
pub const monday = "Monday, Mar 1, 2027"
pub const sunday = "Sunday, Feb 28, 2027"
pub const saturday = "Saturday, Feb 27, 2027"
pub const friday = "Friday, Feb 26, 2027"
pub const wednesday = "Wednesday, Feb 24, 2027"

// Faces 1 to 6. Along `par_route`, faces 5, 6, 3, 1, 2, 4 and 2 come up, which spells UGLY POP.
pub const par_die = "YPLOUG"
pub const par_route = "DDLLDLD"

const fields = [
  "Face 1, top", "Face 2, front", "Face 3, right", "Face 4, left", "Face 5, back", "Face 6, bottom",
]

pub fn open_with_die(letters: Str) -> BrowserTab {
  tab = open_tab("/")
  write_die(tab, letters)
  tab
}

pub type Pointer = finger | mouse

// This and the openers below turn motion off, since drawing every frame would take most of a long
// test's time.
pub fn open_window(pointer: Pointer, width: Int, height: Int) -> BrowserTab {
  tab = open_blank_tab()
  if pointer == :finger { tab.add_touch_screen() }
  tab.resize(width, height)
  tab.set_reduced_motion(true)
  tab.visit("/")
  tab
}

pub fn open_still() -> BrowserTab { open_window(:mouse, 1280, 800) }

pub fn open_still_with_die(letters: Str) -> BrowserTab {
  tab = open_still()
  write_die(tab, letters)
  tab
}

pub fn open_challenge() -> BrowserTab {
  tab = open_still()
  tab.click("Challenge")
  tab
}

// The die has rolled UGL, and the sketch is par's route.
pub fn open_partway() -> BrowserTab {
  tab = open_still_with_die(par_die)
  tab.click("Pencil")
  steer(tab, par_route)
  tab.click("Roll")
  steer(tab, "DDL")
  tab
}

pub fn write_die(tab: BrowserTab, letters: Str) {
  for i, field in fields { tab.type(field, letters[i..i + 1]) }
}

pub fn day_of(tab: BrowserTab) -> Text { tab.texts(css(".scoreline h2")).join("") }

// The numbers above the board, such as ["Rolls 1", "Par 7", "Best 7"].
pub fn figures(tab: BrowserTab) -> List<Text> { tab.texts(css(".scoreline p")) }

pub fn stars(tab: BrowserTab, place: Str) -> Text? {
  tab.attribute(css("{place} .stars"), "aria-label")
}

pub fn mode_of(tab: BrowserTab) -> Text { tab.texts(css(`.modes [aria-pressed="true"]`)).join("") }

pub fn tray_of(tab: BrowserTab) -> Text { tab.texts(css(".tray .tile")).join("") }

pub fn dimmed_in_tray(tab: BrowserTab) -> Text { tab.texts(css(".tray .placed")).join("") }

pub fn picked_in(tab: BrowserTab) -> Text { tab.texts(css(`.tray [aria-pressed="true"]`)).join("") }

pub fn in_tray(letter: Str) -> Text { css(".tray button", text: letter) }

pub fn type_on_sketch(tab: BrowserTab, letters: Str) {
  tab.click(css("#sketch-0"))
  for letter in letters.chars { tab.press("{letter}") }
}

// The letters on faces 1 to 6, with a dot for a blank.
pub fn die_of(tab: BrowserTab) -> Text {
  fields.map(field => tab.value(field).pad_end(1, fill: '.')).join("")
}

// Presses an arrow key for each of U, D, L and R.
pub fn steer(tab: BrowserTab, route: Str) {
  for letter in route.bytes {
    tab.press(match letter {
      'U' => "up"
      'D' => "down"
      'L' => "left"
      else => "right"
    })
  }
}

// The groups of letters in the rack, such as ["UGLY", "PO"].
pub fn record_of(tab: BrowserTab) -> List<Text> {
  tab.texts(css(".rack .group")).map(group => group.words().list().join(""))
}

// The number of the face on each of the sketch's tiles, such as "563".
pub fn sketched_faces(tab: BrowserTab) -> Text {
  List
    .filled_by(
      tab.count(css(".rack input")),
      roll => tab.attribute(css("#sketch-{roll}"), "placeholder") else "?",
    )
    .join("")
}

// The die, how far it has rolled, which tool is in hand, and that tool's tiles. A tile of the
// sketch is given as its face's number.
pub fn on_show(tab: BrowserTab) -> Text {
  rolls = figures(tab)[0]
  tool = tab.texts(css(`.tools [aria-pressed="true"]`)).join("")
  tiles = if tool == "Pencil" { sketched_faces(tab) } else { record_of(tab).join("") }
  "{die_of(tab)}, {rolls}, {tool}: {tiles}"
}

// Picks up the pencil first, so that it's the sketch that shows.
pub fn on_show_in_pencil(tab: BrowserTab) -> Text {
  tab.click("Pencil")
  on_show(tab)
}

pub fn commentary_of(tab: BrowserTab) -> Text { tab.texts(css(".commentary")).join("") }

// How tall a window has to be to show the board, the tiles and any tray, which come in that order.
pub fn height_in_play(tab: BrowserTab) -> F64 {
  boxes = tab.bounding_boxes(css("#board, .rack, .tray"))
  bottoms = boxes.map(box => box.y + box.height)
  for i in 1..boxes.size { expect bottoms[i - 1] <= boxes[i].y }
  bottoms[boxes.size - 1] - boxes[0].y
}

// Replaces Free play's saved text with one entry, for Monday, as another tab might.
pub fn store_monday(tab: BrowserTab, entry: Str, is_heard: Bool = true) {
  tab.store(:local, "spelling-die", journal_text([`"2027-03-01":` + entry]), is_heard: is_heard)
}
