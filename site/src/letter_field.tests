import random
import test_tabs { BrowserTab, css, open_tab, wait }
import ./player {
  commentary_of, die_of, dimmed_in_tray, figures, in_tray, open_challenge, open_still,
  open_with_die, par_die, par_route, picked_in, record_of, sketched_faces, steer, type_on_sketch,
  write_die,
}

with test_tabs

const top = "Face 1, top"
const right = "Face 3, right"

fn tile(roll: Int) -> Text { css("#sketch-{roll}") }

fn open_with_answer_penciled() -> BrowserTab {
  tab = open_still()
  steer(tab, par_route)
  tab
}

fn tiles_of(tab: BrowserTab) -> Text {
  List.filled_by(tab.count(css(".rack input")), roll => tab.value(tile(roll))).join("")
}

test "a paste fills the net in its typing order, and is saved" {
  tab = open_tab("/")
  tab.paste(top, "streak")
  expect die_of(tab) == "SRETAK" and tab.is_focused("The board")
  tab.reload()
  expect die_of(tab) == "SRETAK"
}

test "a paste skips what isn't a letter, and doesn't wrap round" {
  tab = open_tab("/")
  tab.paste(right, "a-b 3é cd")
  expect die_of(tab) == "..A.BC" and tab.is_focused(top)
  for text in ["12?", ""] {
    tab.paste(right, text)
    expect die_of(tab) == "..A.BC" and tab.is_focused(right)
  }
}

test "words that are pasted on the sketch letter the die, and Enter then rolls it" {
  tab = open_with_answer_penciled()
  tab.paste(tile(0), "Ugly pop\n")
  wait(1s)
  expect die_of(tab) == par_die and figures(tab)[0] == "Rolls 0"
  expect commentary_of(tab) == "That works! Now roll it." and tab.is_focused(tile(6))
  tab.press("enter")
  wait(3s)
  expect tab.is_visible("Out in 7!") and tab.count(css(`.result [aria-label="3 of 3 stars"]`)) == 1
}

test "a paste stops at the last tile, and the later of two tiles with one face wins" {
  tab = open_with_answer_penciled()
  tab.paste(tile(0), "guy")
  expect die_of(tab) == "..Y.GU" and tab.is_focused(tile(3))
  tab.paste(tile(3), "pole cat")
  expect die_of(tab) == "PEYLGU" and tiles_of(tab) == "GUYPELE" and tab.is_focused(tile(6))
  tab.paste(tile(6), "at")
  expect tiles_of(tab) == "GUYPALA" and tab.is_focused(tile(6))
}

test "one Bring back undoes a paste that restarted the route" {
  tab = open_with_die(par_die)
  steer(tab, "DDLLD")
  tab.paste(top, "sea")
  expect die_of(tab) == "SALEUG" and record_of(tab) == [] and tab.is_focused(right)
  tab.click("Pencil")
  expect sketched_faces(tab) == "56312"
  tab.click("Bring back")
  expect die_of(tab) == par_die and record_of(tab) == ["UGLY", "P"]
  tab.click("Pencil")
  expect sketched_faces(tab) == ""
}

test "Enter doesn't roll a die with blanks, and a paste over one that hasn't rolled isn't a loss" {
  tab = open_with_answer_penciled()
  type_on_sketch(tab, "UGLY")
  tab.press("enter")
  wait(3s)
  expect die_of(tab) == "Y.L.UG" and figures(tab)[0] == "Rolls 0"
  for key in "POP".chars { tab.press("{key}") }
  expect die_of(tab) == par_die
  tab.paste(top, "streak")
  expect die_of(tab) == "SRETAK" and tab.is_disabled("Bring back")

  // An accent that follows its e is skipped, and the e isn't.
  tab.paste(top, "e\u{301}a")
  expect die_of(tab) == "EREAAK"
}

test "a paste that leaves the die as it was doesn't restart the route" {
  tab = open_with_answer_penciled()
  write_die(tab, par_die)
  tab.click("Roll")
  steer(tab, "DDLLD")
  tab.click("Pencil")
  tab.paste(tile(4), "xop")
  expect die_of(tab) == par_die and tab.is_disabled("Bring back") and tab.is_focused(tile(6))
  tab.click("Roll")
  expect record_of(tab) == ["UGLY", "P"]
}

test "a paste does the same wherever the caret is" {
  key = each("ctrl+a", "home", "end")
  tab = open_with_die(par_die)
  tab.press_in(top, key)
  tab.paste(top, "ye")
  expect die_of(tab) == "YPLEUG" and tab.is_focused("Face 2, front")
  tab.press("t")
  expect die_of(tab) == "YTLEUG" and tab.is_focused(right)
}

test "a paste on the route that a wiped die left in pencil keeps those tiles in hand" {
  tab = open_with_die(par_die)
  steer(tab, par_route)
  tab.click("Wipe")
  tab.paste(tile(0), "ugly pep")
  expect tiles_of(tab) == "UGLYPEP" and tab.is_focused(tile(6))
}

test "a paste stops a die that's following the sketch, unless it has no letters" {
  (text, rolls) = each(("y", 2), ("12?", 7))
  tab = open_with_answer_penciled()
  write_die(tab, par_die)
  tab.click("Roll the sketch")
  wait(700ms)
  tab.paste(top, text)
  wait(3s)
  expect figures(tab)[0] == "Rolls {rolls}"
}

test "in Challenge, a foreign letter refuses the whole paste, and the tray's letters trade" {
  tab = open_challenge()
  write_die(tab, par_die)
  steer(tab, "DDLLD")
  tab.paste(top, "glue")
  expect commentary_of(tab) == "E isn’t in the tray. Your letters are G L O P U Y."
  expect die_of(tab) == par_die and record_of(tab) == ["UGLY", "P"]
  expect tab.is_focused(top) and tab.is_disabled("Bring back")
  tab.paste(top, "gu")
  expect die_of(tab) == "GPLUOY" and record_of(tab) == [] and tab.is_focused("Face 2, front")
  tab.click("Bring back")
  expect die_of(tab) == par_die and record_of(tab) == ["UGLY", "P"]
}

test "a hint's words can be pasted in Challenge, which puts down a picked letter" {
  tab = open_challenge()
  tab.click("Show a route")
  tab.click(in_tray("G"))
  for text in ["12?", "ugly cat", "UGLY POP"] {
    expect die_of(tab) == "......" and picked_in(tab) == "G"
    tab.paste(tile(0), text)
  }

  expect die_of(tab) == par_die and dimmed_in_tray(tab) == "GLOPUY"
  tab.press("enter")
  wait(3s)
  expect record_of(tab) == ["UGLY", "POP"]
  tab.click("Free play")
  expect die_of(tab) == "......"
}

test "another tab shows a paste" {
  (pasting, watching) = (open_tab("/"), open_tab("/"))
  pasting.paste(top, "streak")
  expect die_of(watching) == "SRETAK"
}

test "a paste in the word list's field only looks the word up" {
  tab = open_with_die(par_die)
  tab.paste("Look up a word", "streak")
  expect tab.value("Look up a word") == "streak" and tab.is_visible("STREAK is in the list.")
  expect die_of(tab) == par_die
}

const lookup = "Look up a word"

fn type_die(tab: BrowserTab) {
  tab.click(top)
  for key in "YOPLUG".chars { tab.press("{key}") }
}

fn has_rolled_five(tab: BrowserTab) -> Bool {
  die_of(tab) == par_die and record_of(tab) == ["UGLY", "P"] and tab.is_disabled("Bring back")
}

test "the browser's undo and redo leave the game alone, and work on a word that's looked up" {
  tab = open_still()
  type_die(tab)
  steer(tab, "DDLLD")
  for key in ["ctrl+z", "ctrl+z", "ctrl+z", "ctrl+shift+z"] {
    tab.press(key)
    expect has_rolled_five(tab) and tab.is_focused("The board")
  }

  tab.type(lookup, "pop")
  for _ in 0..6 { tab.press("ctrl+z") }
  expect tab.value(lookup) == "" and has_rolled_five(tab)
  for _ in 0..6 { tab.press("ctrl+shift+z") }
  expect tab.value(lookup) == "pop" and has_rolled_five(tab)
  tab.paste(top, "sea")
  tab.press("ctrl+z")
  expect die_of(tab) == "SALEUG"
}

test "the browser's undo doesn't reach from one mode into the other" {
  tab = open_challenge()
  tab.paste(top, "yoplug")
  steer(tab, "DDLLD")
  tab.click("Free play")
  type_die(tab)
  tab.click("Challenge")
  tab.press("ctrl+z")
  expect has_rolled_five(tab)
  tab.click("Free play")
  expect die_of(tab) == par_die
}

fn saved_texts(tab: BrowserTab) -> List<Text?> {
  ["spelling-die", "spelling-die-challenge"].map(key => tab.stored(:local, key))
}

test "whatever was typed and wherever the focus is, undo and redo only change a looked-up word" {
  set_time_limit(120s)
  var rng = random.new(each(0..4))
  keys = ["G", "L", "O", "P", "U", "Y", "y", "E", "1", "backspace", "delete", "ctrl+x"]
  fields = [top, right, "Face 6, bottom", tile(0), tile(3), tile(6)]
  tab = open_with_answer_penciled()
  tab.click("Challenge")
  steer(tab, par_route)
  tab.type(lookup, "a")
  for focus in [css("#board"), top, tile(6), "Sound", lookup] {
    tab.click(["Free play", "Challenge"][rng.below(2)])
    for _ in 0..4 {
      tab.press_in(fields[rng.below(fields.size)], keys[rng.below(keys.size)])
    }

    tab.click(["Free play", "Challenge"][rng.below(2)])
    tab.focus(focus)
    before = (die_of(tab), tiles_of(tab), saved_texts(tab))
    for key in ["ctrl+z", "ctrl+z", "ctrl+shift+z", "ctrl+z", "ctrl+y", "ctrl+z"] {
      tab.press(key)
      expect (die_of(tab), tiles_of(tab), saved_texts(tab)) == before
    }

    expect tab.value(lookup) == ""
  }
}

// `across` is 0.0 at the field's left edge, and 1.0 at its right.
fn click_at(tab: BrowserTab, field: Str, across: F64) {
  box = tab.bounding_box(field)
  tab.point_at(field, box.width * across, box.height / 2.0)
  tab.pointer_down()
  tab.pointer_up()
}

fn click_twice(tab: BrowserTab, field: Str, across: F64) {
  tab.click(field)
  wait(1s)
  click_at(tab, field, across)
}

test "after a second click on a face, a digit does nothing, and Backspace or Delete rubs it out" {
  tab = open_with_die(par_die)
  click_twice(tab, top, 0.2)
  tab.press("1")
  expect die_of(tab) == par_die and tab.is_focused(top)
  tab.press("backspace")
  expect die_of(tab) == ".PLOUG"
  write_die(tab, par_die)
  click_twice(tab, top, 0.8)
  tab.press("delete")
  expect die_of(tab) == ".PLOUG"
}

test "after a second click on a tile, Backspace rubs it out and then goes back" {
  tab = open_with_answer_penciled()
  type_on_sketch(tab, "UGLYPOP")
  click_twice(tab, tile(2), 0.2)
  tab.press("backspace")
  expect die_of(tab) == "YP.OUG" and tab.is_focused(tile(2))
  tab.press("backspace")
  expect die_of(tab) == "YP.OUG" and tab.is_focused(tile(1))
}

// Whatever can move a caret, or change what's selected.
type Fidget = click_left | click_right | double_click | tap_left | drag_out | home | end | digit

fn fidget(tab: BrowserTab, field: Str, kind: Fidget) {
  box = tab.bounding_box(field)
  match kind {
    :click_left => click_at(tab, field, 0.2)
    :click_right => click_at(tab, field, 0.8)
    :double_click => {
      tab.point_at(field, box.width * 0.2, box.height / 2.0)
      tab.double_click(field)
    }
    :tap_left => {
      tab.finger_down(field, box.width * 0.2, box.height / 2.0)
      tab.finger_up()
    }
    :drag_out => {
      tab.point_at(field, box.width * 0.1, box.height / 2.0)
      tab.pointer_down()
      tab.point_at(field, -2.0, box.height / 2.0)
      tab.pointer_up()
    }
    :home => tab.press("home")
    :end => tab.press("end")
    :digit => tab.press("1")
  }
}

test "a key does the same to a face or a tile, wherever its caret has been put" {
  set_time_limit(120s)

  // Both fields show face 3.
  (field, next) = each((right, Text("Face 5, back")), (tile(2), tile(3)))
  (key, die, moves_on) = each(
    ("backspace", "YP.OUG", false),
    ("delete", "YP.OUG", false),
    ("E", "YPEOUG", true),
    ("l", par_die, true),
    ("1", par_die, false),
  )
  var rng = random.new(1)
  tab = open_with_answer_penciled()
  for last in Fidget.all {
    tab.paste(tile(0), "uglypop")
    tab.click(field)
    for kind in [Fidget.all[rng.below(Fidget.all.size)], last] { fidget(tab, field, kind) }
    tab.press(key)
    expect (last, die_of(tab)) == (last, Text(die))
    expect tab.is_focused(if moves_on { next } else { field })
  }
}
