// Losing work, and bringing it back: rules 18 to 20 of the README.
import json
import test_tabs { BrowserTab, css, open_tab, wait }
import ./player {
  figures, monday, on_show, open_still_with_die, open_with_die, par_die, par_route, record_of,
  steer, store_monday, sunday, write_die,
}

with test_tabs

test "a wiped die comes back with its route, and a second press brings back what that replaced" {
  tab = open_with_die(par_die)
  steer(tab, "DDLLD")
  expect tab.is_disabled("Bring back")
  tab.click("Wipe")
  tab.type("Face 1, top", "a")
  tab.click("Bring back")
  expect on_show(tab) == "YPLOUG, Rolls 5, Roll: UGLYP" and tab.is_disabled("Roll the sketch")
  tab.click("Bring back")
  expect on_show(tab) == "A....., Rolls 0, Pencil: 56312"
}

test "a sketch comes back from under a hint, which stays taken, and a win comes back too" {
  tab = open_tab("/")
  steer(tab, "LLDDDLD")
  mine = on_show(tab)
  tab.click("Show a route")
  expect on_show(tab) == "......, Rolls 0, Pencil: 5631242" and on_show(tab) != mine
  tab.click("Bring back")
  expect on_show(tab) == mine and tab.texts(css(".hints header button")) == ["Show initials"]

  write_die(tab, par_die)
  tab.click("Roll")
  steer(tab, par_route)
  for label in ["Try another way", "Bring back", "Share"] { tab.click(label) }
  expect tab.is_visible("Out in 7!") and tab.count(css(".result .earned")) == 3
  expect tab.copied() == "The Spelling Die 🎲 Monday, Mar 1, 2027\n★★★ 7 rolls, par 7, 1 hint"
}

test "rolls that were taken back to follow the sketch come back, and are saved" {
  tab = open_with_die(par_die)
  steer(tab, "DDLLD")
  tab.click("Pencil")
  steer(tab, "L")
  tab.click("Roll the sketch")
  wait(1s)
  expect record_of(tab) == ["L"]
  tab.click("Bring back")
  expect on_show(tab) == "YPLOUG, Rolls 5, Pencil: 3"
  tab.reload()
  expect record_of(tab) == ["UGLY", "P"] and tab.is_disabled("Bring back")
}

fn shown_and_saved(tab: BrowserTab) -> (Text, Text) {
  journal = json.parse(tab.stored(:local, "spelling-die") else "")
  (on_show(tab), journal.at("entries").at("2027-03-01").at("draft").json())
}

// Each step is a route to steer, a letter to type as in "#face-top=a", or a button to press.
fn play(tab: BrowserTab, steps: Str) {
  for step in steps.split_text(", ") {
    if step.cut('=') is (field, some(letter)) {
      tab.type(css(field), letter)
    } else if step == step.upper_ascii() {
      steer(tab, step)
    } else {
      tab.click(step)
    }
  }
}

fn open_and_play(steps: Str) -> BrowserTab {
  tab = open_still_with_die(par_die)
  play(tab, steps)
  tab
}

test "the latest loss comes back exactly, whatever has been done since" {
  set_time_limit(120s)
  (before, slip, since) = each(
    ("Pencil", "Wipe", "DD, #sketch-0=x, Undo"),
    ("D", "Restart", "L, Undo, #face-top=a"),
    ("DD, Pencil, LL", "Restart", "R, Roll, L"),
    ("DDLLDLD", "Try another way", "Show a route, Roll the sketch"),
    ("Pencil, DL, Roll, DDL", "Roll the sketch", "Pencil, L"),
    ("Pencil, DD, Roll, D", "Show a route", "This route, Undo"),
    ("Show a route, Undo, U", "This route", "Show initials"),
    ("Pencil, L, Roll, DDL", "#face-front=t", "#face-top=a, D"),
    ("D, Pencil, LL", "#sketch-0=b", "#sketch-1=a"),
    ("DDL, Restart, D", "Wipe", "L"),
  )
  tab = open_and_play(before)
  had = shown_and_saved(tab)
  play(tab, "{slip}, {since}")
  replaced = shown_and_saved(tab)
  tab.click("Bring back")
  wait(1s)
  expect shown_and_saved(tab) == had and had != replaced
  tab.click("Bring back")
  wait(1s)
  expect shown_and_saved(tab) == replaced
}

test "bringing work back stops a die that's rolling the sketch" {
  tab = open_and_play("L, Show a route, Roll the sketch")
  wait(700ms)
  play(tab, "Bring back, Bring back")
  wait(3s)
  expect on_show(tab) == "YPLOUG, Rolls 2, Roll: UG"
}

test "there's nothing to bring back after deeds that throw nothing away" {
  tab = open_and_play("#face-top=, #face-top=y, DD, #face-top=y, Undo, Undo, D")
  play(tab, "Show a route, This route, Roll the sketch")
  wait(3s)
  expect tab.is_visible("Out in 7!") and tab.is_disabled("Bring back")
}

test "lost work is let go when another board is opened" {
  tab = open_and_play("DD, Restart")
  tab.click(monday)
  expect tab.is_enabled("Bring back")
  for day in [sunday, monday] {
    tab.click(day)
    expect tab.is_disabled("Bring back")
  }
}

test "lost work is let go when another tab works on this board, but not on another" {
  (tab, other) = (open_and_play("DD, Restart"), open_tab("/"))
  other.click(sunday)
  other.type("Face 1, top", "a")
  other.click(monday)
  expect tab.is_enabled("Bring back") and other.is_disabled("Bring back")
  steer(other, "L")
  expect record_of(tab) == ["L"] and tab.is_disabled("Bring back")
}

test "a tab that was asleep doesn't bring its work back over another's" {
  tab = open_and_play("DD, Restart")
  store_monday(tab, `{"draft":{"labels":"AETSRN","route":["west"]}}`, is_heard: false)
  tab.click("Bring back")
  expect on_show(tab) == "AETSRN, Rolls 1, Roll: T" and tab.is_disabled("Bring back")
}

test "a longer way out that's brought back leaves the best score alone" {
  tab = open_with_die("AETSRN")
  steer(tab, "LRDDLDLLDUD")
  write_die(tab, par_die)
  play(tab, "{par_route}, Bring back")
  expect figures(tab) == ["Rolls 11", "Par 7", "Best 7"]
}

test "work comes back even when nothing can be saved" {
  tab = open_and_play("D")
  tab.set_storage_full(true)
  play(tab, "DL, Wipe, L, Bring back")
  expect on_show(tab) == "YPLOUG, Rolls 3, Roll: UGL"
}
