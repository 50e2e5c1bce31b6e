import test_tabs { BrowserTab, css, open_tab, wait }
import ./player {
  die_of, open_with_die, par_die, par_route, record_of, sketched_faces, steer, write_die,
}

with test_tabs

// The die, how far it has rolled, which tool is in hand, and that tool's tiles. A tile of the
// sketch is given as its face's number.
fn on_show(tab: BrowserTab) -> Text {
  rolls = tab.texts(css(".scoreline p"))[0]
  tool = tab.texts(css(`.tools [aria-pressed="true"]`)).join("")
  tiles = if tool == "Pencil" { sketched_faces(tab) } else { record_of(tab).join("") }
  "{die_of(tab)}, {rolls}, {tool}: {tiles}"
}

test "a wiped die comes back with its route, and a second press brings back what that replaced" {
  tab = open_with_die(par_die)
  steer(tab, "DDLLD")
  expect tab.is_disabled("Bring back")
  tab.click("Wipe")
  tab.type("Face 1, top", "a")
  tab.click("Bring back")
  expect on_show(tab) == "YPLOUG, Rolls 5, Roll: UGLYP" and tab.is_disabled("Roll the sketch")
  tab.click("Bring back")
  expect on_show(tab) == "A....., Rolls 0, Pencil: 56312"
}

test "a sketch comes back from under a hint, which stays taken, and a win comes back too" {
  tab = open_tab("/")
  steer(tab, "LLDDDLD")
  mine = on_show(tab)
  tab.click("Show a route")
  expect on_show(tab) == "......, Rolls 0, Pencil: 5631242" and on_show(tab) != mine
  tab.click("Bring back")
  expect on_show(tab) == mine and tab.texts(css(".hints header button")) == ["Show initials"]

  write_die(tab, par_die)
  tab.click("Roll")
  steer(tab, par_route)
  for label in ["Try another way", "Bring back", "Share"] { tab.click(label) }
  expect tab.is_visible("Out in 7!") and tab.count(css(".result .earned")) == 3
  expect tab.copied() == "The Spelling Die 🎲 Monday, Mar 1, 2027\n★★★ 7 rolls, par 7, 1 hint"
}

test "rolls that were taken back to follow the sketch come back, and are saved" {
  tab = open_with_die(par_die)
  steer(tab, "DDLLD")
  tab.click("Pencil")
  steer(tab, "L")
  tab.click("Roll the sketch")
  wait(1s)
  expect record_of(tab) == ["L"]
  tab.click("Bring back")
  expect on_show(tab) == "YPLOUG, Rolls 5, Pencil: 3"
  tab.reload()
  expect record_of(tab) == ["UGLY", "P"] and tab.is_disabled("Bring back")
}
