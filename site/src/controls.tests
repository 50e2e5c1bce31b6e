import test_tabs
import ./player { die_of, open_with_die, par_die, record_of, steer }

with test_tabs

test "the buttons roll, undo and restart" {
  tab = open_with_die(par_die)
  expect tab.is_disabled("Undo") and tab.is_disabled("Restart")
  for label in ["Roll down", "Roll down", "Roll left", "Undo"] { tab.click(label) }
  expect record_of(tab) == ["UG"]
  tab.click("Restart")
  expect record_of(tab).is_empty() and die_of(tab) == par_die
}

test "Backspace after an arrow undoes the roll, even if a face had the focus" {
  tab = open_with_die(par_die)
  tab.click("Face 1, top")
  steer(tab, "DD")
  tab.press("backspace")
  expect record_of(tab) == ["U"] and die_of(tab) == par_die
}

test "an arrow or Backspace does nothing while Alt, Ctrl or Meta is held" {
  tab = open_with_die(par_die)
  steer(tab, "DDLL")
  for key in ["alt+down", "ctrl+down", "meta+down", "ctrl+backspace"] {
    tab.press(key)
    expect (key, record_of(tab)) == (key, ["UGLY"])
  }
}
