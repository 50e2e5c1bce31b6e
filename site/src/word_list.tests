import test_tabs { css, open_tab }
import ./player { open_with_die, par_die, record_of, steer }

with test_tabs

test "the list follows the die, even a half-lettered one" {
  tab = open_tab("/")
  tab.type("Face 1, top", "d")
  expect tab.is_visible("The words that your die can spell will show here. It has none so far.")
  tab.type("Face 2, front", "o")
  tab.type("Face 3, right", "g")
  expect tab.texts(css(".spellable li")) == ["DOG", "GOD", "DODO"]
  expect tab.is_visible("On an open floor, this die spells 3 words.")
  tab.type("Face 3, right", "")
  tab.type("Face 5, back", "g")
  expect tab.texts(css(".spellable li")) == ["DODO"]
}

test "a word that's under way is offered" {
  tab = open_with_die(par_die)
  steer(tab, "DD")
  expect tab.texts(css(".under-way li")) == ["UGLY"]
}

test "a word can be looked up without moving the die" {
  tab = open_with_die(par_die)
  steer(tab, "D")
  tab.type("Look up a word", " zeb")
  expect tab.is_visible("ZEB isn’t in the list.")
  expect tab.texts(css(".matches li")) == ["ZEBRA", "ZEBRAS"]
  tab.press("down")
  tab.type("Look up a word", "zebra")
  expect tab.is_visible("ZEBRA is in the list.") and record_of(tab) == ["U"]
}

test "the newest words are found, and so is a doubtful old one" {
  tab = open_with_die(par_die)
  for word in ["BLED", "LYE", "CRUELS"] {
    tab.type("Look up a word", word)
    expect tab.is_visible("{word} is in the list.")
  }
}

test "a long list is cut short, and an arrow rolls the die from there but not from the search" {
  tab = open_with_die(par_die)
  steer(tab, "DDLLD")
  tab.type("Look up a word", "s")
  expect tab.is_visible("S isn’t in the list. These are the first 120 words that begin that way.")
  matches = tab.texts(css(".matches li"))
  expect matches.size == 120 and matches.first() == "SABER" and matches.last() == "SATING"
  tab.press("left")
  expect record_of(tab) == ["UGLY", "P"]
  tab.press_in(css(".scroller"), "left")
  expect record_of(tab) == ["UGLY", "PO"] and tab.is_focused("The board")
}
