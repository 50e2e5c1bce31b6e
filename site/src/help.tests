import test_tabs { css, open_tab, role }
import ./player { commentary_of, day_of, die_of, monday, open_with_die, par_die, record_of, steer }

with test_tabs

test "the die stays put while the rules are open" {
  tab = open_with_die(par_die)
  tab.click("How to play")
  steer(tab, "D")
  tab.click("Got it")
  expect not tab.is_visible(role(:dialog)) and record_of(tab).is_empty()
}

test "a newcomer can play the warm-up, and go on to the day's puzzle" {
  tab = open_tab("/")
  tab.click("New here? Try the warm-up")
  expect day_of(tab) == "Warm-up"
  tab.click("Show a route")
  for roll, letter in ["m", "a", "r", "b", "l", "e"] { tab.type(css("#sketch-{roll}"), letter) }
  tab.click("Roll the sketch")
  expect test_tabs.becomes_true(5s, () => tab.is_visible("Out in 6!"))
  tab.click("Play today’s puzzle")
  expect day_of(tab) == monday
}

test "the help opens at its top, which says that the first letter doesn't count" {
  tab = open_tab("/")
  tab.resize(390, 600)
  tab.click("How to play")
  expect tab.bounding_box(css(".help h2")).y > 0.0
  expect tab.has_text(role(:dialog), "The letter that’s on top at the start isn’t recorded.")
}

test "the advice, the primer and the help are those of the mode in use" {
  tab = open_tab("/")
  tab.click("New here? Try the warm-up")
  for (mode, is_free) in [("Free play", true), ("Challenge", false)] {
    tab.click(mode)
    for (place, free, challenge) in [
      (".commentary", "Write six letters", "Put the tray’s six letters"),
      (".primer", "Write six letters", "Put the tray’s six letters"),
      (".primer", "and any six-letter word", "and make one word of the tray’s letters"),
    ] {
      expect tab.has_text(css(place), free) == is_free
      expect tab.has_text(css(place), challenge) != is_free
    }

    tab.click("How to play")
    expect tab.has_text(role(:dialog), "other. You may use a letter twice. Changing") == is_free
    expect tab.has_text(role(:dialog), "goes on just one face") != is_free
    expect tab.has_text(role(:dialog), "the two faces trade") != is_free
    expect tab.has_text(role(:dialog), "at the start isn’t recorded")
    expect tab.has_text(role(:dialog), "Paste several letters on a face or a tile")
    expect tab.has_text(role(:dialog), "skipped. A letter that isn’t in the tray stops") != is_free
    tab.click("Got it")
  }

  tab.click("Show a route")
  expect commentary_of(tab).starts_with("Now put the tray’s letters on the tiles")
}

test "the warm-up is won by the steps that README.md gives" {
  tab = open_tab("/")
  for label in ["New here? Try the warm-up", "Face 1, top"] { tab.click(label) }
  for key in "NILETS".chars { tab.press("{key}") }
  steer(tab, "URURUR")
  expect die_of(tab) == "NLEITS" and record_of(tab) == ["LISTEN"]
  expect tab.is_visible("Out in 6!") and tab.count(css(".result .earned")) == 3
}
