import test_tabs { css, open_tab, role }
import ./player { open_with_die, par_die, record_of, steer }

with test_tabs

test "the die stays put while the rules are open" {
  tab = open_with_die(par_die)
  tab.click("How to play")
  steer(tab, "D")
  tab.click("Got it")
  expect not tab.is_visible(role(:dialog)) and record_of(tab).is_empty()
}

test "a newcomer can play the warm-up, and go on to the day's puzzle" {
  tab = open_tab("/")
  tab.click("New here? Try the warm-up")
  expect tab.texts(css(".scoreline h2")) == ["Warm-up"]
  tab.click("Show a route")
  for roll, letter in ["m", "a", "r", "b", "l", "e"] { tab.type(css("#sketch-{roll}"), letter) }
  tab.click("Roll the sketch")
  expect test_tabs.becomes_true(5s, () => tab.is_visible("Out in 6!"))
  tab.click("Play today’s puzzle")
  expect tab.texts(css(".scoreline h2")) == ["Monday, Mar 1, 2027"]
}

test "the help says that the first letter on top doesn't count" {
  tab = open_tab("/")
  tab.click("How to play")
  expect tab.has_text(role(:dialog), "The letter that’s on top at the start isn’t recorded.")
}
