// Several tabs that share what's saved: rules 21 and 24 of the README.
import test_tabs { css, open_tab }
import ../player {
  die_of, figures, mode_of, on_show_in_pencil, open_challenge, open_partway, open_still,
  open_with_die, par_die, par_route, record_of, steer, store_monday, sunday, write_die,
}

with test_tabs

test "two tabs that take turns on the same day play one game" {
  set_time_limit(120s)
  tabs = [open_still(), open_still()]
  write_die(tabs[0], par_die)
  for roll in 0..par_route.size {
    steer(tabs[roll % 2], par_route[roll..roll + 1])
    expect tabs.all(tab => record_of(tab).join("") == "UGLYPOP"[..roll + 1])
  }

  expect tabs.all(tab => figures(tab) == ["Rolls 7", "Par 7", "Best 7"])
}

test "two tabs that take turns on different days keep each other's work, hints and scores" {
  set_time_limit(120s)
  (on_monday, on_sunday) = (open_still(), open_still())
  write_die(on_monday, par_die)
  on_sunday.click(sunday)
  steer(on_monday, "DDL")
  on_sunday.click("Show a route")
  steer(on_monday, "LDL")
  on_sunday.click("Show initials")
  steer(on_monday, "D")
  on_sunday.type("Face 1, top", "a")

  third = open_still()
  third.click("Share")
  expect third.copied() == "The Spelling Die 🎲 Monday, Mar 1, 2027\n★★★ 7 rolls, par 7, no hints"
  third.click(sunday)
  expect on_show_in_pencil(third) == "A....., Rolls 0, Pencil: 321464562154"
  expect third.texts(css(".hints b")) == ["S···· D·· H···"]
}

test "a second tab doesn't erase the first one's score" {
  (first, second) = (open_with_die(par_die), open_tab("/"))
  steer(first, par_route)
  second.click("Restart")
  steer(second, "D")
  first.reload()
  expect figures(first) == ["Rolls 1", "Par 7", "Best 7"]
}

test "a tab that was left open on the same day doesn't erase the work that's done in another" {
  (left_open, other) = (open_still(), open_partway())
  other.close()
  left_open.press("backspace")
  left_open.reload()
  expect on_show_in_pencil(left_open) == "YPLOUG, Rolls 2, Pencil: 5631242"
}

test "a tab that was asleep catches up with another's work at its first move" {
  tab = open_still()
  entry = `{"draft":{"labels":"YPLOUG","route":["south","south"],"sketch":["west"]}}`
  store_monday(tab, entry, is_heard: false)
  steer(tab, "D")
  expect record_of(tab) == ["UG"]
  steer(tab, "L")
  tab.reload()
  expect on_show_in_pencil(tab) == "YPLOUG, Rolls 3, Pencil: 3"
}

test "a tab that was asleep counts a hint from the other mode, and keeps that mode's work" {
  tab = open_challenge()
  write_die(tab, par_die)
  steer(tab, "DDLLDL")
  store_monday(tab, `{"draft":{"labels":"AETSRN"},"hints":2}`, is_heard: false)
  steer(tab, "D")
  tab.click("Share")
  expect (tab.copied() else "").ends_with("par 7, 2 hints")
  tab.click("Free play")
  expect die_of(tab) == "AETSRN"
}

test "two tabs in different modes leave each other alone, even over a reload" {
  set_time_limit(120s)
  (free, challenge) = (open_with_die(par_die), open_challenge())
  steer(free, "DDLLD")
  free.click("Wipe")
  challenge.type("Face 2, front", "p")
  expect mode_of(free) == "Free play" and die_of(free) == "......"
  free.click("Bring back")
  expect record_of(free) == ["UGLY", "P"] and die_of(challenge) == ".P...."
  for tab in [free, challenge] { tab.reload() }
  expect mode_of(free) == "Free play" and record_of(free) == ["UGLY", "P"]
  expect mode_of(challenge) == "Challenge" and die_of(challenge) == ".P...."
}

test "a new tab opens in the mode that was last chosen, and follows the work in that mode" {
  set_time_limit(120s)
  (first, second) = (open_challenge(), open_tab("/"))
  first.type("Face 2, front", "p")
  second.type("Face 1, top", "p")
  expect mode_of(second) == "Challenge" and die_of(first) == "P....."
  first.click("Free play")
  second.reload()
  expect mode_of(second) == "Challenge" and mode_of(open_tab("/")) == "Free play"
}
