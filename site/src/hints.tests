import test_tabs { css, open_tab, wait }
import ./player {
  open_challenge, open_still, open_with_die, par_die, par_route, sketched_faces, steer,
  store_monday, write_die,
}

with test_tabs

test "the hints lead to a solution, and are counted in the score" {
  tab = open_tab("/")
  tab.click("Show a route")
  expect tab.count(css(".rack input")) == 7
  expect tab.texts(css(".hints p")) == ["This route can be spelled in par."]
  tab.click("Show initials")
  tab.reload()
  expect tab.texts(css(".hints b")) == ["U··· P··"]
  tab.click("Restart")
  tab.click("This route")
  write_die(tab, par_die)
  tab.click("Roll the sketch")
  wait(3s)
  tab.click("Share")
  expect tab.copied() == "The Spelling Die 🎲 Monday, Mar 1, 2027\n★★★ 7 rolls, par 7, 2 hints"
  tab.click("Try another way")
  tab.click("Show the words")
  expect tab.texts(css(".hints b")) == ["UGLY POP"] and tab.count(css(".hints header button")) == 0
}

test "a double click on the initials doesn't give the words away" {
  tab = open_tab("/")
  tab.click("Show a route")
  tab.double_click("Show initials")
  expect tab.texts(css(".hints b")) == ["U··· P··"]
}

test "each hint takes a press of its own, in a wide window or a narrow one" {
  set_time_limit(120s)
  (width, is_by_key) = each((1280, false), (390, false), (1280, true))
  tab = open_still()
  tab.resize(width, 800)
  for (offer, hint) in [
    ("Show a route", "This route can be spelled in par."),
    ("Show initials", "This route spells U··· P··"),
    ("Show the words", "This route spells UGLY POP"),
  ] {
    if is_by_key {
      tab.focus(offer)
      tab.key_down("enter")
      tab.key_repeat("enter")
      tab.key_up("enter")
    } else {
      tab.double_click(offer)
    }

    expect tab.texts(css(".hints p")) == [hint]
  }
}

test "a hint that's taken in Free play counts in the Challenge, whose score is shared by that name" {
  tab = open_tab("/")
  for label in ["Show a route", "Challenge"] { tab.click(label) }
  expect sketched_faces(tab) == "" and tab.texts(css(".hints header button")) == ["Show initials"]
  write_die(tab, par_die)
  steer(tab, par_route)
  for label in ["Try another way", "Show initials", "Bring back", "Share"] { tab.click(label) }
  expect tab.copied()
    == "The Spelling Die 🎲 Challenge: Monday, Mar 1, 2027\n★★★ 7 rolls, par 7, 1 hint"
}

test "a hint that's taken in Challenge counts in Free play, even in a tab that's open" {
  set_time_limit(120s)
  (free, challenge) = (open_with_die(par_die), open_challenge())
  steer(free, "DDL")
  challenge.click("Show a route")
  expect sketched_faces(challenge) == "5631242"
  expect free.is_visible("Show initials") and free.is_disabled("Roll the sketch")
  steer(free, "LDLD")
  free.click("Share")
  expect free.copied() == "The Spelling Die 🎲 Monday, Mar 1, 2027\n★★★ 7 rolls, par 7, 1 hint"
}

test "a tab that missed two hints gives the third, whatever its button offered" {
  tab = open_tab("/")
  store_monday(tab, `{"hints":2}`, is_heard: false)
  tab.click("Show a route")
  expect sketched_faces(tab) == "5631242"
  expect tab.texts(css(".hints p")) == ["This route spells UGLY POP"]
}
