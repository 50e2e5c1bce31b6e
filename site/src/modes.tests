import test_tabs { css, open_tab, wait }
import ./player {
  commentary_of, day_of, die_of, dimmed_in_tray, figures, mode_of, monday, open_challenge,
  open_still_with_die, open_with_die, par_die, par_route, record_of, sketched_faces, steer,
  store_monday, tray_of, type_on_sketch, write_die,
}

with test_tabs

test "the page opens in Free play, and a choice of Challenge lasts across boards and reloads" {
  tab = open_tab("/")
  expect mode_of(tab) == "Free play" and tray_of(tab) == ""
  tab.click("Challenge")
  expect die_of(tab) == "......" and tray_of(tab) == "GLOPUY" and dimmed_in_tray(tab) == ""
  for field in ["Face 1, top", "Face 3, right"] { tab.type(field, "y") }
  expect die_of(tab) == "..Y..." and dimmed_in_tray(tab) == "Y"
  for label in ["How to play", "Try the warm-up"] { tab.click(label) }
  expect mode_of(tab) == "Challenge" and tray_of(tab) == "EILNST"
  tab.reload()
  expect day_of(tab) == monday
  expect mode_of(tab) == "Challenge" and die_of(tab) == "..Y..."
}

test "words typed on a Challenge's sketch trade letters, and its win earns nothing in Free play" {
  tab = open_challenge()
  steer(tab, par_route)
  type_on_sketch(tab, "uglypop")
  expect die_of(tab) == par_die
  tab.click(css("#sketch-0"))
  dice = ["YPLOGU", "YPLOGU", "LPYOGU", "PLYOGU", "POYLGU", "POYLGU", "POYLGU"]
  for i, die in dice {
    expect tab.is_focused(css("#sketch-{i}"))
    tab.press("guypolo"[i..i + 1])
    expect die_of(tab) == die
  }

  expect tab.texts(css(".rack .face-number")).join("") == "5631242"
  tab.click("Roll the sketch")
  wait(3s)
  expect record_of(tab) == ["GUY", "POLO"] and figures(tab) == ["Rolls 7", "Par 7", "Best 7"]
  expect tab.count(css(".scoreline .earned")) == 3 and tab.count(css(".week .earned")) == 3
  tab.click("Free play")
  expect die_of(tab) == "......" and sketched_faces(tab) == "" and tab.count(css(".earned")) == 0
}

test "a foreign letter is refused, a trade is one loss, and switching lets lost work go" {
  tab = open_challenge()
  write_die(tab, par_die)
  steer(tab, "DDLLD")
  tab.click("Face 1, top")
  tab.press("e")
  expect commentary_of(tab) == "E isn’t in the tray. Your letters are G L O P U Y."
  expect die_of(tab) == par_die and record_of(tab) == ["UGLY", "P"]
  expect tab.is_focused("Face 1, top") and tab.is_disabled("Bring back")

  tab.press("g")
  expect die_of(tab) == "GPLOUY" and figures(tab)[0] == "Rolls 0"
  expect tab.count(css(".refused")) == 0
  tab.click("Pencil")
  expect sketched_faces(tab) == "56312"
  tab.click("Bring back")
  expect die_of(tab) == par_die and record_of(tab) == ["UGLY", "P"]
  expect tab.is_disabled("Roll the sketch")

  tab.click("Challenge")
  expect tab.is_enabled("Bring back")
  for mode in ["Free play", "Challenge"] { tab.click(mode) }
  expect record_of(tab) == ["UGLY", "P"] and tab.is_disabled("Bring back")
}

test "a tile refuses a foreign letter too, and deleting or wiping refills the tray" {
  tab = open_challenge()
  steer(tab, par_route)
  type_on_sketch(tab, "ugx")
  expect die_of(tab) == "....UG" and tab.is_focused(css("#sketch-2"))
  expect tab.value(css("#sketch-2")) == "" and commentary_of(tab).starts_with("X isn’t in the tray")
  for _ in 0..2 { tab.press("backspace") }
  expect die_of(tab) == "....U." and dimmed_in_tray(tab) == "U"
  tab.click("Wipe")
  expect tray_of(tab) == "GLOPUY" and dimmed_in_tray(tab) == ""
}

test "switching stops a die that's rolling the sketch, and leaves the other mode's alone" {
  tab = open_with_die(par_die)
  tab.click("Challenge")
  write_die(tab, par_die)
  for label in ["Show a route", "Roll the sketch"] { tab.click(label) }
  wait(700ms)
  tab.click("Free play")
  wait(3s)
  expect figures(tab) == ["Rolls 0", "Par 7"] and tab.is_disabled("Roll the sketch")
  tab.click("Challenge")
  expect record_of(tab) == ["UG"]
}

test "two tabs in different modes leave each other alone, even over a reload" {
  set_time_limit(120s)
  (free, challenge) = (open_with_die(par_die), open_challenge())
  steer(free, "DDLLD")
  free.click("Wipe")
  challenge.type("Face 2, front", "p")
  expect mode_of(free) == "Free play" and die_of(free) == "......"
  free.click("Bring back")
  expect record_of(free) == ["UGLY", "P"] and die_of(challenge) == ".P...."
  for tab in [free, challenge] { tab.reload() }
  expect mode_of(free) == "Free play" and record_of(free) == ["UGLY", "P"]
  expect mode_of(challenge) == "Challenge" and die_of(challenge) == ".P...."
}

test "a new tab opens in the mode that was last chosen, and follows the work in that mode" {
  set_time_limit(120s)
  (first, second) = (open_challenge(), open_tab("/"))
  first.type("Face 2, front", "p")
  second.type("Face 1, top", "p")
  expect mode_of(second) == "Challenge" and die_of(first) == "P....."
  first.click("Free play")
  second.reload()
  expect mode_of(second) == "Challenge" and mode_of(open_tab("/")) == "Free play"
}

// A tab from before there were modes would call anything new in that text damage, and save over it.
test "playing a Challenge leaves Free play's saved text as it was" {
  tab = open_with_die("AETSRN")
  steer(tab, "LRDDLDLLDUD")
  before = tab.stored(:local, "spelling-die")
  tab.click("Challenge")
  write_die(tab, par_die)
  steer(tab, par_route)
  expect figures(tab)[2] == "Best 7" and tab.stored(:local, "spelling-die") == before
  tab.click("Free play")
  expect figures(tab) == ["Rolls 11", "Par 7", "Best 11"]
}

test "the week says whose stars it shows, in a window of any width" {
  set_time_limit(120s)
  tab = open_still_with_die(par_die)
  tab.resize(each(1280, 1001, 901, 340), 700)
  steer(tab, par_route)
  for (mode, stars) in [("Free play", 3), ("Challenge", 0)] {
    tab.click(mode)
    expect tab.texts(css(".week-mode")) == ["{mode} stars"]
    expect tab.attribute(monday, "aria-description") == "{stars} of 3 stars in {mode}"
    expect not tab.overflows_horizontally(css("html, .masthead, .scoreline, .result"))
  }
}

test "both modes still play, and share their hints, when nothing can be saved" {
  tab = open_with_die(par_die)
  tab.set_storage_full(true)
  steer(tab, "DDL")
  tab.click("Challenge")
  write_die(tab, "POYLGU")
  for label in ["Show a route", "Roll the sketch"] { tab.click(label) }
  wait(3s)
  tab.click("Free play")
  expect record_of(tab) == ["UGL"] and tab.is_visible("Show initials")
  for label in ["Challenge", "Share"] { tab.click(label) }
  expect record_of(tab) == ["GUY", "POLO"] and (tab.copied() else "").ends_with("par 7, 1 hint")
}

test "a tab that was asleep counts a hint from the other mode, and keeps that mode's work" {
  tab = open_challenge()
  write_die(tab, par_die)
  steer(tab, "DDLLDL")
  store_monday(tab, `{"draft":{"labels":"AETSRN"},"hints":2}`, is_heard: false)
  steer(tab, "D")
  tab.click("Share")
  expect (tab.copied() else "").ends_with("par 7, 2 hints")
  tab.click("Free play")
  expect die_of(tab) == "AETSRN"
}
