import test_tabs { css, wait }
import ./player {
  commentary_of, die_of, dimmed_in_tray, height_in_play, in_tray, monday, open_challenge,
  open_window, par_die, par_route, picked_in, record_of, steer, sunday, write_die,
}

with test_tabs

test "on a phone, taps letter the die, with no scrolling and no keyboard" {
  tab = open_window(:finger, 390, 780)
  tab.tap("Challenge")
  steer(tab, par_route)
  for roll in 0..6 {
    tab.tap(in_tray("UGLYPO"[roll..roll + 1]))
    tab.tap(css("#sketch-{roll}"))
    expect tab.count(css("input:focus")) == 0
  }

  expect die_of(tab) == par_die and dimmed_in_tray(tab) == "GLOPUY" and picked_in(tab) == ""
  expect commentary_of(tab) == "That works! Now roll it."
  expect tab.bounding_box(css(".app")).y == 0.0
  expect tab.bounding_box(css("#board")).y + height_in_play(tab) <= 780.0

  // With no letter in hand, a tap is for typing.
  tab.tap(css("#sketch-0"))
  expect tab.count(css("input:focus")) == 1 and die_of(tab) == par_die
  tab.tap(in_tray("G"))
  tab.tap("Face 1, top")
  expect tab.count(css("input:focus")) == 0 and die_of(tab) == "GPLOUY"
}

test "a picked letter goes on the face that's clicked, and picking it again puts it down" {
  tab = open_challenge()
  for letter in ["G", "Y"] { tab.click(in_tray(letter)) }
  expect picked_in(tab) == "Y"
  tab.click("Face 1, top")
  expect die_of(tab) == "Y....." and picked_in(tab) == ""
  for _ in 0..2 { tab.click(in_tray("P")) }
  tab.click("Face 2, front")
  expect die_of(tab) == "Y....." and picked_in(tab) == "" and tab.is_focused("Face 2, front")
}

test "a dimmed letter can be picked, and trades places at one go" {
  tab = open_challenge()
  write_die(tab, par_die)
  steer(tab, "DDLLD")
  for field in ["Face 6, bottom", "Face 1, top"] {
    expect record_of(tab) == ["UGLY", "P"] and tab.is_disabled("Bring back")
    tab.click(in_tray("G"))
    tab.click(field)
  }

  expect die_of(tab) == "GPLOUY" and record_of(tab) == []
  tab.click("Bring back")
  expect die_of(tab) == par_die and record_of(tab) == ["UGLY", "P"]
}

test "by keyboard, Enter or Space picks and places, and passing over a tile doesn't" {
  key = each("enter", "space")
  tab = open_challenge()
  write_die(tab, "YPLOGU")
  tab.click("Show a route")
  tab.press_in(in_tray("G"), key)
  for _ in 0..6 { tab.press("shift+tab") }
  expect tab.is_focused(css("#sketch-1")) and die_of(tab) == "YPLOGU"
  tab.key_down(key)
  tab.key_repeat(key)
  tab.key_up(key)
  wait(1s)
  expect die_of(tab) == par_die and commentary_of(tab) == "That works! Now roll it."
  tab.press("enter")
  wait(3s)
  expect record_of(tab) == ["UGLY", "POP"]
}

test "a picked letter outlasts a move or a refusal, but not typing, another board or a switch" {
  tab = open_challenge()
  tab.click(in_tray("G"))
  steer(tab, "D")
  tab.press_in("Face 1, top", "e")
  expect picked_in(tab) == "G"
  tab.press("y")
  expect die_of(tab) == "Y....." and picked_in(tab) == ""
  for (away, back) in [(sunday, monday), ("Free play", "Challenge")] {
    for target in [in_tray("G"), away, "Face 2, front"] { tab.click(target) }
    expect die_of(tab) == "......"
    tab.click(back)
    expect picked_in(tab) == ""
  }
}

test "a digit or a rubbing out puts a picked letter down, but a key on a blank face doesn't" {
  tab = open_challenge()
  write_die(tab, par_die)
  steer(tab, "DD")
  tab.click(in_tray("G"))
  tab.press_in("Face 2, front", "1")
  expect picked_in(tab) == "" and record_of(tab) == ["UG"]
  tab.click(in_tray("G"))
  tab.press_in("Face 2, front", "backspace")
  expect die_of(tab) == "Y.LOUG" and picked_in(tab) == "" and tab.is_enabled("Bring back")
  tab.click(in_tray("G"))
  for key in ["delete", "backspace"] { tab.press_in("Face 2, front", key) }
  expect picked_in(tab) == "G" and tab.is_focused("Face 4, left")
}

test "clicking and typing at random in a Challenge breaks nothing" {
  set_time_limit(120s)
  tab = open_challenge()
  write_die(tab, par_die)
  tab.click("Show a route")
  tab.run_random_steps(80)
}
