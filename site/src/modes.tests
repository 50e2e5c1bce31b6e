import test_tabs { css, open_tab, wait }
import ./player {
  commentary_of, day_of, die_of, dimmed_in_tray, figures, mode_of, monday, open_challenge,
  open_with_die, par_die, par_route, record_of, sketched_faces, steer, tray_of, type_on_sketch,
  write_die,
}

with test_tabs

test "the page opens in Free play, and a choice of Challenge lasts across boards and reloads" {
  tab = open_tab("/")
  expect mode_of(tab) == "Free play" and tray_of(tab) == ""
  tab.click("Challenge")
  expect die_of(tab) == "......" and tray_of(tab) == "GLOPUY" and dimmed_in_tray(tab) == ""
  for field in ["Face 1, top", "Face 3, right"] { tab.type(field, "y") }
  expect die_of(tab) == "..Y..." and dimmed_in_tray(tab) == "Y"
  for label in ["How to play", "Try the warm-up"] { tab.click(label) }
  expect mode_of(tab) == "Challenge" and tray_of(tab) == "EILNST"
  tab.reload()
  expect day_of(tab) == monday
  expect mode_of(tab) == "Challenge" and die_of(tab) == "..Y..."
}

test "words typed on a Challenge's sketch trade letters, and its win earns nothing in Free play" {
  tab = open_challenge()
  steer(tab, par_route)
  type_on_sketch(tab, "uglypop")
  expect die_of(tab) == par_die
  tab.click(css("#sketch-0"))
  dice = ["YPLOGU", "YPLOGU", "LPYOGU", "PLYOGU", "POYLGU", "POYLGU", "POYLGU"]
  for i, die in dice {
    expect tab.is_focused(css("#sketch-{i}"))
    tab.press("guypolo"[i..i + 1])
    expect die_of(tab) == die
  }

  expect tab.texts(css(".rack .face-number")).join("") == "5631242"
  tab.click("Roll the sketch")
  wait(3s)
  expect record_of(tab) == ["GUY", "POLO"] and figures(tab) == ["Rolls 7", "Par 7", "Best 7"]
  expect tab.count(css(".scoreline .earned")) == 3 and tab.count(css(".week .earned")) == 3
  tab.click("Free play")
  expect die_of(tab) == "......" and sketched_faces(tab) == "" and tab.count(css(".earned")) == 0
}

test "a foreign letter is refused, a trade is one loss, and switching lets lost work go" {
  tab = open_challenge()
  write_die(tab, par_die)
  steer(tab, "DDLLD")
  tab.click("Face 1, top")
  tab.press("e")
  expect commentary_of(tab) == "E isn’t in the tray. Your letters are G L O P U Y."
  expect die_of(tab) == par_die and record_of(tab) == ["UGLY", "P"]
  expect tab.is_focused("Face 1, top") and tab.is_disabled("Bring back")

  tab.press("g")
  expect die_of(tab) == "GPLOUY" and figures(tab)[0] == "Rolls 0"
  expect tab.count(css(".refused")) == 0
  tab.click("Pencil")
  expect sketched_faces(tab) == "56312"
  tab.click("Bring back")
  expect die_of(tab) == par_die and record_of(tab) == ["UGLY", "P"]
  expect tab.is_disabled("Roll the sketch")

  tab.click("Challenge")
  expect tab.is_enabled("Bring back")
  for mode in ["Free play", "Challenge"] { tab.click(mode) }
  expect record_of(tab) == ["UGLY", "P"] and tab.is_disabled("Bring back")
}

test "a tile refuses a foreign letter, and deleting or wiping refills the tray" {
  tab = open_challenge()
  steer(tab, par_route)
  type_on_sketch(tab, "ugx")
  expect die_of(tab) == "....UG" and tab.is_focused(css("#sketch-2"))
  expect tab.value(css("#sketch-2")) == "" and commentary_of(tab).starts_with("X isn’t in the tray")
  for _ in 0..2 { tab.press("backspace") }
  expect die_of(tab) == "....U." and dimmed_in_tray(tab) == "U"
  tab.click("Wipe")
  expect tray_of(tab) == "GLOPUY" and dimmed_in_tray(tab) == ""
}

test "switching stops a die that's rolling the sketch, and leaves the other mode's alone" {
  tab = open_with_die(par_die)
  tab.click("Challenge")
  write_die(tab, par_die)
  for label in ["Show a route", "Roll the sketch"] { tab.click(label) }
  wait(700ms)
  tab.click("Free play")
  wait(3s)
  expect figures(tab) == ["Rolls 0", "Par 7"] and tab.is_disabled("Roll the sketch")
  tab.click("Challenge")
  expect record_of(tab) == ["UG"]
}
