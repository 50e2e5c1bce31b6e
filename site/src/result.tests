import clock { FakeClock }
import test_tabs { BrowserTab, css, wait }
import ./player {
  day_of, die_of, figures, mode_of, open_challenge, open_still_with_die, open_with_die, par_die,
  par_route, record_of, steer, type_on_sketch, write_die,
}

with test_tabs

test "par earns three stars, and the score can be shared" {
  tab = open_with_die(par_die)
  expect tab.count(css(".result")) == 0
  steer(tab, par_route)
  expect tab.is_visible("Out in 7!") and tab.is_visible("That’s par.")
  tab.click("Share")
  expect tab.copied() == "The Spelling Die 🎲 Monday, Mar 1, 2027\n★★★ 7 rolls, par 7, no hints"
  tab.click("Try another way")
  expect record_of(tab).is_empty() and tab.count(css(".result")) == 0
}

test "a sketch that reaches the exit earns nothing" {
  tab = open_with_die(par_die)
  tab.click("Pencil")
  steer(tab, par_route)
  expect figures(tab) == ["Rolls 0", "Par 7"]
}

test "any words in the list will do" {
  tab = open_with_die("YPLEUG")
  steer(tab, par_route)
  expect record_of(tab) == ["UGLY", "PEP"] and tab.is_visible("That’s par.")
}

test "a longer way out earns fewer stars" {
  tab = open_with_die("AETRSN")
  steer(tab, "DLLDRRDLLLDUD")
  expect tab.is_visible("Out in 13!") and tab.count(css(".result .earned")) == 1
  expect tab.is_visible("Get out in 11 for two stars, or 7 for three.")
  tab.click("Try another way")
  write_die(tab, "AETSRN")
  steer(tab, "LRDDLDLLDUD")
  expect record_of(tab) == ["TARN", "TEAR", "ART"] and tab.count(css(".result .earned")) == 2
  tab.click("Share")
  expect tab.copied() == "The Spelling Die 🎲 Monday, Mar 1, 2027\n★★☆ 11 rolls, par 7, no hints"
}

test "a par with no hints is still shared as one, after the hints are read and it's played again" {
  tab = open_with_die(par_die)
  steer(tab, par_route)
  tab.click("Try another way")
  for offer in ["Show a route", "Show initials", "Show the words"] { tab.click(offer) }
  tab.click("Roll the sketch")
  wait(3s)
  tab.click("Share")
  expect tab.copied() == "The Spelling Die 🎲 Monday, Mar 1, 2027\n★★★ 7 rolls, par 7, no hints"
}

test "it's the best score that's shared, and not a worse one that came after it" {
  tab = open_with_die(par_die)
  tab.click("Show a route")
  tab.click("Roll the sketch")
  wait(3s)
  write_die(tab, "AETSRN")
  steer(tab, "LRDDLDLLDUD")
  expect tab.is_visible("Out in 11!") and tab.is_visible("Get out in 7 for the third star.")
  tab.click("Share")
  expect tab.copied() == "The Spelling Die 🎲 Monday, Mar 1, 2027\n★★★ 7 rolls, par 7, 1 hint"
}

fn verdict_of(tab: BrowserTab) -> List<Text> { tab.texts(css(".result p")) }

test "Free play doesn't name the setter's words until the Challenge has three stars" {
  set_time_limit(120s)
  tab = open_still_with_die("POYLGU")
  steer(tab, par_route)
  expect tab.count(css(".result .earned")) == 3 and verdict_of(tab) == ["That’s par."]
  tab.click("Try the challenge")
  expect mode_of(tab) == "Challenge" and die_of(tab) == "......" and tab.count(css(".earned")) == 0

  write_die(tab, "LUGOPY")
  steer(tab, "DRLLLDDLD")
  expect record_of(tab) == ["POP", "GUY", "POP"] and tab.count(css(".result .earned")) == 2
  expect verdict_of(tab) == ["Get out in 7 for the third star."]
  expect not tab.is_visible("Try the challenge")
  tab.click("Free play")
  expect verdict_of(tab) == ["That’s par."]
  tab.click("Try the challenge")

  write_die(tab, "POYLGU")
  steer(tab, par_route)
  for mode in ["Challenge", "Free play"] {
    tab.click(mode)
    expect verdict_of(tab) == ["That’s par. The setter had UGLY POP."]
    expect tab.count(css(".result .earned")) == 3 and not tab.is_visible("Try the challenge")
  }
}

test "Free play credits the setter's words only once that same board's Challenge is won" {
  set_time_limit(120s)
  tab = open_challenge()
  for mode in ["Challenge", "Free play"] {
    tab.click(mode)
    write_die(tab, par_die)
    steer(tab, par_route)
    expect verdict_of(tab) == ["That’s par, with the setter’s own words."]
  }

  for label in ["How to play", "Try the warm-up"] { tab.click(label) }
  write_die(tab, "NLEITS")
  steer(tab, "URURUR")
  expect record_of(tab) == ["LISTEN"] and verdict_of(tab) == ["That’s par."]
  tab.click("Try the challenge")
  expect mode_of(tab) == "Challenge" and day_of(tab) == "Warm-up"
}

test "the setter's letters aren't credited as their words, if the record groups them another way" {
  var september_27 = FakeClock()
  september_27.ms += 210 * 24h.ms()
  with Clock = edit september_27 {
    tab = open_challenge()
    expect day_of(tab) == "Monday, Sep 27, 2027"
    tab.click("Show a route")
    type_on_sketch(tab, "TENDARE")
    tab.press("enter")
    wait(3s)
    expect tab.is_visible("Out in 7!") and record_of(tab) == ["TEN", "DARE"]
    expect verdict_of(tab) == ["That’s par. The setter had TEND ARE."]
  }
}

test "the challenge is offered even after a way out that's over par" {
  tab = open_with_die("AETSRN")
  steer(tab, "LRDDLDLLDUD")
  expect tab.is_visible("Out in 11!") and tab.is_visible("Try the challenge")
}
