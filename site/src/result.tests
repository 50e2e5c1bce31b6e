import clock { FakeClock }
import test_tabs { BrowserTab, css, open_tab, wait }
import ./player {
  day_of, die_of, figures, mode_of, open_challenge, open_still, open_still_with_die, open_with_die,
  par_die, par_route, record_of, sketched_faces, steer, store_monday, type_on_sketch, write_die,
}

with test_tabs

test "par earns three stars, and the score can be shared" {
  tab = open_with_die(par_die)
  expect tab.count(css(".result")) == 0
  steer(tab, par_route)
  expect tab.is_visible("Out in 7!") and tab.is_visible("That’s par.")
  tab.click("Share")
  expect tab.copied() == "The Spelling Die 🎲 Monday, Mar 1, 2027\n★★★ 7 rolls, par 7, no hints"
  tab.click("Try another way")
  expect record_of(tab).is_empty() and tab.count(css(".result")) == 0
}

test "a sketch that reaches the exit earns nothing" {
  tab = open_with_die(par_die)
  tab.click("Pencil")
  steer(tab, par_route)
  expect figures(tab) == ["Rolls 0", "Par 7"]
}

test "any words in the list will do" {
  tab = open_with_die("YPLEUG")
  steer(tab, par_route)
  expect record_of(tab) == ["UGLY", "PEP"] and tab.is_visible("That’s par.")
}

test "the hints lead to a solution, and are counted in the score" {
  tab = open_tab("/")
  tab.click("Show a route")
  expect tab.count(css(".rack input")) == 7
  expect tab.texts(css(".hints p")) == ["This route can be spelled in par."]
  tab.click("Show initials")
  tab.reload()
  expect tab.texts(css(".hints b")) == ["U··· P··"]
  tab.click("Restart")
  tab.click("This route")
  write_die(tab, par_die)
  tab.click("Roll the sketch")
  wait(3s)
  tab.click("Share")
  expect tab.copied() == "The Spelling Die 🎲 Monday, Mar 1, 2027\n★★★ 7 rolls, par 7, 2 hints"
  tab.click("Try another way")
  tab.click("Show the words")
  expect tab.texts(css(".hints b")) == ["UGLY POP"] and tab.count(css(".hints header button")) == 0
}

test "a double click on the initials doesn't give the words away" {
  tab = open_tab("/")
  tab.click("Show a route")
  tab.double_click("Show initials")
  expect tab.texts(css(".hints b")) == ["U··· P··"]
}

test "each hint takes a press of its own, in a wide window or a narrow one" {
  set_time_limit(120s)
  (width, is_by_key) = each((1280, false), (390, false), (1280, true))
  tab = open_still()
  tab.resize(width, 800)
  for (offer, hint) in [
    ("Show a route", "This route can be spelled in par."),
    ("Show initials", "This route spells U··· P··"),
    ("Show the words", "This route spells UGLY POP"),
  ] {
    if is_by_key {
      tab.focus(offer)
      tab.key_down("enter")
      tab.key_repeat("enter")
      tab.key_up("enter")
    } else {
      tab.double_click(offer)
    }

    expect tab.texts(css(".hints p")) == [hint]
  }
}

test "a longer way out earns fewer stars" {
  tab = open_with_die("AETRSN")
  steer(tab, "DLLDRRDLLLDUD")
  expect tab.is_visible("Out in 13!") and tab.count(css(".result .earned")) == 1
  expect tab.is_visible("Get out in 11 for two stars, or 7 for three.")
  tab.click("Try another way")
  write_die(tab, "AETSRN")
  steer(tab, "LRDDLDLLDUD")
  expect record_of(tab) == ["TARN", "TEAR", "ART"] and tab.count(css(".result .earned")) == 2
  tab.click("Share")
  expect tab.copied() == "The Spelling Die 🎲 Monday, Mar 1, 2027\n★★☆ 11 rolls, par 7, no hints"
}

test "a par with no hints is still shared as one, after the hints are read and it's played again" {
  tab = open_with_die(par_die)
  steer(tab, par_route)
  tab.click("Try another way")
  for offer in ["Show a route", "Show initials", "Show the words"] { tab.click(offer) }
  tab.click("Roll the sketch")
  wait(3s)
  tab.click("Share")
  expect tab.copied() == "The Spelling Die 🎲 Monday, Mar 1, 2027\n★★★ 7 rolls, par 7, no hints"
}

test "it's the best score that's shared, and not a worse one that came after it" {
  tab = open_with_die(par_die)
  tab.click("Show a route")
  tab.click("Roll the sketch")
  wait(3s)
  write_die(tab, "AETSRN")
  steer(tab, "LRDDLDLLDUD")
  expect tab.is_visible("Out in 11!") and tab.is_visible("Get out in 7 for the third star.")
  tab.click("Share")
  expect tab.copied() == "The Spelling Die 🎲 Monday, Mar 1, 2027\n★★★ 7 rolls, par 7, 1 hint"
}

fn verdict_of(tab: BrowserTab) -> List<Text> { tab.texts(css(".result p")) }

test "Free play doesn't name the setter's words until the Challenge has three stars" {
  set_time_limit(120s)
  tab = open_still_with_die("POYLGU")
  steer(tab, par_route)
  expect tab.count(css(".result .earned")) == 3 and verdict_of(tab) == ["That’s par."]
  tab.click("Try the challenge")
  expect mode_of(tab) == "Challenge" and die_of(tab) == "......" and tab.count(css(".earned")) == 0

  write_die(tab, "LUGOPY")
  steer(tab, "DRLLLDDLD")
  expect record_of(tab) == ["POP", "GUY", "POP"] and tab.count(css(".result .earned")) == 2
  expect verdict_of(tab) == ["Get out in 7 for the third star."]
  expect not tab.is_visible("Try the challenge")
  tab.click("Free play")
  expect verdict_of(tab) == ["That’s par."]
  tab.click("Try the challenge")

  write_die(tab, "POYLGU")
  steer(tab, par_route)
  for mode in ["Challenge", "Free play"] {
    tab.click(mode)
    expect verdict_of(tab) == ["That’s par. The setter had UGLY POP."]
    expect tab.count(css(".result .earned")) == 3 and not tab.is_visible("Try the challenge")
  }
}

test "nor does it say that they were found, and another board's Challenge doesn't count" {
  set_time_limit(120s)
  tab = open_challenge()
  for mode in ["Challenge", "Free play"] {
    tab.click(mode)
    write_die(tab, par_die)
    steer(tab, par_route)
    expect verdict_of(tab) == ["That’s par, with the setter’s own words."]
  }

  for label in ["How to play", "Try the warm-up"] { tab.click(label) }
  write_die(tab, "NLEITS")
  steer(tab, "URURUR")
  expect record_of(tab) == ["LISTEN"] and verdict_of(tab) == ["That’s par."]
  tab.click("Try the challenge")
  expect mode_of(tab) == "Challenge" and day_of(tab) == "Warm-up"
}

test "the setter's letters aren't credited as their words, if the record groups them another way" {
  var september_27 = FakeClock()
  september_27.ms += 210 * 24h.ms()
  with Clock = edit september_27 {
    tab = open_challenge()
    expect day_of(tab) == "Monday, Sep 27, 2027"
    tab.click("Show a route")
    type_on_sketch(tab, "TENDARE")
    tab.press("enter")
    wait(3s)
    expect tab.is_visible("Out in 7!") and record_of(tab) == ["TEN", "DARE"]
    expect verdict_of(tab) == ["That’s par. The setter had TEND ARE."]
  }
}

test "a tab that missed two hints gives the third, whatever its button offered" {
  tab = open_tab("/")
  store_monday(tab, `{"hints":2}`, is_heard: false)
  tab.click("Show a route")
  expect sketched_faces(tab) == "5631242"
  expect tab.texts(css(".hints p")) == ["This route spells UGLY POP"]
}

test "the challenge is offered after a longer way out too" {
  tab = open_with_die("AETSRN")
  steer(tab, "LRDDLDLLDUD")
  expect tab.is_visible("Out in 11!") and tab.is_visible("Try the challenge")
}

test "a hint that's taken in Free play counts in the Challenge, whose score is shared by that name" {
  tab = open_tab("/")
  for label in ["Show a route", "Challenge"] { tab.click(label) }
  expect sketched_faces(tab) == "" and tab.texts(css(".hints header button")) == ["Show initials"]
  write_die(tab, par_die)
  steer(tab, par_route)
  for label in ["Try another way", "Show initials", "Bring back", "Share"] { tab.click(label) }
  expect tab.copied()
    == "The Spelling Die 🎲 Challenge: Monday, Mar 1, 2027\n★★★ 7 rolls, par 7, 1 hint"
}

test "and the other way round, even in a tab that's open" {
  set_time_limit(120s)
  (free, challenge) = (open_with_die(par_die), open_challenge())
  steer(free, "DDL")
  challenge.click("Show a route")
  expect sketched_faces(challenge) == "5631242"
  expect free.is_visible("Show initials") and free.is_disabled("Roll the sketch")
  steer(free, "LDLD")
  free.click("Share")
  expect free.copied() == "The Spelling Die 🎲 Monday, Mar 1, 2027\n★★★ 7 rolls, par 7, 1 hint"
}
