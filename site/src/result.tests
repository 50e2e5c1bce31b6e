import test_tabs { css, open_tab, wait }
import ./player { open_with_die, par_die, par_route, record_of, steer, write_die }

with test_tabs

test "par earns three stars, and the score can be shared" {
  tab = open_with_die(par_die)
  expect tab.count(css(".result")) == 0
  steer(tab, par_route)
  expect tab.is_visible("Out in 7!") and tab.is_visible("That’s par, with the setter’s own words.")
  tab.click("Share")
  expect tab.copied() == "The Spelling Die 🎲 Monday, Mar 1, 2027\n★★★ 7 rolls, par 7, no hints"
  tab.click("Try another way")
  expect record_of(tab).is_empty() and tab.count(css(".result")) == 0
}

test "any words in the list will do" {
  tab = open_with_die("YPLEUG")
  steer(tab, par_route)
  expect record_of(tab) == ["UGLY", "PEP"]
    and tab.is_visible("That’s par. The setter had UGLY POP.")
}

test "the hints lead to a solution, and are counted in the score" {
  tab = open_tab("/")
  tab.click("Show a route")
  expect tab.count(css(".rack input")) == 7
  expect tab.texts(css(".hints p")) == ["This route can be spelled in par."]
  tab.click("Show initials")
  tab.reload()
  expect tab.texts(css(".hints b")) == ["U··· P··"]
  tab.click("Restart")
  tab.click("This route")
  write_die(tab, par_die)
  tab.click("Roll the sketch")
  wait(3s)
  tab.click("Share")
  expect tab.copied() == "The Spelling Die 🎲 Monday, Mar 1, 2027\n★★★ 7 rolls, par 7, 2 hints"
  tab.click("Try another way")
  tab.click("Show the words")
  expect tab.texts(css(".hints b")) == ["UGLY POP"] and tab.count(css(".hints header button")) == 0
}

test "a double click on the initials doesn't give the words away" {
  tab = open_tab("/")
  tab.click("Show a route")
  tab.double_click("Show initials")
  expect tab.texts(css(".hints b")) == ["U··· P··"]
}

test "each hint takes a press of its own, in a wide window or a narrow one" {
  set_time_limit(120s)
  (width, is_by_key) = each((1280, false), (390, false), (1280, true))
  tab = open_tab("/")
  tab.set_reduced_motion(true)
  tab.resize(width, 800)
  for (offer, hint) in [
    ("Show a route", "This route can be spelled in par."),
    ("Show initials", "This route spells U··· P··"),
    ("Show the words", "This route spells UGLY POP"),
  ] {
    if is_by_key {
      tab.focus(offer)
      tab.key_down("enter")
      tab.key_repeat("enter")
      tab.key_up("enter")
    } else {
      tab.double_click(offer)
    }

    expect tab.texts(css(".hints p")) == [hint]
  }
}

test "a longer way out earns fewer stars" {
  tab = open_with_die("AETRSN")
  steer(tab, "DLLDRRDLLLDUD")
  expect tab.is_visible("Out in 13!") and tab.count(css(".result .earned")) == 1
  expect tab.is_visible("Get out in 11 for two stars, or 7 for three.")
  tab.click("Try another way")
  write_die(tab, "AETSRN")
  steer(tab, "LRDDLDLLDUD")
  expect record_of(tab) == ["TARN", "TEAR", "ART"] and tab.count(css(".result .earned")) == 2
  tab.click("Share")
  expect tab.copied() == "The Spelling Die 🎲 Monday, Mar 1, 2027\n★★☆ 11 rolls, par 7, no hints"
}

test "a par with no hints is still shared as one, after the hints are read and it's played again" {
  tab = open_with_die(par_die)
  steer(tab, par_route)
  tab.click("Try another way")
  for offer in ["Show a route", "Show initials", "Show the words"] { tab.click(offer) }
  tab.click("Roll the sketch")
  wait(3s)
  tab.click("Share")
  expect tab.copied() == "The Spelling Die 🎲 Monday, Mar 1, 2027\n★★★ 7 rolls, par 7, no hints"
}

test "it's the best score that's shared, and not a worse one that came after it" {
  tab = open_with_die(par_die)
  tab.click("Show a route")
  tab.click("Roll the sketch")
  wait(3s)
  write_die(tab, "AETSRN")
  steer(tab, "LRDDLDLLDUD")
  expect tab.is_visible("Out in 11!") and tab.is_visible("Get out in 7 for the third star.")
  tab.click("Share")
  expect tab.copied() == "The Spelling Die 🎲 Monday, Mar 1, 2027\n★★★ 7 rolls, par 7, 1 hint"
}
