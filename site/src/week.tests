import test_tabs { css, open_blank_tab, open_tab, wait }
import ./player {
  day_of, monday, open_still_with_die, open_with_die, par_die, par_route, stars, steer, sunday,
}

with test_tabs

test "earlier weeks can be opened, but not the future" {
  tab = open_tab("/")
  expect tab.is_disabled("Later days")
  tab.click("Earlier days")
  expect tab.texts(css(".day"))
    == ["Tue 16", "Wed 17", "Thu 18", "Fri 19", "Sat 20", "Sun 21", "Mon 22"]
}

test "the day is the player's own, and midnight doesn't take the open puzzle away" {
  tab = open_blank_tab()
  tab.set_time_zone("Pacific/Honolulu")
  tab.visit("/")
  expect day_of(tab) == sunday
  wait(62m)
  expect day_of(tab) == sunday
  tab.click(css(".day", text: "Today"))
  expect day_of(tab) == monday
}

test "a day's stars go by its own par, whichever puzzle is open" {
  tab = open_with_die("AETSRN")
  steer(tab, "LRDDLDLLDUD")
  tab.click(sunday)
  expect tab.count(css(".week .earned")) == 2 and stars(tab, ".scoreline") == "0 of 3 stars"
}

test "the week says whose stars it shows, in a window of any width" {
  set_time_limit(120s)
  tab = open_still_with_die(par_die)
  tab.resize(each(1280, 1001, 901, 340), 700)
  steer(tab, par_route)
  for (mode, stars) in [("Free play", 3), ("Challenge", 0)] {
    tab.click(mode)
    expect tab.texts(css(".week-mode")) == ["{mode} stars"]
    expect tab.attribute(monday, "aria-description") == "{stars} of 3 stars in {mode}"
    expect not tab.overflows_horizontally(css("html, .masthead, .scoreline, .result"))
  }
}
