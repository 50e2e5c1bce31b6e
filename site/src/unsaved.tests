import test_tabs { BrowserTab, css, open_tab, role }
import ./player { open_challenge, open_with_die, par_die, par_route, steer, write_die }

with test_tabs

const monday = "Monday, Mar 1, 2027"
const sunday = "Sunday, Feb 28, 2027"
const saturday = "Saturday, Feb 27, 2027"

// A warning counts only if it outlasts a player who dismisses whatever they can.
fn warns(tab: BrowserTab) -> Bool {
  while tab.is_visible("Dismiss") { tab.click("Dismiss") }
  tab.texts(role(:alert)).any(text => text.contains("saved"))
}

fn has_three_stars(tab: BrowserTab, day: Str) -> Bool {
  (tab.attribute(day, "aria-description") else "").starts_with("3 of 3 stars")
}

test "a tab that has stopped saving says so after each win" {
  set_time_limit(120s)
  tab = open_with_die(par_die)
  tab.set_reduced_motion(true)
  tab.set_storage_full(true)
  steer(tab, "D")
  _ = warns(tab)
  tab.set_storage_full(false)
  other = open_tab("/")
  other.click(saturday)
  steer(other, "R")

  steer(tab, par_route[1..])
  expect has_three_stars(tab, monday) and (warns(tab) or has_three_stars(open_tab("/"), monday))
  tab.click(sunday)
  write_die(tab, "AHSDRY")
  steer(tab, "LURULULDLLLD")
  expect has_three_stars(tab, sunday) and (warns(tab) or has_three_stars(open_tab("/"), sunday))
}

test "the warning shows in either mode, and goes once the work is saved" {
  tab = open_challenge()
  write_die(tab, par_die)
  expect not warns(tab)
  tab.set_storage_full(true)
  steer(tab, "D")
  expect warns(tab)
  tab.click("Free play")
  expect warns(tab)

  tab.set_storage_full(false)
  tab.click("Challenge")
  steer(tab, par_route[1..])
  expect not warns(tab)
  tab.reload()
  expect tab.is_visible("Out in 7!") and tab.count(css(".tray")) == 1
}
