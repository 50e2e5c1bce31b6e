// A saved text that can't be read whole: rule 8 of the README.
import test_tabs { BrowserTab, css, open_blank_tab, open_tab, wait }
import ../player {
  die_of, mode_of, open_challenge, open_with_die, par_die, par_route, record_of, stars, steer,
  sunday, write_die,
}

with test_tabs

const some_is_lost = "Some saved work couldn’t be read. The rest is still here."
const all_is_lost = "Your saved work couldn’t be read, so you’re starting afresh."

fn says(tab: BrowserTab, notice: Str) -> Bool { tab.screen().contains(notice) }

fn has_copy_of(tab: BrowserTab, text: Str) -> Bool {
  tab.stored_keys(:local).any(key => tab.stored(:local, key) == text)
}

// What's saved, with an entry for February 28 that can't be read.
fn with_damaged_day(tab: BrowserTab) -> Text {
  entry = `"2027-02-28":{"draft":{"labels":"ABCDEF","route":["sideways"],"sketch":[]},"hints":0}`
  (tab.stored(:local, "spelling-die") else "").replace(`"entries":{`, `"entries":{` + entry + ",")
}

test "a damaged day costs only that day, and the page says so" {
  tab = open_with_die(par_die)
  steer(tab, par_route)
  damaged = with_damaged_day(tab)
  tab.store(:local, "spelling-die", damaged)
  tab.reload()
  expect tab.is_visible("Out in 7!") and stars(tab, ".scoreline") == "3 of 3 stars"
  wait(1m)
  expect says(tab, some_is_lost)
  tab.click(sunday)
  expect die_of(tab) == "......"
  tab.type("Face 1, top", "a")

  tab.reload()
  expect stars(tab, ".scoreline") == "3 of 3 stars" and not says(tab, some_is_lost)
  tab.click(sunday)
  expect die_of(tab) == "A....." and has_copy_of(tab, damaged)
}

test "if nothing can be read, the page says so and starts afresh" {
  tab = open_with_die(par_die)
  tab.store(:local, "spelling-die", `{"entr`)
  tab.reload()
  expect die_of(tab) == "......" and says(tab, all_is_lost)
  tab.type("Face 1, top", "a")
  tab.reload()
  expect die_of(tab) == "A....." and not says(tab, all_is_lost) and has_copy_of(tab, `{"entr`)
}

test "damage that comes while the page is open costs no good day, heard of or not" {
  set_time_limit(120s)
  tab = open_with_die(par_die)
  steer(tab, par_route)
  tab.click("Restart")
  damaged = with_damaged_day(tab)
  tab.store(:local, "spelling-die", damaged, is_heard: each(true, false))
  tab.click(each("Roll down", "Show a route"))
  expect die_of(tab) == par_die and tab.is_enabled("Bring back")
  expect says(tab, some_is_lost)
  tab.reload()
  expect die_of(tab) == par_die and stars(tab, ".scoreline") == "3 of 3 stars"
  expect has_copy_of(tab, damaged)
}

test "an open tab takes up the newer days in a damaged text, and keeps those that it had read" {
  tab = open_with_die(par_die)
  damaged = `{"entries":{"2027-02-28":{"hints":0,"best":{"rolls":12,"hints":0}},"2027-03-01":{"dra`
  tab.store(:local, "spelling-die", damaged, is_heard: each(true, false))
  steer(tab, "D")
  tab.reload()
  expect record_of(tab) == ["U"] and tab.count(css(".week .earned")) == 3
}

test "a move is saved even if it leads back to what this tab read before the damage" {
  tab = open_with_die(par_die)
  tab.store(
    :local,
    "spelling-die",
    with_damaged_day(tab).replace(`"route":[]`, `"route":["south"]`),
  )
  expect record_of(tab) == ["U"]
  tab.click("Undo")
  tab.reload()
  expect die_of(tab) == par_die and record_of(tab) == []
}

test "two tabs each tell of damage once, and go on with one game" {
  tabs = [open_with_die(par_die), open_tab("/")]
  tabs[0].store(:local, "spelling-die", with_damaged_day(tabs[0]))
  for tab in tabs {
    expect says(tab, some_is_lost)
    tab.click("Dismiss")
    tab.focus(css("#board"))
  }

  for roll in 0..4 { steer(tabs[roll % 2], par_route[roll..roll + 1]) }
  expect tabs.all(tab => record_of(tab) == ["UGLY"] and not says(tab, some_is_lost))
}

test "a damaged text stays where it is while there's no room for a copy" {
  tab = open_with_die(par_die)
  damaged = with_damaged_day(tab)
  tab.store(:local, "spelling-die", damaged)
  tab.reload()
  tab.set_storage_full(true)
  tab.click("Show a route")
  tab.click("Roll")
  steer(tab, "DDL")
  expect record_of(tab) == ["UGL"] and tab.is_visible("Show initials")
  expect tab.stored(:local, "spelling-die") == damaged

  tab.set_storage_full(false)
  steer(tab, "L")
  tab.reload()
  expect record_of(tab) == ["UGLY"] and tab.is_visible("Show initials")
  expect has_copy_of(tab, damaged)
}

test "a second damaged text doesn't replace the copy of the first" {
  tab = open_tab("/")
  for text in [`{"entr`, "not JSON"] {
    tab.store(:local, "spelling-die", text)
    tab.reload()
    tab.type("Face 1, top", "a")
  }

  expect has_copy_of(tab, `{"entr`) and has_copy_of(tab, "not JSON")
}

fn damage_challenge(tab: BrowserTab, good: Str, bad: Str, is_heard: Bool = true) -> Text {
  damaged = (tab.stored(:local, "spelling-die-challenge") else "").replace(good, bad)
  tab.store(:local, "spelling-die-challenge", damaged, is_heard: is_heard)
  damaged
}

// The release before Challenge saved this, for a way out in nine rolls with two hints.
const released_text = `{"entries":{"2027-03-01":{"draft":{"labels":"EAGRLE",`
  + `"route":["south","south","west","west","south","west","south","north","south"],`
  + `"sketch":["south","south","west","west","south","west","south"]},`
  + `"hints":2,"best":{"rolls":9,"hints":2}}}}`

test "what was saved before is Free play, and a Challenge die with two Ys is damage" {
  set_time_limit(120s)
  tab = open_blank_tab()
  tab.store(:local, "spelling-die", released_text)
  tab.visit("/")
  expect mode_of(tab) == "Free play" and stars(tab, ".scoreline") == "2 of 3 stars"
  expect tab.is_visible("Out in 9!") and tab.count(css(".damage")) == 0
  tab.click("Challenge")
  expect die_of(tab) == "......" and tab.count(css(".earned")) == 0
  expect tab.is_visible("Show the words")
  write_die(tab, par_die)
  tab.click(sunday)
  tab.type("Face 1, top", "a")

  damaged = damage_challenge(tab, par_die, "YYLOUG")
  tab.reload()
  expect says(tab, some_is_lost) and mode_of(tab) == "Challenge" and die_of(tab) == "......"
  tab.click(sunday)
  expect die_of(tab) == "A....."
  tab.type("Face 2, front", "a")
  tab.reload()
  expect not says(tab, some_is_lost) and has_copy_of(tab, damaged)
  expect tab.stored(:local, "spelling-die") == released_text
}

test "a foreign letter is reported whichever board and mode are open, until any save" {
  tab = open_challenge()
  tab.type("Face 1, top", "y")
  tab.click(sunday)
  tab.type("Face 1, top", "a")
  tab.click("Free play")
  damaged = damage_challenge(tab, "A.....", "Z.....")
  tab.reload()
  expect says(tab, some_is_lost)
  steer(tab, "D")
  tab.reload()
  expect not says(tab, some_is_lost)
    and tab.stored(:local, "spelling-die-challenge.unread") == damaged
  tab.click("Challenge")
  expect die_of(tab) == "Y....."
}

test "a Challenge that's open keeps its own die when the saved one is damaged, heard of or not" {
  tab = open_challenge()
  write_die(tab, par_die)
  damaged = damage_challenge(tab, par_die, "YYLOUG", is_heard: each(true, false))
  steer(tab, "D")
  expect says(tab, some_is_lost)
  tab.reload()
  expect die_of(tab) == par_die and record_of(tab) == ["U"] and has_copy_of(tab, damaged)
}

test "nobody starts afresh while either mode's work can be read" {
  tab = open_challenge()
  tab.type("Face 1, top", "y")
  tab.store(:local, "spelling-die", "not JSON")
  tab.reload()
  expect says(tab, some_is_lost) and die_of(tab) == "Y....."
  _ = damage_challenge(tab, "Y.....", "YY....")
  tab.reload()
  expect says(tab, all_is_lost) and die_of(tab) == "......"
}
