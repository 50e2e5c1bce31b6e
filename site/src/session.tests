import test_tabs { BrowserTab, css, wait }
import ./player {
  commentary_of, figures, monday, on_show_in_pencil, open_still, open_still_with_die, open_with_die,
  par_die, par_route, record_of, steer, store_monday, sunday, write_die,
}

with test_tabs

type Deed = roll | undo | restart | retype | wipe | pencil | hint | follow

// The die has rolled UGL, and the sketch is par's route.
fn open_partway() -> BrowserTab {
  tab = open_still_with_die(par_die)
  tab.click("Pencil")
  steer(tab, par_route)
  tab.click("Roll")
  steer(tab, "DDL")
  tab
}

test "whatever the player did last is saved" {
  set_time_limit(120s)
  (deed, die, rolls, sketched) = each(
    (Deed.roll, par_die, 4, "5631242"),
    (Deed.undo, par_die, 2, "5631242"),
    (Deed.restart, par_die, 0, "5631242"),
    (Deed.retype, "YPLEUG", 0, "5631242"),
    (Deed.wipe, "......", 0, "5631242"),
    (Deed.pencil, par_die, 3, "563124"),
    (Deed.hint, par_die, 3, "5631242"),
    (Deed.follow, par_die, 7, "5631242"),
  )
  tab = open_partway()
  match deed {
    :roll => steer(tab, "L")
    :undo => tab.click("Undo")
    :restart => tab.click("Restart")
    :retype => tab.type("Face 4, left", "e")
    :wipe => tab.click("Wipe")
    :pencil => for label in ["Pencil", "Undo"] { tab.click(label) }
    :hint => for label in ["Pencil", "Restart", "Show a route"] { tab.click(label) }
    :follow => {
      tab.click("Roll the sketch")
      wait(2s)
    }
  }

  tab.reload()
  expect on_show_in_pencil(tab) == "{die}, Rolls {rolls}, Pencil: {sketched}"
}

test "someone who had only sketched gets the pencil back, and someone who had rolled doesn't" {
  tab = open_partway()
  tab.reload()
  expect tab.attribute("Pencil", "aria-pressed") == "false"
  tab.click("Restart")
  tab.reload()
  expect tab.attribute("Pencil", "aria-pressed") == "true"
  tab.click(sunday)
  tab.click(monday)
  expect tab.attribute("Pencil", "aria-pressed") == "true"
}

test "the die goes back to where it left the sketch, and follows it from there" {
  tab = open_with_die("AETSRN")
  tab.click("Pencil")
  steer(tab, "LRDD")
  tab.click("Roll")
  steer(tab, "LRL")
  expect record_of(tab) == ["TAT"]
  tab.click("Roll the sketch")
  expect record_of(tab) == ["TA"]
  wait(1s)
  expect record_of(tab) == ["TARN"]
}

test "a new letter, an arrow or the pencil stops a die that's following the sketch" {
  set_time_limit(120s)
  deed = each(Deed.retype, Deed.roll, Deed.pencil)
  tab = open_partway()
  tab.click("Restart")
  tab.click("Roll the sketch")
  wait(700ms)
  match deed {
    :retype => tab.type("Face 4, left", "e")
    :roll => steer(tab, "L")
    else => tab.click("Pencil")
  }

  wait(3s)
  rolls = match deed {
    :retype => 0
    :roll => 3
    else => 2
  }

  expect on_show_in_pencil(tab).ends_with(", Rolls {rolls}, Pencil: 5631242")
  expect commentary_of(tab) == "That works! Now roll it."
}

test "two tabs that take turns on different days keep each other's work, hints and scores" {
  set_time_limit(120s)
  (on_monday, on_sunday) = (open_still(), open_still())
  write_die(on_monday, par_die)
  on_sunday.click(sunday)
  steer(on_monday, "DDL")
  on_sunday.click("Show a route")
  steer(on_monday, "LDL")
  on_sunday.click("Show initials")
  steer(on_monday, "D")
  on_sunday.type("Face 1, top", "a")

  third = open_still()
  third.click("Share")
  expect third.copied() == "The Spelling Die 🎲 Monday, Mar 1, 2027\n★★★ 7 rolls, par 7, no hints"
  third.click(sunday)
  expect on_show_in_pencil(third) == "A....., Rolls 0, Pencil: 321464562154"
  expect third.texts(css(".hints b")) == ["S···· D·· H···"]
}

test "a tab that was left open on the same day doesn't erase the work that's done in another" {
  (left_open, other) = (open_still(), open_partway())
  other.close()
  left_open.press("backspace")
  left_open.reload()
  expect on_show_in_pencil(left_open) == "YPLOUG, Rolls 2, Pencil: 5631242"
}

test "nor does one that was asleep, and didn't hear of it" {
  tab = open_still()
  entry = `{"draft":{"labels":"YPLOUG","route":["south","south"],"sketch":["west"]}}`
  store_monday(tab, entry, is_heard: false)
  steer(tab, "D")
  expect record_of(tab) == ["UG"]
  steer(tab, "L")
  tab.reload()
  expect on_show_in_pencil(tab) == "YPLOUG, Rolls 3, Pencil: 3"
}

test "two tabs that take turns on the same day play one game" {
  set_time_limit(120s)
  tabs = [open_still(), open_still()]
  write_die(tabs[0], par_die)
  for roll in 0..par_route.size {
    steer(tabs[roll % 2], par_route[roll..roll + 1])
    expect tabs.all(tab => record_of(tab).join("") == "UGLYPOP"[..roll + 1])
  }

  expect tabs.all(tab => figures(tab) == ["Rolls 7", "Par 7", "Best 7"])
}
