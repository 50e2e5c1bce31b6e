// What's saved, and how it comes back.
import test_tabs { css, open_tab, wait }
import ../player {
  die_of, figures, monday, on_show_in_pencil, open_partway, open_with_die, par_die, par_route,
  record_of, stars, steer, store_monday, sunday, write_die,
}

with test_tabs

test "a reload keeps the die, the route and the sketch" {
  tab = open_tab("/")
  steer(tab, "DDL")
  write_die(tab, par_die)
  tab.click("Roll")
  steer(tab, "DD")
  tab.reload()
  expect die_of(tab) == par_die and record_of(tab) == ["UG"]
  tab.click("Pencil")
  expect tab.count(css(".rack input")) == 3
}

test "the best score outlasts a restart, and shows in the week" {
  tab = open_with_die(par_die)
  expect figures(tab) == ["Rolls 0", "Par 7"] and stars(tab, ".scoreline") == "0 of 3 stars"
  steer(tab, par_route)
  tab.click("Restart")
  tab.reload()
  steer(tab, "D")
  expect figures(tab) == ["Rolls 1", "Par 7", "Best 7"]
  expect stars(tab, ".scoreline") == "3 of 3 stars"
    and stars(tab, ".day:nth-of-type(8)") == "3 of 3 stars"
  expect tab.count(css(".week .earned")) == 3
}

test "each day has its own puzzle and its own work" {
  tab = open_with_die(par_die)
  tab.click("Pencil")
  steer(tab, par_route)
  tab.click("Roll the sketch")
  wait(700ms)
  tab.click(sunday)
  wait(3s)
  expect die_of(tab) == "......" and figures(tab) == ["Rolls 0", "Par 12"]
  expect tab.count(css(".rack input")) == 0
  tab.click(monday)
  expect die_of(tab) == par_die and record_of(tab) == ["UG"]
}

test "a saved route is replayed only as far as the rules allow" {
  tab = open_tab("/")
  store_monday(tab, `{"draft":{"labels":"YPLOUG","route":["south","south","east","east"]}}`)
  tab.reload()
  expect record_of(tab) == ["UG"]
  tab.store(:local, "spelling-die", "not JSON")
  tab.reload()
  expect die_of(tab) == "......"
}

test "a very long game is restored, and goes on" {
  // Rolling down and back up again spells MAMA for as long as anyone likes.
  tab = open_tab("/")
  route = List.filled(200, `"south","north"`).join(",")
  store_monday(tab, `{"draft":{"labels":"ABCDMF","route":[` + route + `]}}`)
  tab.reload()
  steer(tab, "DU")
  wait(1s)
  expect figures(tab) == ["Rolls 402", "Par 7"]
  tab.type("Face 2, front", "x")
  tab.click("Pencil")
  steer(tab, "DU")
  expect tab.count(css(".rack input")) == 404
}

// That happens when a route stopped on the exit, short of a word that has since joined the list.
test "a saved route that comes back as a win is scored" {
  tab = open_tab("/")
  route = `["south","south","west","west","south","west","south"]`
  store_monday(tab, `{"draft":{"labels":"YPLOUG","route":` + route + `}}`)
  if each(true, false) {
    tab.reload()
  } else {
    tab.click(sunday)
    tab.click(monday)
  }

  expect tab.is_visible("Out in 7!")
  expect figures(tab) == ["Rolls 7", "Par 7", "Best 7"]
}

type Deed = roll | undo | restart | retype | wipe | pencil | hint | follow

test "whatever the player did last is saved" {
  set_time_limit(120s)
  (deed, die, rolls, sketched) = each(
    (Deed.roll, par_die, 4, "5631242"),
    (Deed.undo, par_die, 2, "5631242"),
    (Deed.restart, par_die, 0, "5631242"),
    (Deed.retype, "YPLEUG", 0, "5631242"),
    (Deed.wipe, "......", 0, "5631242"),
    (Deed.pencil, par_die, 3, "563124"),
    (Deed.hint, par_die, 3, "5631242"),
    (Deed.follow, par_die, 7, "5631242"),
  )
  tab = open_partway()
  match deed {
    :roll => steer(tab, "L")
    :undo => tab.click("Undo")
    :restart => tab.click("Restart")
    :retype => tab.type("Face 4, left", "e")
    :wipe => tab.click("Wipe")
    :pencil => for label in ["Pencil", "Undo"] { tab.click(label) }
    :hint => for label in ["Pencil", "Restart", "Show a route"] { tab.click(label) }
    :follow => {
      tab.click("Roll the sketch")
      wait(2s)
    }
  }

  tab.reload()
  expect on_show_in_pencil(tab) == "{die}, Rolls {rolls}, Pencil: {sketched}"
}

test "someone who had only sketched gets the pencil back, and someone who had rolled doesn't" {
  tab = open_partway()
  tab.reload()
  expect tab.attribute("Pencil", "aria-pressed") == "false"
  tab.click("Restart")
  tab.reload()
  expect tab.attribute("Pencil", "aria-pressed") == "true"
  tab.click(sunday)
  tab.click(monday)
  expect tab.attribute("Pencil", "aria-pressed") == "true"
}

// A tab from before there were modes would call anything new in that text damage, and save over it.
test "playing a Challenge leaves Free play's saved text as it was" {
  tab = open_with_die("AETSRN")
  steer(tab, "LRDDLDLLDUD")
  before = tab.stored(:local, "spelling-die")
  tab.click("Challenge")
  write_die(tab, par_die)
  steer(tab, par_route)
  expect figures(tab)[2] == "Best 7" and tab.stored(:local, "spelling-die") == before
  tab.click("Free play")
  expect figures(tab) == ["Rolls 11", "Par 7", "Best 11"]
}
