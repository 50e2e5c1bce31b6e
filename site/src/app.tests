import test_tabs { css, open_tab }
import ./player { commentary_of, die_of, open_with_die, par_die, record_of, steer, wednesday }

with test_tabs

test "six letters and the right route spell the way out" {
  tab = open_with_die(par_die)
  expect tab.count(css(".slot")) == 7
  steer(tab, "DDLLD")
  expect record_of(tab) == ["UGLY", "P"] and tab.count(css(".word")) == 1
  expect tab.count(css(".slot")) == 2
  expect commentary_of(tab) == "P… could still become a word."
  steer(tab, "LD")
  expect record_of(tab) == ["UGLY", "POP"] and tab.count(css(".word")) == 2
  expect commentary_of(tab) == "You’re out, in 7 rolls."
}

test "a roll that spells nothing is refused, with the reason" {
  tab = open_with_die(par_die)
  steer(tab, "DDR")
  expect record_of(tab) == ["UG"]
  expect commentary_of(tab) == "That would bring up O, and no word begins with UGO."
  steer(tab, "LU")
  expect record_of(tab) == ["UGL"] and commentary_of(tab) == "There’s a wall in the way."
}

test "the exit doesn't count partway through a word" {
  tab = open_with_die("YPLEUG")
  steer(tab, "DDLLDLD")
  expect commentary_of(tab) == "You’re out, in 7 rolls."
  tab.type("Face 2, front", "D")
  steer(tab, "DDLLDLD")
  expect commentary_of(tab) == "This is the exit, but DED isn’t a whole word yet."
}

test "a die that's out rolls no further, until a roll is undone" {
  tab = open_with_die(par_die)
  steer(tab, "DDLLDLDU")
  expect record_of(tab) == ["UGLY", "POP"]
  expect commentary_of(tab) == "You’re already out. Undo or restart to try another way."
  tab.click("Undo")
  expect record_of(tab) == ["UGLY", "PO"] and die_of(tab) == par_die
}

test "a die that can't go on says so" {
  tab = open_with_die("XXXXXX")
  steer(tab, "D")
  expect record_of(tab) == ["X"]
  expect commentary_of(tab) == "No roll from here spells anything. Undo, or change a letter."
}

test "changing a letter restarts the route, and retyping it or mistyping doesn't" {
  tab = open_with_die(par_die)
  steer(tab, "DDL")
  tab.type("Face 4, left", "o")
  tab.type("Face 4, left", "7")
  expect record_of(tab) == ["UGL"] and die_of(tab) == par_die
  tab.type("Face 4, left", "e")
  expect record_of(tab).is_empty() and die_of(tab) == "YPLEUG"
}

test "a word that the die can't finish is pointed out" {
  tab = open_with_die("XPLOUG")
  steer(tab, "DD")
  expect commentary_of(tab) == "UG… begins a word, but not one that this die can finish."
}

test "a screen reader is told where the die is" {
  tab = open_tab("/")
  steer(tab, "DDLLDL")
  expect tab.texts(css("#surroundings")) == [
    "The die is at column 1, row 4, on a clockwise spinner. Open ways: right, down. The exit is at column 1, row 5.",
  ]

  tab.click(wednesday)
  steer(tab, "UULDL")
  expect tab.texts(css("#surroundings")) == [
    "The die is at column 2, row 3, on a counterclockwise spinner. Open ways: right, down. The exit is at column 1, row 5.",
  ]
}

test "clicking and typing at random breaks nothing" {
  set_time_limit(120s)
  open_with_die(each(par_die, "AETSRN")).run_random_steps(80)
}

test "a lettered die is told what to do next, with either tool in hand" {
  tab = open_with_die(par_die)
  expect commentary_of(tab)
    == "Now roll to the exit. The letters that land on top have to spell words."
  tab.click("Pencil")
  expect commentary_of(tab) == "Pencil a route to see what it would spell."
  tab.click("Roll")
  steer(tab, "DDLL")
  expect commentary_of(tab) == "All whole words so far. Roll on."
}
