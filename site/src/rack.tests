import test_tabs { BrowserTab, css, open_tab, wait }
import ./player {
  commentary_of, die_of, open_with_die, par_die, par_route, record_of, sketched_faces, steer,
  type_on_sketch, write_die,
}

with test_tabs

test "a blank die moves in pencil, which shows the faces that would come up" {
  tab = open_tab("/")
  expect tab.is_disabled("Roll") and tab.is_disabled("Roll the sketch")
  steer(tab, par_route)
  expect sketched_faces(tab) == "5631242"
  steer(tab, "D")
  expect commentary_of(tab) == "There’s a wall in the way."
  tab.click("Undo")
  expect sketched_faces(tab) == "563124"
}

test "words typed on the sketch letter the die, which can then roll it" {
  tab = open_tab("/")
  steer(tab, par_route)
  type_on_sketch(tab, "uglypop")
  expect die_of(tab) == par_die and commentary_of(tab) == "That works! Now roll it."
  expect tab.count(css(".in-word")) == 7 and tab.count(css(".word-end")) == 2
  tab.press("enter")
  wait(3s)
  expect record_of(tab) == ["UGLY", "POP"] and commentary_of(tab) == "You’re out, in 7 rolls."
}

test "a sketch that misspells is marked, and the real die stops there" {
  tab = open_tab("/")
  steer(tab, par_route)
  type_on_sketch(tab, "ugxypop")
  expect commentary_of(tab) == "No word begins with UGX."
  expect tab.attribute(css(".unreadable input"), "id") == "sketch-2"
  tab.click("Roll the sketch")
  wait(3s)
  expect record_of(tab) == ["UG"]
  expect commentary_of(tab) == "That would bring up X, and no word begins with UGX."
}

test "a route that's lost to a new letter stays in pencil" {
  tab = open_with_die(par_die)
  steer(tab, "DDLLD")
  tab.type("Face 2, front", "t")
  expect record_of(tab).is_empty()
  tab.click("Roll the sketch")
  wait(3s)
  expect record_of(tab) == ["UGLY", "T"]
}

test "a wiped die can be lettered on the route that it left in pencil, and then rolled" {
  tab = open_with_die(par_die)
  steer(tab, par_route)
  tab.click("Wipe")
  type_on_sketch(tab, "uglypep")
  expect sketched_faces(tab) == "5631242" and tab.is_focused(css("#sketch-6"))
  tab.press("enter")
  wait(3s)
  expect record_of(tab) == ["UGLY", "PEP"]
}

test "a face that's rubbed out and filled in on the net gives the die back, and not the pencil" {
  tab = open_with_die(par_die)
  steer(tab, "DDL")
  for letter in ["", "e"] { tab.type("Face 4, left", letter) }
  steer(tab, "D")
  expect record_of(tab) == ["U"]
}

test "a short route doesn't rub out a longer sketch" {
  tab = open_with_die(par_die)
  tab.click("Pencil")
  steer(tab, par_route)
  tab.click("Roll")
  steer(tab, "D")
  tab.click("Wipe")
  expect sketched_faces(tab) == "5631242"
}

test "someone who got out the long way can sketch a shorter one, and type on it" {
  tab = open_with_die("AETSRN")
  steer(tab, "LRDDLDLLDUD")
  tab.click("Pencil")
  steer(tab, par_route)
  type_on_sketch(tab, "uglypop")
  expect sketched_faces(tab) == "5631242" and die_of(tab) == par_die
}

test "a hint's route outlasts a longer one that's lost, even with the pencil down" {
  tab = open_with_die("AETSRN")
  steer(tab, "LRDDLDLL")
  for label in ["Show a route", "Roll", "Wipe"] { tab.click(label) }
  expect sketched_faces(tab) == "5631242"
}

test "the advice follows a sketch from blank to ready" {
  tab = open_tab("/")
  steer(tab, "RDDDLLLL")
  expect commentary_of(tab)
    == "Pencil on to the exit. Each tile is the face that would land on top."
  tab.click("Restart")
  steer(tab, par_route)
  expect commentary_of(tab).starts_with("Now type on the tiles")
  type_on_sketch(tab, "uglyded")
  expect commentary_of(tab) == "That reaches the exit, but DED isn’t a whole word."
  tab.click("Undo")
  expect commentary_of(tab) == "This is only a sketch. Pencil on to the exit, or switch to Roll."
}

fn dimmed_tiles(tab: BrowserTab) -> List<Int> {
  List
    .filled_by(tab.count(css(".rack input")), roll => roll)
    .filter(roll => tab.count(css(".unused #sketch-{roll}")) == 1)
}

test "a sketch works if the die would get out partway, and is kept whole for other letters" {
  tab = open_with_die(par_die)
  tab.click("Pencil")
  steer(tab, "{par_route}UD")
  expect commentary_of(tab) == "That works! It gets out in 7 rolls. Now roll it."
  expect dimmed_tiles(tab) == [7, 8] and tab.texts(css(".ready")) == ["Roll the sketch"]

  write_die(tab, "EAGRLE")
  expect commentary_of(tab) == "That works! Now roll it."
  expect dimmed_tiles(tab) == [] and tab.texts(css(".ready")) == ["Roll the sketch"]
  tab.click("Roll the sketch")
  wait(4s)
  expect record_of(tab) == ["LEG", "EAR", "ARE"] and tab.is_visible("Out in 9!")
}

test "a sketch that gets out partway works, whatever its later tiles are and wherever it ends" {
  tab = open_with_die(par_die)
  tab.click("Pencil")
  steer(tab, "{par_route}RL")
  for _ in 0..2 {
    expect commentary_of(tab) == "That works! It gets out in 7 rolls. Now roll it."
    expect tab.count(css(".unreadable")) == 0 and tab.count(css(".ready")) == 1
    tab.click("Undo")
  }

  tab.click("Undo")
  expect dimmed_tiles(tab) == [] and tab.count(css(".ready")) == 0
}

test "a die that's already out isn't refused for the rest of its sketch" {
  tab = open_with_die(par_die)
  steer(tab, par_route)
  tab.click("Pencil")
  steer(tab, "{par_route}UD")
  tab.click("Roll the sketch")
  wait(1s)
  expect commentary_of(tab) == "You’re out, in 7 rolls."
}

test "a lettered face keeps a small number, on the net and on the sketch's tiles" {
  tab = open_tab("/")
  steer(tab, par_route)
  type_on_sketch(tab, "ug")
  expect tab.texts(css(".rack .face-number")) == ["5", "6"]
  type_on_sketch(tab, "uglypop")
  expect tab.texts(css(".rack .face-number")).join("") == "5631242"
  expect tab.texts(css(".net .face-number")).join("") == "142356"
  for place in [".rack", ".net"] {
    tiles = tab.bounding_boxes(css("{place} input"))
    for i, number in tab.bounding_boxes(css("{place} .face-number")) {
      expect number.overlaps(tiles[i]) and number.height < tiles[i].height / 3.0
    }
  }
}
