import test_tabs { wait }
import ./player {
  commentary_of, on_show_in_pencil, open_partway, open_with_die, par_die, par_route, record_of,
  steer,
}

with test_tabs

test "the die goes back to where it left the sketch, and follows it from there" {
  tab = open_with_die("AETSRN")
  tab.click("Pencil")
  steer(tab, "LRDD")
  tab.click("Roll")
  steer(tab, "LRL")
  expect record_of(tab) == ["TAT"]
  tab.click("Roll the sketch")
  expect record_of(tab) == ["TA"]
  wait(1s)
  expect record_of(tab) == ["TARN"]
}

type Interruption = retype | roll | pencil

test "a new letter, an arrow or the pencil stops a die that's following the sketch" {
  set_time_limit(120s)
  deed = each(Interruption.retype, Interruption.roll, Interruption.pencil)
  tab = open_partway()
  tab.click("Restart")
  tab.click("Roll the sketch")
  wait(700ms)
  match deed {
    :retype => tab.type("Face 4, left", "e")
    :roll => steer(tab, "L")
    :pencil => tab.click("Pencil")
  }

  wait(3s)
  rolls = match deed {
    :retype => 0
    :roll => 3
    :pencil => 2
  }

  expect on_show_in_pencil(tab).ends_with(", Rolls {rolls}, Pencil: 5631242")
  expect commentary_of(tab) == "That works! Now roll it."
}

test "the die stops following the sketch when the player steps in" {
  tab = open_with_die(par_die)
  tab.click("Pencil")
  steer(tab, par_route)
  tab.double_click("Roll the sketch")
  wait(1s)
  tab.click("Undo")
  wait(3s)
  expect record_of(tab) == ["UG"]
}
