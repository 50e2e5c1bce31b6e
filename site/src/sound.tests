import test_tabs { open_tab }
import ./player { par_die, par_route, record_of, steer, write_die }

type Mute {}

Mute is Speaker {
  fn start_note(self, _frequency: F64, _delay: F64, _seconds: F64) {}
}

with test_tabs, Speaker = Mute {}

fn notes_started() -> List<F64> { Speaker.start_note.calls.map(call => call.args.frequency) }

test "no note starts while the sound is off, and one does once it's on again" {
  tab = open_tab("/")
  tab.click("Sound")
  write_die(tab, par_die)
  steer(tab, "U{par_route}")
  expect record_of(tab) == ["UGLY", "POP"] and notes_started() == []
  tab.click("Sound")
  tab.click("Restart")
  steer(tab, "D")
  expect notes_started() == [659.25]
}

test "a refusal, each landing and the way out have their notes" {
  tab = open_tab("/")
  write_die(tab, par_die)
  steer(tab, "U{par_route}")
  landings: List<F64> = [659.25, 783.99, 523.25, 392.0, 440.0, 587.33, 440.0]
  expect notes_started() == [130.0] + landings + [523.25, 659.25, 783.99, 1046.5]
}

test "the sound stays off once it's turned off" {
  tab = open_tab("/")
  expect tab.attribute("Sound", "aria-pressed") == "true"
  tab.click("Sound")
  tab.reload()
  expect tab.attribute("Sound", "aria-pressed") == "false"
}
