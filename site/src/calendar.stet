// The date where the player is.
import locale
import time { Date }

pub var today = local_today()

fn local_today() -> Date { locale.local_date(Clock.now()) else time.date(Clock.now()) }

// A page that's left open overnight offers the new puzzle, without taking away the old one.
task watch_date {
  loop {
    await sleep(1m)
    @today = local_today()
  }
}
