// The date, and the player's journal as the browser keeps it.
import locale
import storage
import time { Date }
import ./rules/daily { PuzzleId }
import ./rules/journal { Draft, Entry, Journal }

live saved = storage.slot("spelling-die", Journal())

pub var today = local_today()

fn local_today() -> Date { locale.local_date(Clock.now()) else time.date(Clock.now()) }

// A page that's left open overnight offers the new puzzle, without taking away the old one.
task watch_date {
  loop {
    await sleep(1m)
    @today = local_today()
  }
}

pub fn entry(id: PuzzleId) -> Entry { @saved.value.entry(id) }

pub fn keep(id: PuzzleId, seen: Draft, draft: Draft, winning_rolls: Int?) {
  @saved.change(it => it.keep(id, seen, draft, winning_rolls))
}

pub fn count_hint(id: PuzzleId) { @saved.change(it => it.count_hint(id)) }
