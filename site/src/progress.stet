// The date, and the player's journal as the browser keeps it.
import icons { Icon }
import locale
import storage
import time { Date }
import ./rules/daily { PuzzleId }
import ./rules/journal { Draft, Entry, Journal }
import ./rules/salvage { read_intact, salvage }

const journal_key = "spelling-die"

// Before this slot saves over a text that it can't read, it keeps a copy under another key.
live saved = storage.slot(journal_key, Journal(), from_text: read_intact)

// The same text as it stands, which is only read.
live saved_text = storage.slot(journal_key, Text(""), from_text: as_it_stands)

// After a failed save, the slot's own value is newer than the text.
live needs_mending = @saved.is_unreadable and not @saved.has_failed

live readable = if @needs_mending {
  salvage(@saved_text.value, last_read: @saved.value)
} else {
  @saved.value
}

// The damaged text that the player was last told of, and what they were told, until they dismiss
// it.
var reported: Text? = none
var notice: Text? = none

pub var today = local_today()

fn as_it_stands(text: Str) -> Text? { text }

fn local_today() -> Date { locale.local_date(Clock.now()) else time.date(Clock.now()) }

// A page that's left open overnight offers the new puzzle, without taking away the old one.
task watch_date {
  loop {
    await sleep(1m)
    @today = local_today()
  }
}

task watch_for_damage {
  restart on @saved.is_unreadable, @saved_text.value

  report_damage()
}

fn report_damage() {
  if not @saved.is_unreadable or @reported == @saved_text.value { return }
  @reported = @saved_text.value
  @notice = if @readable == Journal() {
    "Your saved work couldn’t be read, so you’re starting afresh."
  } else {
    "Some saved work couldn’t be read. The rest is still here."
  }
}

// This isn't a toast, since one that stayed would cover the hints.
pub view DamageNotice() {
  if @notice is some(notice) {
    <div class="alert warning damage" role="alert">
      <p>{notice}</p>
      <button class="small icon" aria-label="Dismiss" on.click={@notice = none}>
        <Icon name={icons.x}/>
      </button>
    </div>
  }
}

// Left to itself, the slot would save over the good days in a damaged text, even in one that this
// tab hasn't heard of yet.
fn mend() {
  @saved.read_again()
  @saved_text.read_again()
  report_damage()
  if @needs_mending { @saved.set(@readable) }
}

pub fn entry(id: PuzzleId) -> Entry { @readable.entry(id) }

pub fn keep(id: PuzzleId, seen: Draft, draft: Draft, winning_rolls: Int?) {
  mend()
  @saved.change(it => it.keep(id, seen, draft, winning_rolls))
}

pub fn count_hint(id: PuzzleId) {
  mend()
  @saved.change(it => it.count_hint(id))
}
