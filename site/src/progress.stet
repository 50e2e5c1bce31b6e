// The player's journals, as the browser keeps them.
import icons { Icon }
import storage
import ./rules/challenge { Mode }
import ./rules/daily { PuzzleId }
import ./rules/journal { Draft, Entry, Journal, Score }
import ./rules/salvage { read_intact, salvage, write_sealed }

// Each mode has a text of its own. So a save in one can't undo a save in the other, not even from a
// tab that has been open since before there were modes.
const free_play_key = "spelling-die"
const challenge_key = "spelling-die-challenge"

// Before a slot saves over a text that it can't read, it keeps a copy under another key. Its own
// notice of a failed save can be dismissed, so UnsavedNotice takes the place of that.
live free_play_slot =
  storage.slot(free_play_key, Journal(), from_text: read_intact(_, :free_play), shows_notice: false)

live challenge_slot = storage.slot(
  challenge_key,
  Journal(),
  from_text: read_intact(_, :challenge),
  to_text: write_sealed,
  shows_notice: false,
)

live free_play = saved_journal(@free_play_slot, free_play_key, :free_play)
live challenge = saved_journal(@challenge_slot, challenge_key, :challenge)

// What the player was told of a damaged text, until they dismiss it.
var notice: Text? = none

fn as_it_stands(text: Str) -> Text? { text }

// One mode's journal, or as much of it as can be read.
helper saved_journal(saved: storage.slot<Journal>, key: Str, mode: Mode) {
  // The same text as it stands, which is only read.
  live saved_text = storage.slot(key, Text(""), from_text: as_it_stands)

  // After a failed save, the slot's own value is newer than the text.
  live needs_mending = saved.is_unreadable and not saved.has_failed

  pub live readable = if @needs_mending {
    salvage(@saved_text.value, mode, last_read: saved.value)
  } else {
    saved.value
  }

  // Only after a failed save, or damage, can this tab have more than a reload would find.
  live may_be_ahead = saved.has_failed or saved.is_unreadable
  live on_reload = if @may_be_ahead { some(salvage(@saved_text.value, mode)) } else { none }
  pub live has_unsaved = @on_reload is some(found) and not @readable.is_kept_in(found)

  // The damaged text that the player was last told of.
  var reported: Text? = none

  task watch_for_damage {
    restart on saved.is_unreadable, @saved_text.value

    report_damage()
  }

  fn report_damage() {
    if not saved.is_unreadable or @reported == @saved_text.value { return }
    @reported = @saved_text.value
    tell_of_damage()
  }

  // Left to itself, the slot would save over the good days in a damaged text, even in one that this
  // tab hasn't heard of yet.
  pub fn mend() {
    saved.read_again()
    @saved_text.read_again()
    report_damage()
    if @needs_mending { saved.set(@readable) }

    // Unlike `set`, this tries again without erasing what another tab has saved since.
    if saved.has_failed {
      saved.change(_ => {})
    }
  }
}

fn tell_of_damage() {
  @notice = if @free_play.readable == Journal() and @challenge.readable == Journal() {
    "Your saved work couldn’t be read, so you’re starting afresh."
  } else {
    "Some saved work couldn’t be read. The rest is still here."
  }
}

// This isn't a toast, since one that stayed would cover the hints.
pub view DamageNotice() {
  if @notice is some(notice) {
    <div class="alert warning damage" role="alert">
      <p>{notice}</p>
      <button class="small icon" aria-label="Dismiss" on.click={@notice = none}>
        <Icon name={icons.x}/>
      </button>
    </div>
  }
}

pub view UnsavedNotice() {
  if @free_play.has_unsaved or @challenge.has_unsaved {
    <p class="alert warning unsaved" role="alert">
      "Some work isn’t saved. A reload would lose it."
    </p>
  }
}

// Any save mends both texts, or else a notice would stay until the other mode was played.
fn mend_both() {
  @free_play.mend()
  @challenge.mend()
}

fn entry(id: PuzzleId, mode: Mode) -> Entry {
  match mode {
    :free_play => @free_play.readable.entry(id)
    :challenge => @challenge.readable.entry(id)
  }
}

pub fn draft(id: PuzzleId, mode: Mode) -> Draft { entry(id, mode).draft }

pub fn best(id: PuzzleId, mode: Mode) -> Score? { entry(id, mode).best }

// A day has one count for both modes.
pub fn hints(id: PuzzleId) -> Size { entry(id, :free_play).hints }

pub fn keep(id: PuzzleId, mode: Mode, seen: Draft, work: Draft, winning_rolls: Int?) {
  mend_both()
  taken = hints(id)
  match mode {
    :free_play => @free_play_slot.change(it => it.keep(id, seen, work, winning_rolls))
    :challenge => @challenge_slot.change(it => {
      it.note_hints(id, taken)
      it.keep(id, seen, work, winning_rolls)
    })
  }
}

pub fn count_hint(id: PuzzleId) {
  mend_both()
  @free_play_slot.change(it => it.count_hint(id))
}
