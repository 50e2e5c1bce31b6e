// One mode's journal as the browser keeps it, through damage and failed saves.
import json
import storage
import ../rules/challenge { Mode }
import ../rules/journal { Journal }
import ../rules/salvage { read_intact, salvage, write_sealed }

// Each mode has a text of its own. So a save in one can't undo a save in the other, not even from a
// tab that has been open since before there were modes.
const free_play_key = "spelling-die"
const challenge_key = "spelling-die-challenge"

// How the journal in this tab stands with the saved text.
type Standing =
  | in_step      // They're the same.
  | damaged      // The text can't be read whole.
  | save_failed  // This tab's journal is the newer, whether or not the text is damaged too.

fn text_of(journal: Journal, mode: Mode) -> Text {
  if mode == :challenge { write_sealed(journal) } else { json.encode(journal) }
}

fn as_it_stands(text: Str) -> Text? { text }

// `on.damage` runs once for each damaged text that turns up.
pub helper saved_journal(mode: Mode, on.damage) {
  // Before a slot saves over a text that it can't read, it keeps a copy under another key. Its own
  // notice of a failed save can be dismissed, so UnsavedNotice takes the place of that.
  live slot = storage.slot(
    // Stet only guards a key against renaming if it can see the key in this call.
    if mode == :challenge { challenge_key } else { free_play_key },
    Journal(),
    from_text: read_intact(_, mode),
    to_text: text_of(_, mode),
    shows_notice: false,
  )

  // The same text, damaged or not. This is only read.
  live text = storage.slot(
    if mode == :challenge { challenge_key } else { free_play_key },
    Text(""),
    from_text: as_it_stands,
  )

  live standing: Standing = if @slot.has_failed {
    :save_failed
  } else if @slot.is_unreadable {
    :damaged
  } else {
    :in_step
  }

  pub live journal = match @standing {
    :damaged => salvage(@text.value, mode, last_read: @slot.value)
    :in_step | :save_failed => @slot.value
  }

  // As a live value of its own, this isn't worked out again after each move that can't be saved.
  live after_reload = salvage(@text.value, mode)
  pub live has_unsaved = @standing != :in_step and not @journal.is_kept_in(@after_reload)

  var reported_text: Text? = none

  task watch_for_damage {
    restart on @slot.is_unreadable, @text.value

    report_damage()
  }

  fn report_damage() {
    if not @slot.is_unreadable or @reported_text == @text.value { return }
    @reported_text = @text.value
    on.damage()
  }

  // Tries to get back in step. That can fail while the storage is full, and a damaged text stays if
  // this tab has nothing new to put in it, since a slot doesn't write a value that's unchanged.
  pub fn recover() {
    catch_up()
    if @standing == :damaged { @slot.set(@journal) }
    if @standing == :save_failed { retry_save() }
  }

  // A tab that was asleep may not have heard of damage.
  fn catch_up() {
    @slot.read_again()
    @text.read_again()
    report_damage()
  }

  // Unlike `set`, an empty change doesn't erase what another tab has saved since.
  fn retry_save() {
    @slot.change(_ => {})
  }

  // Call `recover` first, or this would save over the good days in a damaged text.
  pub fn change(make_change: pure fn(edit Journal)) { @slot.change(make_change) }
}
