// The player's work, scores and hints on every puzzle, in both modes.
import ../rules/challenge { Mode }
import ../rules/daily { PuzzleId }
import ../rules/journal { Draft, Entry, Journal, Score }
import ./saved_journal { saved_journal }

live free_play = saved_journal(:free_play, on.damage: note_damage())
live challenge = saved_journal(:challenge, on.damage: note_damage())

pub live has_unsaved = @free_play.has_unsaved or @challenge.has_unsaved

pub type Damage = some_is_lost | all_is_lost

// What the latest damage cost, until the player dismisses the news.
pub var damage: Damage? = none

fn note_damage() {
  is_all_lost = @free_play.journal == Journal() and @challenge.journal == Journal()
  @damage = if is_all_lost { :all_is_lost } else { :some_is_lost }
}

pub fn dismiss_damage() { @damage = none }

fn entry(id: PuzzleId, mode: Mode) -> Entry {
  match mode {
    :free_play => @free_play.journal.entry(id)
    :challenge => @challenge.journal.entry(id)
  }
}

pub fn draft(id: PuzzleId, mode: Mode) -> Draft { entry(id, mode).draft }

pub fn best(id: PuzzleId, mode: Mode) -> Score? { entry(id, mode).best }

// A day has one count for both modes.
pub fn hints(id: PuzzleId) -> Size { entry(id, :free_play).hints }

// Each save tries both journals, or else the other's notice would stay until its mode was played.
fn recover_both() {
  @free_play.recover()
  @challenge.recover()
}

pub fn save_work(id: PuzzleId, mode: Mode, seen: Draft, work: Draft, winning_rolls: Int?) {
  recover_both()
  taken = hints(id)
  match mode {
    :free_play => @free_play.change(it => it.keep(id, seen, work, winning_rolls))
    :challenge => @challenge.change(it => {
      it.note_hints(id, taken)
      it.keep(id, seen, work, winning_rolls)
    })
  }
}

pub fn count_hint(id: PuzzleId) {
  recover_both()
  @free_play.change(it => it.count_hint(id))
}
