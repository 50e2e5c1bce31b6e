// What's kept between visits: the work in progress on each puzzle, and its best score.
import fnv
import json { Json }
import time { Date }
import ./compass { Direction }
import ./daily { PuzzleId }

// Only the moves are saved. They're replayed by the rules, so edited text can't make an illegal
// game.
pub data Draft { labels: Text = "", route: List<Direction> = [], sketch: List<Direction> = [] }

// `hints` is how many had been taken when the score was made.
pub data Score { rolls: Int, hints: Size }

// Only a Challenge's entry has a seal.
pub data Entry { draft: Draft = Draft {}, hints: Size = 0, best: Score? = none, seal: u32? = none }

// The entries are private, so only the methods here can change them.
pub type Journal { entries: Map<Text, Entry> = Map() }
  claim every method {
    every id: PuzzleId { is_no_setback((old self).entry(id), @entry(id)) }
  }

pub Journal is Json
pub Entry is Json

// A best score gives way only to a shorter one, and a hint that has been taken stays taken.
spec fn is_no_setback(before: Entry, after: Entry) -> Bool {
  after.hints >= before.hints and match (before.best, after.best) {
    (none, _) => true
    (some(_), none) => false
    (some(was), some(now)) => now == was or now.rolls < was.rolls
  }
}

pub fn Journal.new() -> Journal { Journal {} }

// This is for reading a saved text, which has the last word on its days.
pub fn Journal.with_entries(self, entries: Map<PuzzleId, Entry>) -> Journal {
  var journal = self
  for id, entry in entries { journal.entries[key_of(id)] = entry }
  journal
}

fn key_of(id: PuzzleId) -> Text {
  match id {
    :warm_up => "warm-up"
    :daily(day) => "{day}"
  }
}

pub fn id_of(key: Str) -> PuzzleId? {
  if key == "warm-up" { :warm_up } else { :daily(try Date.parse(key)) }
}

pub proof fn every_key_reads_back(id: PuzzleId) { claim id_of(key_of(id)) == id }

// Only damage can leave an entry that belongs to no puzzle.
pub fn Journal.is_all(self, is_sound: fn(PuzzleId, Entry) -> Bool) -> Bool {
  @entries.all((key, entry) => id_of(key) is some(id) and is_sound(id, entry))
}

// A seal shows that a die and its date are still as the page wrote them.
fn seal_of(key: Str, draft: Draft) -> u32 { fnv.hash_32("{key} {draft.labels}") }

pub fn Entry.is_sealed(self, id: PuzzleId) -> Bool { @seal == seal_of(key_of(id), @draft) }

pub fn Journal.sealed(self) -> Journal {
  var journal = self
  for key, edit entry in journal.entries { entry.seal = seal_of(key, entry.draft) }
  journal
}

pub proof fn puzzles_never_share_a_key(a: PuzzleId, b: PuzzleId) {
  claim (key_of(a) == key_of(b)) == (a == b)
}

pub fn Journal.entry(self, id: PuzzleId) -> Entry { @entries.get(key_of(id)) else Entry {} }

// Whether `saved` has all of this journal's work, hints and scores. It may have other days too.
pub fn Journal.is_kept_in(self, saved: Journal) -> Bool {
  claim if result {
    every id: PuzzleId {
      @entry(id) == Entry {} or @entry(id) == Entry { ..saved.entry(id), seal: @entry(id).seal }
    }
  }

  @entries.all((key, entry) => {
    kept = saved.entries.get(key) else Entry {}
    entry.draft == kept.draft and entry.hints == kept.hints and entry.best == kept.best
  })
}

// `seen` is the draft that the caller last read or wrote. `winning_rolls` is the length of the new
// draft's route, if that gets out.
pub fn Journal.keep(edit self, id: PuzzleId, seen: Draft, draft: Draft, winning_rolls: Int?) {
  spec before = (old self).entry(id)

  // Work is never replaced by someone who hasn't seen it, such as a tab that was left open.
  claim @entry(id).draft == if before.draft == seen { draft } else { before.draft }
  claim @entry(id).hints == before.hints
  claim @entry(id).best == match (winning_rolls, before.best) {
    (some(rolls), none) => some(Score { rolls, hints: before.hints })
    (some(rolls), some(best)) if rolls < best.rolls => some(Score { rolls, hints: before.hints })
    else => before.best
  }

  claim every other: PuzzleId { other == id or @entry(other) == (old self).entry(other) }

  edit entry = @entries.get_or_insert(key_of(id), Entry {})
  if entry.draft == seen { entry.draft = draft }
  rolls = winning_rolls else return
  if entry.best is some(best) and best.rolls <= rolls { return }
  entry.best = Score { rolls, hints: entry.hints }
}

pub fn Journal.count_hint(edit self, id: PuzzleId) {
  spec before = (old self).entry(id)
  claim @entry(id).hints == before.hints + 1
  claim @entry(id).draft == before.draft and @entry(id).best == before.best
  claim every other: PuzzleId { other == id or @entry(other) == (old self).entry(other) }

  @entries.get_or_insert(key_of(id), Entry {}).hints += 1
}

// A day's hints are counted in Free play's journal. Challenge's is told the count before each save,
// for the sake of its scores.
pub fn Journal.note_hints(edit self, id: PuzzleId, hints: Size) {
  spec before = (old self).entry(id)
  claim @entry(id) == Entry { ..before, hints: max(before.hints, hints) }
  claim every other: PuzzleId { other == id or @entry(other) == (old self).entry(other) }

  edit entry = @entries.get_or_insert(key_of(id), Entry {})
  entry.hints = max(entry.hints, hints)
}

// How many rolls over par still earn two stars.
pub const near_par = 4

pub fn Score.stars(self, par: Int) -> Int {
  claim 1 <= result <= 3
  claim (result == 3) == (@rolls <= par) and (result >= 2) == (@rolls <= par + 4)

  if @rolls <= par { 3 } else if @rolls <= par + near_par { 2 } else { 1 }
}
