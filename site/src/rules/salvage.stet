// Reads a journal's saved text, or what's left of it. A damaged text may not even be JSON, so its
// days are found by their keys, and each is read by itself.
import json
import ./challenge { Mode }
import ./daily { PuzzleId, puzzle_for }
import ./journal { Draft, Entry, Journal, id_of }
import ./labels { Labels }
import ./lexicon { built_in }
import ./replay { game_from, sketch_from }

// Gives none unless all of the text can be read, so that nothing is dropped unnoticed.
pub fn read_intact(text: Str, mode: Mode) -> Journal? {
  journal = json.decode_saved<Journal>(text) catch _ { return none }
  if journal.is_all((id, entry) => is_sound(id, entry, mode)) { journal } else { none }
}

pub fn write_sealed(journal: Journal) -> Text { json.encode(journal.sealed()) }

// A Challenge die with a foreign or repeated letter is damage. Finding a day's letters means
// setting its puzzle, and a year of those takes seconds, so that's done only where the seal is
// broken.
fn is_sound(id: PuzzleId, entry: Entry, mode: Mode) -> Bool {
  if mode == :free_play or entry.is_sealed(id) or entry.draft.labels.is_empty() { return true }
  labels = Labels.from_spelled(entry.draft.labels)
  labels.spelled() == entry.draft.labels and puzzle_for(id).tray().allows(labels)
}

// Every day that can still be read. For the others, a tab that was open has what it `last_read`.
pub fn salvage(text: Str, mode: Mode, last_read: Journal = Journal()) -> Journal {
  var entries = Map<PuzzleId, Entry>()
  for (id, rest) in split_into_days(text) {
    entry = json.try_decode<Entry>(first_object(rest) else continue) else continue
    if not is_sound(id, entry, mode) { continue }

    // A damaged date can pass for another day's, but its moves seldom fit that day's board.
    if entries.get(id) is some(earlier) and fits(earlier.draft, id) { continue }
    entries[id] = entry
  }

  last_read.with_entries(entries)
}

// Each puzzle whose key is in quotes, and the text from there to the next. The quotes aren't paired
// up, since one may have been lost.
fn split_into_days(text: Str) -> List<(PuzzleId, Text)> {
  var days = List<(PuzzleId, Text)>()
  for part in text.split('"') {
    if id_of(part) is some(id) {
      days.push((id, ""))
    } else if not days.is_empty() {
      days[days.size - 1].1.add("\"{part}")
    }
  }

  days
}

// From the first brace to the one that closes it. No string in an entry has a brace.
fn first_object(text: Str) -> Str? {
  start = try text.find('{')
  var depth = 0
  for at in start..text.size {
    if text[at] == '{' { depth += 1 }
    if text[at] == '}' { depth -= 1 }
    if depth == 0 { return text[start..at + 1] }
  }

  none
}

fn fits(draft: Draft, id: PuzzleId) -> Bool {
  board = puzzle_for(id).board()
  game_from(draft, built_in, board).rolls() == draft.route.size
    and sketch_from(draft, board).steps.size == draft.sketch.size
}
