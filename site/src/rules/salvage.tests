import time { Date }
import ./compass { Direction }
import ./daily { PuzzleId }
import ./journal { Draft, Entry }

const days = [
  PuzzleId.daily(Date { year: 2027, month: 3, day: 1 }),
  :warm_up,
  :daily(Date { year: 2026, month: 12, day: 25 }),
]

type DayIndex = Int where 0 <= it < 3

// What a player may have done on a day.
data Play { route: List<Direction>, sketch: List<Direction>, has_hint: Bool, winning_rolls: u8? }

fn write_down(edit journal: Journal, id: PuzzleId, play: Play) {
  if play.has_hint { journal.count_hint(id) }
  draft = Draft { labels: "YPL.UG", route: play.route, sketch: play.sketch }
  journal.keep(id, Draft {}, draft, play.winning_rolls.map(rolls => Int(rolls)))
}

fn journal_of(plays: [Play; 3]) -> Journal {
  var journal = Journal()
  for i, play in plays { write_down(edit journal, days[i], play) }
  journal
}

// Where a day's key and entry begin and end in the saved text.
fn span_of(plays: [Play; 3], day: Int) -> (Int, Int) {
  var alone = Journal()
  write_down(edit alone, days[day], plays[day])
  text = json.encode(alone)
  member = text[`{"entries":{`.size..text.size - 2]
  start = json.encode(journal_of(plays)).find_bytes(member) else panic("every day is written")
  (start, start + member.size)
}

table Junk | text: Str {
  nothing  | ""
  opening  | "\{"
  closing  | "}"
  bracket  | "]"
  quote    | "\""
  escape   | "\\"
  comma    | ","
  minus    | "-"
  letter   | "x"
  accented | "é"
  zero     | "\0"
}

test "whatever is cut from one day's text or put into it, the other days are read as they were" (
  plays: [Play; 3],
  damaged: DayIndex,
  cut: u8,
  junk: List<Junk>,
) {
  journal = journal_of(plays)
  text = json.encode(journal)
  (start, end) = span_of(plays, damaged)
  for at in start..end {
    found = salvage(text[..at] + junk.map(it => it.text).join("") + text[min(end, at + cut)..])
    expect days.all(id => id == days[damaged] or found.entry(id) == journal.entry(id))
  }
}

test "a text that's cut short keeps each day that's all there" (plays: [Play; 3]) {
  journal = journal_of(plays)
  text = json.encode(journal)
  ends = List.filled_by(3, day => span_of(plays, day).1)
  for size in 0..=text.size {
    found = salvage(text[..size])
    for i, id in days {
      expect found.entry(id) == if ends[i] <= size { journal.entry(id) } else { Entry {} }
    }
  }
}
