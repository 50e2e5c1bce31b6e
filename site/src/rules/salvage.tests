import time { Date }
import ./compass { Direction }

const days = [
  PuzzleId.daily(Date { year: 2027, month: 3, day: 1 }),
  :warm_up,
  :daily(Date { year: 2026, month: 12, day: 25 }),
]

type DayIndex = Int where 0 <= it < 3

// What a player may have done on a day.
data Play { route: List<Direction>, sketch: List<Direction>, has_hint: Bool, winning_rolls: u8? }

fn write_down(edit journal: Journal, id: PuzzleId, play: Play) {
  if play.has_hint { journal.count_hint(id) }
  draft = Draft { labels: "YPL.UG", route: play.route, sketch: play.sketch }
  journal.keep(id, Draft {}, draft, play.winning_rolls.map(rolls => Int(rolls)))
}

fn journal_of(plays: [Play; 3]) -> Journal {
  var journal = Journal()
  for i, play in plays { write_down(edit journal, days[i], play) }
  journal
}

// Where a day's key and entry begin and end in the saved text.
fn span_of(plays: [Play; 3], day: Int) -> (Int, Int) {
  var alone = Journal()
  write_down(edit alone, days[day], plays[day])
  text = json.encode(alone)
  member = text[`{"entries":{`.size..text.size - 2]
  start = json.encode(journal_of(plays)).find_bytes(member) else panic("every day is written")
  (start, start + member.size)
}

table Junk | text: Str {
  nothing  | ""
  opening  | "\{"
  closing  | "}"
  bracket  | "]"
  quote    | "\""
  escape   | "\\"
  comma    | ","
  minus    | "-"
  letter   | "x"
  accented | "é"
  zero     | "\0"
}

test "whatever is cut from one day's text or put into it, the other days are read as they were" (
  plays: [Play; 3],
  damaged: DayIndex,
  cut: u8,
  junk: List<Junk>,
) {
  journal = journal_of(plays)
  text = json.encode(journal)
  (start, end) = span_of(plays, damaged)
  for at in start..end {
    found = salvage(text[..at] + junk.map(it => it.text).join("") + text[min(end, at + cut)..])
    expect days.all(id => id == days[damaged] or found.entry(id) == journal.entry(id))
  }
}

test "a text that's cut short keeps each day that's all there" (plays: [Play; 3]) {
  journal = journal_of(plays)
  text = json.encode(journal)
  ends = List.filled_by(3, day => span_of(plays, day).1)
  for size in 0..=text.size {
    found = salvage(text[..size])
    for i, id in days {
      expect found.entry(id) == if ends[i] <= size { journal.entry(id) } else { Entry {} }
    }
  }
}

test "whatever the page saves is read back whole, and isn't called damaged" (plays: [Play; 3]) {
  journal = journal_of(plays)
  expect read_intact(json.encode(journal)) == journal and salvage(json.encode(journal)) == journal
}

test "damage that leaves good JSON is noticed too" {
  text = `{"entries":{"2027-03-01":{"hints":1,"best":{"rolls":7,"hints":0}},"warm-up":{"hints":2}}}`
  (good, bad) = each(("entries", "entrie"), ("best", "bust"), ("03-01", "13-01"), (":1,", ":-1,"))
  expect read_intact(text) is not none and read_intact(text.replace(good, bad)) is none
  expect salvage(text.replace(good, bad)).entry(:warm_up).hints == 2
}

test "a date that's damaged into another day's doesn't take that day's place" {
  route = `["south","south","west","west","south","west","south"]`
  real = "\"2027-03-01\":\{\"draft\":\{\"labels\":\"YPLOUG\",\"route\":{route}}}"
  stray = each(
    `"2027-03-01":{"draft":{"labels":"ABCDEF","sketch":["east","east"]}}`,
    `"2027-03-01":{"draft":{"labels":"ABCDEF","route":["north"]}}`,
  )
  text = "\{\"entries\":\{{each([real, stray], [stray, real]).join(",")}}}"
  expect read_intact(text) is none and salvage(text).entry(days[0]).draft.labels == "YPLOUG"
}
