import time { Date }
import ./compass { Direction }
import ./fixtures { journal_text }

const days = [
  PuzzleId.daily(Date { year: 2027, month: 3, day: 1 }),
  :warm_up,
  :daily(Date { year: 2026, month: 12, day: 25 }),
]

type DayIndex = Int where 0 <= it < 3

// What a player may have done on a day.
data Play { route: List<Direction>, sketch: List<Direction>, has_hint: Bool, winning_rolls: u8? }

fn write_down(edit journal: Journal, id: PuzzleId, play: Play) {
  if play.has_hint { journal.count_hint(id) }
  draft = Draft { labels: "YPL.UG", route: play.route, sketch: play.sketch }
  journal.keep(id, Draft {}, draft, play.winning_rolls.map(rolls => Int(rolls)))
}

fn journal_of(plays: [Play; 3]) -> Journal {
  var journal = Journal()
  for i, play in plays { write_down(edit journal, days[i], play) }
  journal
}

// Where a day's key and entry begin and end in the saved text.
fn span_of(plays: [Play; 3], day: Int) -> (Int, Int) {
  var alone = Journal()
  write_down(edit alone, days[day], plays[day])
  text = json.encode(alone)
  member = text[`{"entries":{`.size..text.size - 2]
  start = json.encode(journal_of(plays)).find_bytes(member) else panic("every day is written")
  (start, start + member.size)
}

table Junk | text: Str {
  nothing  | ""
  opening  | "\{"
  closing  | "}"
  bracket  | "]"
  quote    | "\""
  escape   | "\\"
  comma    | ","
  minus    | "-"
  letter   | "x"
  accented | "é"
  zero     | "\0"
}

test "whatever is cut from one day's text or put into it, the other days are read as they were" (
  plays: [Play; 3],
  damaged: DayIndex,
  cut: u8,
  junk: List<Junk>,
) {
  journal = journal_of(plays)
  text = json.encode(journal)
  (start, end) = span_of(plays, damaged)
  for at in start..end {
    found = salvage(
      text[..at] + junk.map(it => it.text).join("") + text[min(end, at + cut)..],
      :free_play,
    )
    expect days.all(id => id == days[damaged] or found.entry(id) == journal.entry(id))
  }
}

test "a text that's cut short keeps each day that's all there" (plays: [Play; 3]) {
  journal = journal_of(plays)
  text = json.encode(journal)
  ends = List.filled_by(3, day => span_of(plays, day).1)
  for size in 0..=text.size {
    found = salvage(text[..size], :free_play)
    for i, id in days {
      expect found.entry(id) == if ends[i] <= size { journal.entry(id) } else { Entry {} }
    }
  }
}

test "whatever the page saves is read back whole, and isn't called damaged" (plays: [Play; 3]) {
  journal = journal_of(plays)
  text = json.encode(journal)
  expect read_intact(text, :free_play) == journal and salvage(text, :free_play) == journal
}

test "damage that leaves good JSON is noticed" {
  text = `{"entries":{"2027-03-01":{"hints":1,"best":{"rolls":7,"hints":0}},"warm-up":{"hints":2}}}`
  (good, bad) = each(("entries", "entrie"), ("best", "bust"), ("03-01", "13-01"), (":1,", ":-1,"))
  expect read_intact(text, :free_play) is not none
  expect read_intact(text.replace(good, bad), :free_play) is none
  expect salvage(text.replace(good, bad), :free_play).entry(:warm_up).hints == 2
}

test "a date that's damaged into another day's doesn't take that day's place" {
  route = `["south","south","west","west","south","west","south"]`
  real = `"2027-03-01":{"draft":{"labels":"YPLOUG","route":` + route + `}}`
  stray = each(
    `"2027-03-01":{"draft":{"labels":"ABCDEF","sketch":["east","east"]}}`,
    `"2027-03-01":{"draft":{"labels":"ABCDEF","route":["north"]}}`,
  )
  text = journal_text(each([real, stray], [stray, real]))
  expect read_intact(text, :free_play) is none
  expect salvage(text, :free_play).entry(days[0]).draft.labels == "YPLOUG"
}

// March 1 has the letters GLOPUY, and the warm-up EILNST.
fn challenges() -> Text {
  var journal = Journal()
  journal.keep(days[0], Draft {}, Draft { labels: "YPLOUG", route: [:south] }, 7)
  journal.keep(:warm_up, Draft {}, Draft { labels: "N.EI.S" }, none)
  write_sealed(journal)
}

test "a Challenge die with a foreign or repeated letter is damage, which costs only its day" {
  (good, bad) = each(
    ("YPLOUG", "YYLOUG"),
    ("YPLOUG", "YPLEUG"),
    ("YPLOUG", "N....."),
    ("YPLOUG", "YPLOUÉ"),
    ("YPLOUG", "YPLOUGY"),
    ("03-01", "03-02"),
  )
  text = challenges().replace(good, bad)
  expect read_intact(challenges(), :challenge) is not none and read_intact(text, :challenge) is none
  found = salvage(text, :challenge)
  expect found.is_all((id, _) => id == :warm_up) and found.entry(:warm_up).draft.labels == "N.EI.S"
}

test "a broken seal alone isn't damage" {
  text = challenges().replace("YPLOUG", "POYL.U")
  journal = read_intact(text, :challenge) else panic("it's called damaged")
  expect journal.entry(days[0]).draft.labels == "POYL.U"
  expect not journal.entry(days[0]).is_sealed(days[0])
  expect journal.entry(:warm_up).is_sealed(:warm_up)
}

test "no one changed byte gets a bad die past the seal, or costs another day's Challenge" {
  text = challenges()
  intact = salvage(text, :challenge)
  letter = each("Y", "E", "2", ".")
  end = text.find_bytes(`,"warm-up"`) else panic("the warm-up is written second")
  for at in 0..end {
    found = salvage(text[..at] + letter + text[at + 1..], :challenge)
    expect found.entry(:warm_up) == intact.entry(:warm_up)
    expect found.is_all(
      (id, entry) => puzzle_for(id).tray().allows(Labels.from_spelled(entry.draft.labels))
    )
  }
}
