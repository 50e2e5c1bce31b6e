import time { Date }
import ./daily { puzzle_for }
import ./labels { Letter, letter_from }
import ./lettering { placings_of }

const monday_puzzle = puzzle_for(:daily(Date { year: 2027, month: 3, day: 1 }))

// Monday's six letters, one that isn't among them, and a blank.
type Key = g | l | o | p | u | y | e | delete

type Deed = write(face: Face, key: Key, is_on_sketch: Bool) | wipe | move(Direction)

// A plain model of rule 15, on a die that's written as in "..Y...".
fn after_typing(die: Str, face: Face, key: Key) -> Text {
  if key == :e { return die }
  typed = if key == :delete { '.' } else { key.name.upper_ascii()[0] }
  var faces = die.bytes.map(byte => byte)
  if key != :delete and faces.find(typed) is some(other) { faces[other] = faces[Int(face)] }
  faces[Int(face)] = typed
  faces.utf8_lossy()
}

fn letter_of(key: Key) -> Letter? {
  if key == :delete { none } else { letter_from(key.name[0]) }
}

test "a Challenge die follows a plain model, and a trade is undone at one go" (deeds: List<Deed>) {
  var die = Text(each("......", "YPLOUG"))
  var desk = Desk.restored(Draft { labels: die }, monday_puzzle, :challenge)
  for deed in deeds {
    before = copy desk
    match deed {
      :write(face, key, is_on_sketch) => {
        placing = Placing { face, letter: letter_of(key) }
        desk.write([placing], is_on_sketch: is_on_sketch) catch _ { expect key == :e }
        die = after_typing(die, face, key)
      }
      :wipe => {
        desk.wipe()
        die = "......"
      }
      :move(direction) => desk.move(direction) catch _ { continue }
    }

    expect desk.game.labels.spelled() == die
    if desk.game.rolls() < before.game.rolls() {
      var undone = copy desk
      undone.bring_back()
      expect undone.game.labels == before.game.labels and undone.game.record == before.game.record
    }
  }
}

test "Free play takes any letter, and takes it twice" {
  var desk = Desk.restored(Draft { labels: "YPLOUG" }, monday_puzzle, :free_play)
  desk.write([Placing { face: :one, letter: 'E' }])
  desk.write([Placing { face: :two, letter: 'G' }])
  expect desk.game.labels.spelled() == "EGLOUG"
}

test "a paste restarts the route just if the die ends up different, and is undone at one go" {
  (mode, is_on_sketch) = (each(Mode.free_play, Mode.challenge), each(false, true))
  draft = Draft { labels: "YPLOUG", route: [:south, :south], sketch: [:west] }
  before = Desk.restored(draft, monday_puzzle, mode)
  var desk = copy before
  desk.write(placings_of("gop", [:two, :four, :two]), is_on_sketch: is_on_sketch)
  expect desk.game.rolls() == 2 and not desk.can_bring_back()

  desk = copy before
  desk.write(placings_of("pyg", [:one, :two, :three]), is_on_sketch: is_on_sketch)
  expect desk.game.labels.spelled() == if mode == :challenge { "PYGOUL" } else { "PYGOUG" }
  expect desk.game.rolls() == 0 and desk.is_sketching() == is_on_sketch
  desk.bring_back()
  expect desk.work() == before.work()
}

test "a draft can't put a foreign or repeated letter on a Challenge die" {
  draft = Draft { labels: each("YYLOUG", "YPLEUG"), route: [:south] }
  desk = Desk.restored(draft, monday_puzzle, :challenge)
  expect desk.game.labels == Labels.blank() and desk.game.rolls() == 0
}

test "a year's Challenges, and the warm-up's, are won in par from a blank die" {
  set_time_limit(120s)
  year = Date { year: 2027, month: 1, day: 1 }.through(Date { year: 2027, month: 12, day: 31 })
  for id in year.map(day => daily.PuzzleId.daily(day)) + [:warm_up] {
    puzzle = puzzle_for(id)
    var desk = Desk.restored(Draft {}, puzzle, :challenge)
    for face in Face.all {
      desk.write([Placing { face, letter: puzzle.answer.labels.on(face) }])
    }

    for direction in puzzle.answer.route.directions() { desk.move(direction) }
    expect desk.game.is_won() and desk.game.rolls() == puzzle.par()
  }
}
