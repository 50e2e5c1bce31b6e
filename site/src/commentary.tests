import ./rules/fixtures { Trio, die_from, moves, trio_words, yard }
import ./rules/forecast { forecast_of }
import ./rules/lexicon { Lexicon }

// A random walk seldom finds the exit, so this one is led there between its two parts.
fn by_way_of_the_exit(before: [Direction], after: [Direction]) -> Route {
  var sketch = Route(yard())
  for direction in before { _ = sketch.extend(direction) }
  way_out = yard().maze.shortest_way(sketch.end().square, yard().exit) else panic("it's walled off")
  for direction in way_out + after { _ = sketch.extend(direction) }
  sketch
}

test "the advice says that a sketch works just when rolling it gets the die out, and how soon" (
  faces: [Trio; 6],
  before: List<Direction>,
  after: List<Direction>,
  mode: Mode,
) {
  var sketch = by_way_of_the_exit(before, after)
  var game = Game(Frozen.of(trio_words()), yard(), die_from(faces))
  game.roll_along(sketch.directions())
  while not sketch.steps.is_empty() {
    game.rewind(sketch.steps.size)
    forecast = forecast_of(trio_words(), game.labels, sketch)
    advice = describe_sketch(sketch, game.labels, forecast, mode)
    expect advice.starts_with("That works!") == game.is_won()
    if game.is_won() and game.rolls() < sketch.steps.size {
      expect advice.contains(" in {game.rolls()} rolls")
    }

    sketch.rewind(sketch.steps.size - 1)
  }
}

// Faces 4, 6, 3, 1 and 4 come up on the way out, and then face 5.
test "a blank tile beyond the way out doesn't hide it" {
  (labels, sketch) = (Labels.from_spelled("ATET.T"), Route.along(yard(), moves("EEESSW")))
  forecast = forecast_of(Lexicon(["TTE", "AT"]), labels, sketch)
  expect labels.on(sketch.end().pose.top) is none
  expect describe_sketch(sketch, labels, forecast, :free_play)
    == "That works! It gets out in 5 rolls. Give face 5 any letter, and then roll."
  expect describe_sketch(sketch, labels, forecast, :challenge)
    == "That works! It gets out in 5 rolls. Give face 5 a spare letter from the tray, and then roll."
}
