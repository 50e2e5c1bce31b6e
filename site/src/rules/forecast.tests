import ./compass { Direction }
import ./fixtures { Trio, die_from, moves, trio_words, yard }
import ./game { Game }

// Faces 4, 6, 3, 1 and 4 come up on this route.
fn forecast(die: Str) -> (List<Text>, Text, Int, Halt) {
  lexicon = Lexicon(["AT", "TRE"])
  found = forecast_of(lexicon, Labels.from_spelled(die), Route.along(yard(), moves("EEESS")))
  (found.reading.words, found.reading.rest, found.rolls, found.halt)
}

test "a forecast goes as far as the first blank or unreadable letter" {
  expect forecast("A.ET.R") == (["TRE", "AT"], "", 5, :out)
  expect forecast("...T.R") == ([], "TR", 2, :blank_face)
  expect forecast("X.ET.R") == (["TRE"], "", 3, :unreadable)
}

test "a forecast says just what the real die does on that route" (
  faces: [Trio; 6],
  directions: List<Direction>,
) {
  var sketch = Route(yard())
  var game = Game(Frozen.of(trio_words()), yard(), die_from(faces))

  var is_rolling = true
  for direction in directions {
    if not sketch.extend(direction) { continue }
    if is_rolling {
      game.roll(direction) catch _ { is_rolling = false }
    }
  }

  found = forecast_of(trio_words(), game.labels, sketch)
  expect found.rolls == game.rolls()
  expect found.reading.words.join("") + found.reading.rest == game.record
  expect found.halt
    == if game.is_won() {
      Halt.out
    } else if is_rolling {
      Halt.end_of_route
    } else {
      Halt.unreadable
    }

  expect found.reading.rest.is_empty() == is_whole(trio_words(), game.record)
  expect found.gets_out() == game.is_won()
}
