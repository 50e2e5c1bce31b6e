import ./fixtures { moves, yard }

// Faces 4, 6, 3, 1 and 4 come up on this route.
fn forecast(die: Str) -> (List<Text>, Text, Int, Halt) {
  lexicon = Lexicon(["AT", "TRE"])
  found = forecast_of(lexicon, Labels.from_spelled(die), Route.along(yard(), moves("EEESS")))
  (found.reading.words, found.reading.rest, found.rolls, found.halt)
}

test "a forecast goes as far as the first blank or unreadable letter" {
  expect forecast("A.ET.R") == (["TRE", "AT"], "", 5, :end_of_route)
  expect forecast("...T.R") == ([], "TR", 2, :blank_face)
  expect forecast("X.ET.R") == (["TRE"], "", 3, :unreadable)
}
