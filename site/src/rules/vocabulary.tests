import ./fixtures { moves, yard }

// A is opposite R, O is opposite N, and E is opposite T.
fn die() -> Labels { Labels.from_spelled("AOETNR") }

test "a die's words leave out any with opposite faces side by side, or a missing letter" {
  lexicon = Lexicon(["RAT", "TEN", "TREAT", "TAN", "TON", "TREK", "ORE"])
  expect words_on(lexicon, die()) == ["ORE", "TAN", "TREAT"]
}

test "every word that the record may have begun is offered" {
  lexicon = Frozen.of(Lexicon(["TR", "TRE", "TREAT", "TRET", "EAT", "EAR", "ORE"]))
  var game = Game(lexicon, yard(), die())
  game.roll_along(moves("EEE"))
  expect game.record == "TRE" and words_under_way(game) == ["TREAT", "EAT"]
}
