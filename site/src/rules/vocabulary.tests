import ./compass { Direction }
import ./die { Pose }
import ./fixtures { Trio, die_from, moves, trio_words, yard }
import ./reading { is_whole }

// A is opposite R, O is opposite N, and E is opposite T.
fn die() -> Labels { Labels.from_spelled("AOETNR") }

test "a die's words leave out any with opposite faces side by side, or a missing letter" {
  lexicon = Lexicon(["RAT", "TEN", "TREAT", "TAN", "TON", "TREK", "ORE"])
  expect words_on(lexicon, die()) == ["ORE", "TAN", "TREAT"]
}

test "every word that the record may have begun is offered" {
  lexicon = Frozen.of(Lexicon(["TR", "TRE", "TREAT", "TRET", "EAT", "EAR", "ORE"]))
  var game = Game(lexicon, yard(), die())
  game.roll_along(moves("EEE"))
  expect game.record == "TRE" and words_under_way(game) == ["TREAT", "EAT"]
}

// Tries the rolls themselves, where the code goes by which faces touch.
fn can_tumble(labels: Labels, pose: Pose, letters: [u8]) -> Bool {
  next = letters.first() else return true
  Direction.all.any(direction => {
    landed = pose.rolled(direction)
    labels.on(landed.top) == next and can_tumble(labels, landed, letters[1..])
  })
}

test "a die's words are those that it can be rolled through" (faces: [Trio; 6]) {
  labels = die_from(faces)

  // Between them, these two can bring up any face first.
  poses = [Pose.start(), Pose.start().rolled(:east)]
  expected = trio_words().words.filter(word => poses.any(pose => can_tumble(labels, pose, word)))
  expect words_on(trio_words(), labels).sorted() == expected
}

test "the words under way are those that rolling on could finish" (
  faces: [Trio; 6],
  directions: List<Direction>,
) {
  var game = Game(Frozen.of(trio_words()), yard(), die_from(faces))
  for direction in directions {
    game.roll(direction) catch _ { continue }
  }

  var expected = Set<Text>()
  for word in trio_words().words {
    for begun in 1..min(word.size, game.record.size + 1) {
      cut = game.record.size - begun
      if is_whole(trio_words(), game.record[..cut])
          and game.record[cut..] == word.bytes[..begun]
          and can_tumble(game.labels, game.route.end().pose, word.bytes[begun..]) {
        expected.add(word)
      }
    }
  }

  expect words_under_way(game).sorted() == expected.keys().sorted()
}
