fn few_words() -> Lexicon { Lexicon(["ATE", "RAT", "RATE", "TEA", "TEAR", "TREAT"]) }

test "a record may end partway through a word" {
  expect is_readable(few_words(), "") and is_readable(few_words(), "TEATRE")
  expect not is_whole(few_words(), "TEATRE") and is_whole(few_words(), "TEATREAT")
  expect not is_readable(few_words(), "TEAE")
}

test "neither the longest nor the shortest word is taken for granted" {
  expect is_whole(few_words(), "TEARAT") and is_whole(few_words(), "TEARTEA")
  expect open_beginnings(few_words(), "TEAR") == ["TEAR", "R", ""]
}

test "a reading shows the whole words and what's left" {
  expect reading_of(few_words(), "TEARA") == Reading { words: ["TEAR"], rest: "A" }
  expect reading_of(few_words(), "TEARAT") == Reading { words: ["TEA", "RAT"], rest: "" }
  expect reading_of(few_words(), "RATETR") == Reading { words: ["RATE"], rest: "TR" }
  expect reading_of(few_words(), "RATEEE") == Reading { words: ["RATE"], rest: "EE" }
  expect reading_of(few_words(), "") == Reading { words: [], rest: "" }
}

test "a reading loses no letter, and has only real words" (picks: List<u8>, dropped: u8) {
  lexicon = few_words()
  text = picks.map(pick => copy lexicon.words[pick % 6]).join("")
  record = text[..max(0, text.size - dropped % 4)]
  reading = reading_of(lexicon, record)
  expect reading.words.join("") + reading.rest == record
  expect reading.words.all(word => lexicon.has(word)) and lexicon.has_beginning(reading.rest)
  expect reading.rest.is_empty() == is_whole(lexicon, record)
}
