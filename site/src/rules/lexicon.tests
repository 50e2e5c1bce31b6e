import codec
import sha256

// A checklist that was written apart from the list. The page doesn't read it.
const common_text: Str = embed "words/common.txt"

test "the list has words of three to six capitals, each once" {
  words = built_in.words
  expect words.all(word => 3 <= word.size <= 6 and word.bytes.all(it => it is 'A'..='Z'))
  expect Set.of(words).size == words.size

  // Taking a word out would cut short any saved route that spells it.
  expect words.size >= 14_717
}

// New words go at the end of other.txt, where they leave this fingerprint alone.
test "no word has been swapped for another" {
  released = split(other_text)[..12_135].join(" ")
  expect codec.hex(sha256.sha256(released)[..4]) == "38d5c183"
}

test "no common word is missing" {
  common = split(common_text)
  expect common.size > 1_000
  expect common.filter(word => not built_in.has(word)) == []
}

test "a word is found, and so is its beginning" {
  expect built_in.has("STREAM") and built_in.has("AAH") and built_in.has("ZOOS")
  expect not built_in.has("STREA") and built_in.has_beginning("STREA")
  expect not built_in.has_beginning("STX") and not built_in.has_beginning("ZZ")
}

test "words are listed by how they begin" {
  lexicon = Lexicon(["TEN", "TEAR", "ANT", "TEA", "TOE"])
  expect lexicon.beginning_with("TEA") == ["TEA", "TEAR"]
  expect lexicon.beginning_with("TI").is_empty() and lexicon.beginning_with("").size == 5
}
