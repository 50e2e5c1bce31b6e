// Picks the words that a puzzle is built around.
import random { Rng }
import ./labels { Labels }
import ./lexicon { everyday_words }

// Some words, and a die that can spell them one after another.
pub data Phrase { words: List<Text>, labels: Labels }

// `letters` has a bit for each letter of the alphabet that's in the word.
data Candidate { word: Text, letters: u32 }

const candidates: List<Candidate> =
  everyday_words.map(word => Candidate { word, letters: letter_bits(word) })

fn letter_bits(word: Str) -> u32 {
  var bits: u32 = 0
  for letter in word.bytes { bits |= u32(1) << (letter - 'A') }
  bits
}

// A day's board must never change, and unlike `below`, `Rng.choice` isn't promised to give the same
// answers in a later release of Stet.
pub fn pick<T: Copy>(edit rng: Rng, items: [T]) -> T? {
  if items.is_empty() { none } else { items[rng.below(items.size)] }
}

// One try at a phrase of `length` letters that uses every face. Many tries come to nothing.
pub fn try_phrase(edit rng: Rng, length: Int) -> Phrase? {
  words = try try_words(edit rng, length)
  text = words.join("")
  var letters = List<u8>()
  for letter in text.bytes {
    if not letters.has(letter) { letters.push(letter) }
  }

  if letters.size < 6 { return none }
  for _ in 0..10 {
    rng.shuffle(edit letters)
    labels = Labels.from_spelled(letters.utf8_lossy())
    if labels.can_spell(text) { return Phrase { words, labels } }
  }

  none
}

fn try_words(edit rng: Rng, length: Int) -> List<Text>? {
  var words = List<Text>(), letters: u32 = 0, room = length
  while room > 0 {
    fitting = candidates.filter(it => fits(it, letters, room))
    chosen = try pick(edit rng, fitting)
    if words.any(word => word.contains(chosen.word) or chosen.word.contains(word)) { return none }
    letters |= chosen.letters
    room -= chosen.word.size
    words.push(chosen.word)
  }

  words
}

// A word has to fit on the die with the letters so far, and leave either no room or enough for
// another word.
fn fits(candidate: Candidate, letters: u32, room: Int) -> Bool {
  left = room - candidate.word.size
  (left == 0 or left >= 3) and (letters | candidate.letters).count_ones() <= 6
}
