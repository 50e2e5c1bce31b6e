// The built-in list of words, in capitals.

// The daily puzzles are set from these, so changing that file changes every day's board.
const everyday_text: Str = embed "words/everyday.txt"

// These are accepted too, but nobody needs them to reach par.
const other_text: Str = embed "words/other.txt"

pub const everyday_words: List<Text> = split(everyday_text)
pub const built_in = Frozen.of(Lexicon(everyday_words + split(other_text)))

fn split(text: Str) -> List<Text> { text.words().list().map(word => Text(word)) }

pub type Lexicon { pub readonly words: List<Text>, pub readonly longest: Size }
  claim every word in @words { word.size <= @longest }
  claim every later in 0..@words.size {
    every earlier in 0..later { @words[earlier].bytes <= @words[later].bytes }
  }

pub fn Lexicon.new(words: [Text]) -> Lexicon {
  claim is_permutation(result.words, words)

  Lexicon { words: words.sorted(), longest: words.map(word => word.size).max() else 0 }
}

// The position of the first word that doesn't come before `letters` in the alphabet.
fn Lexicon.position_of(self, letters: [u8]) -> Int {
  @words.partition_point(word => word.bytes < letters)
}

pub fn Lexicon.has(self, letters: [u8]) -> Bool {
  claim result == any word in @words { word.bytes == letters }

  @words.get(@position_of(letters)) is some(word) and word.bytes == letters
}

// Whether some word begins with these letters, or is just these letters.
pub fn Lexicon.has_beginning(self, letters: [u8]) -> Bool {
  claim result == any word in @words { word.bytes.starts_with(letters) }

  @words.get(@position_of(letters)) is some(word) and word.bytes.starts_with(letters)
}

pub fn Lexicon.beginning_with(self, letters: [u8]) -> [Text] {
  claim every word in result { word.bytes.starts_with(letters) and @words.has(word) }
  claim every word in @words { not word.bytes.starts_with(letters) or result.has(word) }

  rest = @words[@position_of(letters)..]
  rest[..rest.partition_point(word => word.bytes.starts_with(letters))]
}
