// How a record of letters is read as words. A record can often be divided in several ways, as with
// TEAR and TEA + R, and all of them stay open until later letters rule them out.
import ./lexicon { Lexicon }

// The record is nothing but words from the list, one after another.
pub spec fn divides(lexicon: Lexicon, record: [u8]) -> Bool {
  record.is_empty() or any cut in 0..record.size {
    divides(lexicon, record[..cut]) and lexicon.has(record[cut..])
  }
}

// The record is whole words, followed by the beginning of another or by nothing.
pub spec fn can_be_read(lexicon: Lexicon, record: [u8]) -> Bool {
  divides(lexicon, record) or any cut in 0..record.size {
    divides(lexicon, record[..cut]) and lexicon.has_beginning(record[cut..])
  }
}

// Nobody is stopped partway through words that they could have finished: if a record divides, it
// could be read after each of its letters.
pub proof fn whole_words_are_never_refused(lexicon: Lexicon, record: [u8], rolls: Int) {
  require divides(lexicon, record) and 0 <= rolls <= record.size
  claim can_be_read(lexicon, record[..rolls])

  // Rolls that end inside the last word begin it. Those that end earlier follow by induction.
  prove every cut in 0..record.size {
    if divides(lexicon, record[..cut]) and lexicon.has(record[cut..]) {
      can_be_read(lexicon, record[..rolls])
    }
  } by {
    if rolls <= cut { whole_words_are_never_refused(lexicon, record[..cut], rolls) }
  }
}

// For each length from none to the whole record, whether that much of it divides into words.
fn word_ends(lexicon: Lexicon, record: [u8]) -> List<Bool> {
  claim result.size == record.size + 1
  claim every length in 0..=record.size { result[length] == divides(lexicon, record[..length]) }

  var ends: List<Bool> = [true]
  for length in 1..=record.size {
    invariant every done in 0..length { ends[done] == divides(lexicon, record[..done]) }

    ends.push(ends_in_word(lexicon, record[..length], ends))
  }

  ends
}

fn ends_in_word(lexicon: Lexicon, record: [u8], ends: [Bool]) -> Bool {
  for cut in max(0, record.size - lexicon.longest)..record.size {
    if ends[cut] and lexicon.has(record[cut..]) { return true }
  }

  false
}

pub fn is_whole(lexicon: Lexicon, record: [u8]) -> Bool {
  claim result == divides(lexicon, record)

  word_ends(lexicon, record)[record.size]
}

pub fn is_readable(lexicon: Lexicon, record: [u8]) -> Bool {
  claim result == can_be_read(lexicon, record)

  ends = word_ends(lexicon, record)
  for cut in 0..record.size {
    if ends[cut] and lexicon.has_beginning(record[cut..]) { return true }
  }

  ends[record.size]
}

// Each way that the record's last word might have begun, longest first. That includes the empty
// beginning if the record is whole.
pub fn open_beginnings(lexicon: Lexicon, record: [u8]) -> List<Text> {
  var found = List<Text>()
  for cut, is_word_end in word_ends(lexicon, record) {
    rest = record[cut..]
    if is_word_end and lexicon.has_beginning(rest) { found.push(rest.utf8_lossy()) }
  }

  found
}

// One way to show a record: its whole words, and the letters that are left over.
pub data Reading { words: List<Text>, rest: Text }

// Puts as many letters as it can into whole words, and prefers a long word at the end.
pub fn reading_of(lexicon: Lexicon, record: [u8]) -> Reading {
  ends = word_ends(lexicon, record)
  whole = last_open_cut(lexicon, record, ends)
  var words = List<Text>(), length = whole
  while length > 0 {
    start = first_word_start(lexicon, record[..length], ends)
    words.insert(0, record[start..length].utf8_lossy())
    length = start
  }

  Reading { words, rest: record[whole..].utf8_lossy() }
}

// A record that can't be read is shown as far as its last whole word.
fn last_open_cut(lexicon: Lexicon, record: [u8], ends: [Bool]) -> Int {
  for cut in reverse 0..=record.size {
    if ends[cut] and lexicon.has_beginning(record[cut..]) { return cut }
  }

  ends.find_last_where(is_word_end => is_word_end) else 0
}

fn first_word_start(lexicon: Lexicon, whole: [u8], ends: [Bool]) -> Int {
  for cut in 0..whole.size {
    if ends[cut] and lexicon.has(whole[cut..]) { return cut }
  }

  panic("a whole record ends with a word")
}
