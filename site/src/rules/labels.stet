// The letters that are written on the die.
import ./die { Face }

pub type Letter = u8 where 'A' <= it <= 'Z'

// Reads a letter of the English alphabet, in either case.
pub fn letter_from(byte: u8) -> Letter? {
  claim every letter: Letter {
    (result == letter) == (byte == letter or byte == letter + ('a' - 'A'))
  }

  Letter.of(if byte is 'a'..='z' { byte - ('a' - 'A') } else { byte })
}

pub fn letter_text(letter: Letter?) -> Text {
  if letter is some(byte) { "{Char(byte)}" } else { "" }
}

// A face is blank until it's written on. Two faces may have the same letter.
pub type Labels { letters: [Letter?; 6] }

pub fn Labels.blank() -> Labels { Labels { letters: [none; 6] } }

pub fn Labels.on(self, face: Face) -> Letter? { @letters[Int(face)] }

pub fn Labels.with_letter(self, face: Face, letter: Letter?) -> Labels {
  claim every other: Face {
    result.on(other) == if other == face { letter } else { @on(other) }
  }

  var letters = @letters
  letters[Int(face)] = letter
  Labels { letters }
}

pub fn Labels.is_complete(self) -> Bool {
  claim result == every face: Face { @on(face) is not none }

  @letters.all(letter => letter is not none)
}

// The first face that has this letter.
pub fn Labels.face_with(self, letter: Letter) -> Face? {
  Face.all.first_where(face => @on(face) == letter)
}

pub fn Labels.blank_faces(self) -> List<Face> { Face.all.filter(face => @on(face) is none) }

// The letters on faces 1 to 6, with a dot for a blank, as in "ST.RAE".
pub fn Labels.spelled(self) -> Text {
  claim result.size == 6 and every face: Face { result[Int(face)] == (@on(face) else '.') }

  var text = ""
  for letter in @letters { text.push(letter else '.') }
  text
}

pub fn Labels.from_spelled(text: Str) -> Labels {
  claim every face: Face {
    result.on(face) == if Int(face) < text.size { letter_from(text[Int(face)]) } else { none }
  }

  var labels = Labels.blank()
  for face in Face.all {
    if text.bytes.get(Int(face)) is some(byte) { labels.letters[Int(face)] = letter_from(byte) }
  }

  labels
}

pub proof fn spelling_reads_back(labels: Labels) {
  claim Labels.from_spelled(labels.spelled()) == labels
}

// Whether the die could spell this word if no wall were in its way.
pub fn Labels.can_spell(self, word: Str) -> Bool {
  first = word.bytes.first() else return true
  Face.all.any(face => @on(face) == first and @can_go_on(face, word.bytes[1..]))
}

// Whether these letters could come up in turn, after `top`.
pub fn Labels.can_go_on(self, top: Face, letters: [u8]) -> Bool {
  next = letters.first() else return true
  Face.all.any(face => @on(face) == next and face.touches(top) and @can_go_on(face, letters[1..]))
}
