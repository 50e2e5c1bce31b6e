// The two ways to play a board, and the letters that a Challenge allows.
import ./die { Face }
import ./labels { Labels, Letter }

pub table Mode | title: Str {
  free_play    | "Free play"
  challenge    | "Challenge"
}

// The setter's letters. Which face had each is the answer, so that's private.
pub type Tray { answer: Labels }

pub data NotInTray { letter: Letter, tray: Tray }

pub fn Tray.new(answer: Labels) -> Tray { Tray { answer } }

pub fn Tray.has(self, letter: Letter) -> Bool {
  claim result == any face: Face { @answer.on(face) == letter }

  @answer.face_with(letter) is not none
}

// In alphabetical order, so as to give nothing away.
pub fn Tray.letters(self) -> List<Letter> {
  claim every letter: Letter { result.has(letter) == @has(letter) }
  claim every i in 1..result.size { result[i - 1] <= result[i] }

  Face.all.filter_map(face => @answer.on(face)).sorted()
}

// Rule 4 of the README.
pub fn Tray.allows(self, labels: Labels) -> Bool {
  claim result == every face: Face {
    if labels.on(face) is some(letter) {
      @has(letter) and every other: Face { other == face or labels.on(other) != letter }
    }
  }

  for face in Face.all {
    letter = labels.on(face) else continue
    if not @has(letter) or labels.face_with(letter) != face { return false }
  }

  true
}

// The die once `letter` is on `face`. A face that had that letter takes what this one had.
pub fn Tray.place(self, labels: Labels, face: Face, letter: Letter?) -> Labels fails NotInTray {
  proved require @allows(labels)
  claim fails == (letter is some(wanted) and not @has(wanted))
  claim if succeeds { @allows(result) }
  claim if succeeds {
    every other: Face {
      result.on(other)
        == if other == face {
          letter
        } else if letter is not none and labels.on(other) == letter {
          labels.on(face)
        } else {
          labels.on(other)
        }
    }
  }

  wanted = letter else return labels.with_letter(face, none)
  if not @has(wanted) { fail NotInTray { letter: wanted, tray: self } }
  holder = labels.face_with(wanted) else return labels.with_letter(face, wanted)
  labels.with_letter(holder, labels.on(face)).with_letter(face, wanted)
}
