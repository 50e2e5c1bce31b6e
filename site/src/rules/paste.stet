// What pasted text does to the die: rule 17 of the README.
import ./challenge { NotInTray, Tray }
import ./die { Face }
import ./labels { Labels, Letter, letter_from }

// A pasted letter, and the face of the field that it fell on.
pub data Placing { face: Face, letter: Letter }

// Deals the text's letters to the fields, one each, until either runs out.
pub fn placings_of(text: Str, fields: [Face]) -> List<Placing> {
  spec found = text.bytes.filter_map(byte => letter_from(byte))
  claim result.size == min(found.size, fields.size)
  claim every i, placing in result { placing.face == fields[i] and placing.letter == found[i] }

  letters = text.bytes.filter_map(byte => letter_from(byte))
  List.filled_by(min(letters.size, fields.size), i => Placing {
    face: fields[i],
    letter: letters[i],
  })
}

// Whether this is the last placing on its face.
spec fn wins(placings: [Placing], at: Int) -> Bool {
  0 <= at < placings.size
    and every later in at + 1..placings.size { placings[later].face != placings[at].face }
}

// Whether a placing from `start` on wins with this letter.
spec fn places(placings: [Placing], letter: Letter?, start: Int) -> Bool {
  any at in start..placings.size { wins(placings, at) and placings[at].letter == letter }
}

pub spec fn has_foreign_letter(placings: [Placing], tray: Tray?) -> Bool {
  tray is some(given)
    and any at, placing in placings { wins(placings, at) and not given.has(placing.letter) }
}

// Each face has the last letter that fell on it, or else the one that it had. The only exception is
// a face whose letter was then traded away.
pub spec fn is_pasted(was: Labels, placings: [Placing], now: Labels, trades: Bool) -> Bool {
  (every at, placing in placings {
    if wins(placings, at) {
      now.on(placing.face) == placing.letter
        or (trades and places(placings, placing.letter, at + 1))
    }
  })
    and every face: Face {
      if placings.all(placing => placing.face != face) {
        now.on(face) == was.on(face) or (trades and places(placings, was.on(face), 0))
      }
    }
}

// The die after a paste. Only a Challenge has a tray.
pub fn pasted(labels: Labels, placings: [Placing], tray: Tray?) -> Labels fails NotInTray {
  proved require if tray is some(given) { given.allows(labels) }
  claim fails == has_foreign_letter(placings, tray)
  claim if succeeds { is_pasted(labels, placings, result, tray is not none) }
  claim if succeeds and tray is some(given) { given.allows(result) }

  var now = labels
  for at, placing in placings {
    // A letter that won't stay mustn't be refused, or pull another face's letter away.
    if placings[at + 1..].any(later => later.face == placing.face) { continue }
    now = match tray {
      some(given) => given.place(now, placing.face, placing.letter)
      none => now.with_letter(placing.face, placing.letter)
    }
  }

  now
}
