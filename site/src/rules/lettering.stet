// What typing and pasting do to the die's letters: rules 14, 15 and 17 of the README.
import ./challenge { NotInTray, Tray }
import ./die { Face }
import ./labels { Labels, Letter, letter_from }

// A letter for a face, or none to rub it out. Typing makes one placing, and a paste may make
// several.
pub data Placing { face: Face, letter: Letter? }

// What a face should hold after `typed` goes into its field. That's usually one key, or nothing for
// a deletion. But a phone's keyboard may put in more, even with the old letter, so the first new
// letter wins. Text that has none leaves the face alone.
pub fn retyped(current: Letter?, typed: Str) -> Letter? {
  if typed.is_empty() { return none }
  typed.bytes.filter_map(byte => letter_from(byte)).first_where(letter => current != letter)
    else return current
}

// Deals a paste's letters to the fields, one each, until either runs out.
pub fn placings_of(text: Str, fields: [Face]) -> List<Placing> {
  spec found = text.bytes.filter_map(byte => letter_from(byte))
  claim result.size == min(found.size, fields.size)
  claim every i, placing in result { placing.face == fields[i] and placing.letter == found[i] }

  letters = text.bytes.filter_map(byte => letter_from(byte))
  List.filled_by(min(letters.size, fields.size), i => Placing {
    face: fields[i],
    letter: letters[i],
  })
}

// Whether this is the last placing on its face.
spec fn wins(placings: [Placing], at: Int) -> Bool {
  0 <= at < placings.size
    and every later in at + 1..placings.size { placings[later].face != placings[at].face }
}

// Whether a placing from `start` on wins with this letter.
spec fn places(placings: [Placing], letter: Letter?, start: Int) -> Bool {
  letter is not none
    and any at in start..placings.size { wins(placings, at) and placings[at].letter == letter }
}

pub spec fn has_foreign_letter(placings: [Placing], tray: Tray?) -> Bool {
  tray is some(given) and any at, placing in placings {
    wins(placings, at) and placing.letter is some(letter) and not given.has(letter)
  }
}

// Each face has the last letter that fell on it, or else the one that it had. The only exception is
// a face whose letter was then traded away.
pub spec fn is_lettered(was: Labels, placings: [Placing], now: Labels, trades: Bool) -> Bool {
  (every at, placing in placings {
    if wins(placings, at) {
      now.on(placing.face) == placing.letter
        or (trades and places(placings, placing.letter, at + 1))
    }
  })
    and every face: Face {
      if placings.all(placing => placing.face != face) {
        now.on(face) == was.on(face) or (trades and places(placings, was.on(face), 0))
      }
    }
}

// The face has its letter. If letters trade, a face that had it takes what this one had, and no
// other face changes.
pub spec fn is_placed(was: Labels, placing: Placing, now: Labels, trades: Bool) -> Bool {
  now.on(placing.face) == placing.letter and every other: Face {
    has_traded = trades and placing.letter is not none and was.on(other) == placing.letter
    other == placing.face or now.on(other) == was.on(if has_traded { placing.face } else { other })
  }
}

// The die after the placings. Only a Challenge has a tray.
pub fn lettered(labels: Labels, placings: [Placing], tray: Tray?) -> Labels fails NotInTray {
  proved require if tray is some(given) { given.allows(labels) }
  claim fails == has_foreign_letter(placings, tray)
  claim if succeeds { is_lettered(labels, placings, result, tray is not none) }
  claim if succeeds and placings is [only] { is_placed(labels, only, result, tray is not none) }
  claim if succeeds and tray is some(given) { given.allows(result) }

  var now = labels
  for at, placing in placings {
    // A letter that won't stay mustn't be refused, or pull another face's letter away.
    if placings[at + 1..].any(later => later.face == placing.face) { continue }
    now = match tray {
      some(given) => given.place(now, placing.face, placing.letter)
      none => now.with_letter(placing.face, placing.letter)
    }
  }

  now
}
