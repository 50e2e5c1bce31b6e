const net: [Face] = [:one, :four, :two, :three, :five, :six]

// The faces that come up along the answer to March 1, 2027.
const tiles: [Face] = [:five, :six, :three, :one, :two, :four, :two]

fn monday_tray() -> Tray { Tray(Labels.from_spelled("YPLOUG")) }

fn in_free_play(die: Str, text: Str, fields: [Face]) -> Text {
  lettered(Labels.from_spelled(die), placings_of(text, fields), none).spelled()
}

fn in_challenge(die: Str, text: Str, fields: [Face]) -> Text {
  labels = Labels.from_spelled(die)
  if not monday_tray().allows(labels) { panic("that isn't a Challenge die") }
  lettered(labels, placings_of(text, fields), monday_tray()).spelled()
}

test "a letter replaces a face's, a deletion rubs it out, and any other key leaves it alone" {
  expect retyped('A', "b") == 'B' and retyped('A', "a") == 'A' and retyped('A', "") is none
  expect retyped('A', "7") == 'A' and retyped(none, "é") is none
}

test "text that's put in whole writes its first letter that the face doesn't have" {
  expect retyped('A', "Ab") == 'B' and retyped('A', "bA") == 'B' and retyped('A', "Aa") == 'A'
  expect retyped('Y', "sea") == 'S' and retyped('Y', "e7") == 'E'
}

test "only A to Z take up a field, and letters past the last one are dropped" {
  expect in_free_play("......", "a-b 3é cd", net[3..]) == "..A.BC"
  expect in_free_play("YPLOUG", "@A[`z\{\n", net) == "APLZUG"
  expect placings_of("12? ßı🎲", net) == [] and placings_of("abc", []) == []
}

test "where two tiles show one face, the later letter wins" {
  expect in_free_play("..Y.GU", "pole cat", tiles[3..]) == "PEYLGU"
}

test "a Challenge refuses a foreign letter, unless that's dropped or loses to a later tile" {
  expect in_challenge("......", "ugly tap", tiles) fails NotInTray { letter: 'A', .. }
  expect in_challenge("......", "ugly xop star", tiles) == "YPLOUG"
}

test "pasted letters trade in a Challenge, in the order that they came" {
  expect in_challenge("YPLOUG", "guy", tiles) == "LPYOGU"
  expect in_challenge("......", "gg", net[1..]) == ".G...."

  // This G loses to the P, so it doesn't take face 6's.
  expect in_challenge(".....G", "gop", tiles[4..]) == ".P.O.G"
}

// Monday's six letters, one that isn't among them, and something that isn't a letter.
type Key = g | l | o | p | u | y | e | dash

fn text_of(keys: [Key]) -> Text {
  keys.map(key => Text(if key == :dash { "-" } else { key.name })).join("")
}

// A plain model of rule 17, on a die that's written as in "..Y...".
fn after_pasting(die: Str, text: Str, fields: [Face]) -> Text {
  var faces = die.bytes.map(byte => byte), field = 0
  for byte in text.upper_ascii().bytes {
    if byte is not 'A'..='Z' or field == fields.size { continue }
    faces[Int(fields[field])] = byte
    field += 1
  }

  faces.utf8_lossy()
}

test "a paste follows a plain model, in Challenge too if that leaves a fair die" (
  keys: List<Key>,
  fields: List<Face>,
) {
  (die, text) = (each("......", "..Y.GU", "YPLOUG"), text_of(keys))
  expected = after_pasting(die, text, fields)
  expect in_free_play(die, text, fields) == expected
  if expected.has('E') {
    expect in_challenge(die, text, fields) fails NotInTray { letter: 'E', .. }
  } else if monday_tray().allows(Labels.from_spelled(expected)) {
    expect in_challenge(die, text, fields) == expected
  } else {
    expect monday_tray().allows(Labels.from_spelled(in_challenge(die, text, fields)))
  }
}
