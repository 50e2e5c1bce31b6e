fn tray() -> Tray { Tray(Labels.from_spelled("YPLOUG")) }

fn placed(die: Str, face: Face, letter: Letter?) -> Text {
  labels = Labels.from_spelled(die)
  if not tray().allows(labels) { panic("that isn't a Challenge die") }
  tray().place(labels, face, letter).spelled()
}

expect tray().letters() == ['G', 'L', 'O', 'P', 'U', 'Y']

test "a die may have the tray's letters, each once at most" {
  for die in ["......", "..Y...", "POYLGU"] { expect tray().allows(Labels.from_spelled(die)) }
  for die in ["E.....", "Y....Y", "YYLOUG", "YPLOUE"] {
    expect not tray().allows(Labels.from_spelled(die))
  }
}

test "a letter that's on another face trades places with this one's, even with a blank" {
  expect placed("Y.....", :three, 'Y') == "..Y..." and placed("YPLOUG", :one, 'G') == "GPLOUY"
  expect placed("YPLOUG", :two, 'P') == "YPLOUG"
}

test "a letter goes back to the tray when it's deleted or written over" {
  expect placed("YP....", :one, none) == ".P...." and placed("YP....", :one, 'G') == "GP...."
}

expect placed("YPLOUG", :one, 'E') fails NotInTray { letter: 'E', .. }
