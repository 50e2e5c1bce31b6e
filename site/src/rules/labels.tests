test "labels are saved as text and read back" {
  labels = Labels.from_spelled("st.Ra")
  expect labels.spelled() == "ST.RA." and labels.blank_faces() == [Face.three, Face.six]
  expect Labels.from_spelled("é1 ?-_AB") == Labels.blank()
}

test "a die can't spell a word with opposite faces side by side" {
  // S is opposite E, T is opposite A, and R is opposite N.
  labels = Labels.from_spelled("STRNAE")
  expect labels.can_spell("RENT") and labels.can_spell("TENT")
  expect not labels.can_spell("STAR") and not labels.can_spell("EARN")
}

test "a double letter takes two faces that touch" {
  expect not Labels.from_spelled("TREABC").can_spell("TREE")
  expect not Labels.from_spelled("TREEBC").can_spell("TREE")
  expect Labels.from_spelled("TREABE").can_spell("TREE")
}
