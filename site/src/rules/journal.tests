test "only a shorter way out replaces the best score" {
  var journal = Journal {}
  for rolls in [some(11), none, some(13), some(9), some(11)] {
    journal.keep(:warm_up, Draft {}, rolls)
  }

  expect journal.entry(:warm_up).best == Score { rolls: 9, hints: 0 }
}

expect [7, 9, 11, 13].map(rolls => Score { rolls, hints: 0 }.stars(7)) == [3, 2, 2, 1]
