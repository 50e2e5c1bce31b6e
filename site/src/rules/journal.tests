import ./fixtures { journal_text }

test "only a shorter way out replaces the best score" {
  var journal = Journal {}
  for rolls in [some(11), none, some(13), some(9), some(11)] {
    journal.keep(:warm_up, Draft {}, Draft {}, rolls)
  }

  expect journal.entry(:warm_up).best == Score { rolls: 9, hints: 0 }
}

test "an equal score, made after some hints, doesn't replace the best one" {
  var journal = Journal {}
  journal.keep(:warm_up, Draft {}, Draft {}, 9)
  for _ in 0..3 { journal.count_hint(:warm_up) }
  journal.keep(:warm_up, Draft {}, Draft {}, 9)
  expect journal.entry(:warm_up).best == Score { rolls: 9, hints: 0 }
  journal.keep(:warm_up, Draft {}, Draft {}, 7)
  expect journal.entry(:warm_up).best == Score { rolls: 7, hints: 3 }
}

test "a win in a tab that's behind is scored, though the newer work stays" {
  var journal = Journal {}
  journal.keep(:warm_up, Draft {}, Draft { labels: "NEWEST" }, none)
  journal.keep(:warm_up, Draft {}, Draft { labels: "STALER" }, 9)
  expect journal.entry(:warm_up)
    == Entry { draft: Draft { labels: "NEWEST" }, best: Score { rolls: 9, hints: 0 } }
}

// A change of key or of format would lose everyone's work, though every claim still held.
test "a journal that an earlier release saved is read back" {
  warm_up = `"warm-up":{"draft":{"labels":"NL.ITS","route":[],"sketch":["north","east"]},"hints":1}`
  daily = `"2027-01-05":{"draft":{"route":["south","west"]},"hints":3,"best":{"rolls":9,"hints":2}}`
  journal = json.decode<Journal>(journal_text([warm_up, daily]))
  expect journal.entry(:warm_up)
    == Entry { draft: Draft { labels: "NL.ITS", sketch: [:north, :east] }, hints: 1 }
  expect journal.entry(:daily(Date { year: 2027, month: 1, day: 5 })) == Entry {
    draft: Draft { route: [:south, :west] },
    hints: 3,
    best: Score { rolls: 9, hints: 2 },
  }
}

expect [7, 8, 9, 11, 12, 13].map(rolls => Score { rolls, hints: 0 }.stars(7)) == [3, 2, 2, 2, 1, 1]

test "a score keeps the count of hints that its journal was last told of" {
  var journal = Journal {}
  for (hints, rolls) in [(Size(1), 9), (2, 9)] {
    journal.note_hints(:warm_up, hints)
    journal.keep(:warm_up, Draft {}, Draft {}, rolls)
  }

  expect journal.entry(:warm_up).best == Score { rolls: 9, hints: 1 }
}

test "a journal is kept in one that has more days or seals, but not in one that lacks a score" {
  var journal = Journal {}
  journal.keep(:warm_up, Draft {}, Draft { labels: "LISTEN" }, none)
  var ahead = copy journal
  ahead.count_hint(id_of("2027-03-01") else panic("that's a date"))
  expect journal.is_kept_in(ahead.sealed()) and not ahead.is_kept_in(journal)
  journal.keep(:warm_up, Draft {}, Draft {}, 9)
  expect not journal.is_kept_in(ahead)
}
