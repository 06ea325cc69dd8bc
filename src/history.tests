test "entries for one build are added together" {
  entries = [
    Entry { build: 2, tally: Tally { passes: 3 } },
    Entry { build: 0, tally: Tally { passes: 1 } },
    Entry { build: 2, tally: Tally { failures: 1 } },
    Entry { build: 2, tally: Tally { passes: 4 } },
  ]
  expect add_up(entries, 3) == [Tally { passes: 1 }, Tally {}, Tally { passes: 7, failures: 1 }]
}

test "the first failure is the oldest one" {
  passed = Build { tally: Tally { passes: 5 } }
  failed = Build { tally: Tally { passes: 5, failures: 1 } }
  expect first_failure([passed, failed, passed, failed]) == 1
  expect first_failure([passed, passed]) is none
}
