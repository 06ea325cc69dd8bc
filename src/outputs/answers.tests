// How each kind of answer is worded, and how its suspects are grouped and listed.
import server/scenarios { CommandResult, run_command }
import ../main { advice_after, expect_advice, first_results, with_tool }
import ../samples { hunt_file }

test "the advice recommends trials and lists the suspects" with scenarios {
  expected = """
    Next: test r105 up to 20 times, and stop if it fails.

    Best trials for the time:
      build  runs   time  may fail  bits gained
      r105     20  10.9m     54.3%        0.793
      r106     20   9.9m     67.4%        0.663
      r103     10   9.2m     24.7%        0.600

    Suspects:
      27.9%  r104 to r105: 2 suspects that no available test can separate
      13.9%  r102 Cache the config
      13.9%  r103 Update the docs
      13.9%  r106 Retry on timeouts
      13.9%  r107 Rename the flags
      16.3%  (2 others)

    A broken build fails about 1 run in 5.

    """
  with_tool(() => {
    expect run_command("hunt.txt") == CommandResult { stdout: expected }
    expect advice_after(first_results, "-") == expected
  })
}

test "a verdict names together the suspects that no test can separate" with scenarios {
  expected = """
    Likely one of these (98.1%), which no available test can separate:
      49.0%  r104 Start a pool of workers
      49.0%  r105 Fix the pool's build

    A broken build fails about 1 run in 4.

    """
  with_tool(() => {
    expect advice_after(first_results + "pass r103 30\npass r105 3\nfail r105") == expected
  })
}

table Ending | results: Str                | opening: Str {
  culprit    | "fail r103 9\npass r102 9"  | "Likely culprit (>99.9%): r103 Update the docs\n"
  older      | "fail r101"                 | "Likely culprit (100%): r101 (or earlier) Release"
  never_seen | "pass r108 1000"            | "Likely no build has the bug (97.3%).\n\nNo failure"
  one_pass   | "fail r102 1000\npass r101" | "Next: test r101 once.\nOne answer is likely enough"
}

test "each kind of answer is put into words" with scenarios {
  ending = each(Ending.all)
  with_tool(() => {
    expect advice_after(ending.results).starts_with(ending.opening)
  })
}

test "if the newest builds can't be tested, an unseen bug may be in them or nowhere"
    with scenarios {
  with_tool(() => {
    expect advice_after("untestable r107 r108")
      .contains("62.5%  r107 or later, or no build at all: no available test can separate these\n")
    expect advice_after("untestable r107 r108\npass r106 1000").starts_with("""
      Likely one of these (98.3%), which no available test can separate:
         9.8%  r107 Rename the flags
      """)
  })
}

test "of two groups that are exactly as likely, the older is listed first" with scenarios {
  expected = """
    Next: test b6 up to 10 times, and stop if it fails.

    Best trials for the time:
      build  runs  time  may fail  bits gained
      b6       10  9.0m     28.4%        0.464
      b4       10  9.4m     16.5%        0.387
      b3       10  9.6m     13.2%        0.356

    Suspects:
      56.8%  (no build has the bug)
      16.2%  b0 (or earlier) to b2: 3 suspects that no available test can separate
      16.2%  b5 to b6: 2 suspects that no available test can separate
       5.4%  b3
       5.4%  b4

    No failure has been recorded, so the bug may just be rare.

    """
  input = hunt_file(7, "untestable b0 b1 b5\npass b4")
  expect_advice(input, "", expected)
}

test "a verdict counts results that stand before the builds, and tidies a description"
    with scenarios {
  expected = """
    Likely culprit (99.3%): v2 Cache the config

    A broken build fails about 68% of its runs.

    """
  input = """
    # Results may come first.
    fail v2 6
    pass v1 6

    build v1 Release 2.4
    build v2 Cache   the config
    build v3
    pass v2
    pass v2
    run 30s
    switch 5m

    """
  with_tool(() => {
    expect run_command("", input: input) == CommandResult { stdout: expected }
  })
}

test "if no build can be tested, the verdict is given at once" with scenarios {
  expected = """
    Likely one of these (100%), which no available test can separate:
      25.0%  b0 (or earlier)
      25.0%  b1
      50.0%  (no build has the bug)

    No failure has been recorded, so the bug may just be rare.

    """
  input = hunt_file(2, "untestable b0\nuntestable b1")
  expect_advice(input, "", expected)
}

test "untestable newest builds are listed as one suspect with no build at all" with scenarios {
  expected = """
    Next: test b0 up to 10 times, and stop if it fails.

    Best trials for the time:
      build  runs  time  may fail  bits gained
      b0       10  9.9m      4.0%        0.159

    Suspects:
      91.6%  b1 or later, or no build at all: no available test can separate these
       8.4%  b0 (or earlier)

    No failure has been recorded, so the bug may just be rare.

    """
  input = hunt_file(3, "untestable b1\nuntestable b2\npass b0 3")
  expect_advice(input, "", expected)
}
