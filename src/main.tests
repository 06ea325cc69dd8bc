// These tests run the real main on a simulated machine.
import server/scenarios { CommandResult, run_command, start_command }
import ./samples { hunt_file }

const builds = """
  run 30s
  switch 5m
  build r101 Release 2.4
  build r102 Cache the config
  build r103 Update the docs
  build r104 Start a pool of workers
  build r105 Fix the pool's build
  build r106 Retry on timeouts
  build r107 Rename the flags
  build r108 Release 2.5
  untestable r104

  """

const first_results = "pass r108 8\nfail r108 2\npass r101 10\n"

pub fn with_tool(scene: fn()) {
  scenarios.run(main, autostart: false, files: [("hunt.txt", builds + first_results)], scene)
}

pub fn advice_after(results: Str, options: Str = "") -> Text {
  outcome = run_command(options, input: builds + results)
  expect outcome.exit_code == 0 and outcome.stderr == ""
  outcome.stdout
}

test "the advice recommends trials and lists the suspects" with scenarios {
  expected = """
    Next: test r105 up to 20 times, and stop if it fails.

    Best trials for the time:
      build  runs   time  may fail  bits gained
      r105     20  10.9m     54.3%        0.793
      r106     20   9.9m     67.4%        0.663
      r103     10   9.2m     24.7%        0.600

    Suspects:
      27.9%  r104 to r105: 2 suspects that no available test can separate
      13.9%  r102 Cache the config
      13.9%  r103 Update the docs
      13.9%  r106 Retry on timeouts
      13.9%  r107 Rename the flags
      16.3%  (2 others)

    A broken build fails about 1 run in 5.

    """
  with_tool(() => {
    expect run_command("hunt.txt") == CommandResult { stdout: expected }
    expect advice_after(first_results, "-") == expected
  })
}

test "a verdict names together the suspects that no test can separate" with scenarios {
  expected = """
    Likely one of these (98.1%), which no available test can separate:
      49.0%  r104 Start a pool of workers
      49.0%  r105 Fix the pool's build

    A broken build fails about 1 run in 4.

    """
  with_tool(() => {
    expect advice_after(first_results + "pass r103 30\npass r105 3\nfail r105") == expected
  })
}

table Ending | results: Str                | opening: Str {
  culprit    | "fail r103 9\npass r102 9"  | "Likely culprit (>99.9%): r103 Update the docs\n"
  older      | "fail r101"                 | "Likely culprit (100%): r101 (or earlier) Release"
  never_seen | "pass r108 1000"            | "Likely no build has the bug (97.3%).\n\nNo failure"
  one_pass   | "fail r102 1000\npass r101" | "Next: test r101 once.\nOne answer is likely enough"
}

test "each kind of answer is put into words" with scenarios {
  ending = each(Ending.all)
  with_tool(() => {
    expect advice_after(ending.results).starts_with(ending.opening)
  })
}

test "if the newest builds can't be tested, an unseen bug may be in them or nowhere"
    with scenarios {
  with_tool(() => {
    expect advice_after("untestable r107 r108")
      .contains("62.5%  r107 or later, or no build at all: no available test can separate these\n")
    expect advice_after("untestable r107 r108\npass r106 1000").starts_with("""
      Likely one of these (98.3%), which no available test can separate:
         9.8%  r107 Rename the flags
      """)
  })
}

test "the options and the switching times change the advice" with scenarios {
  with_tool(() => {
    expect advice_after(first_results, "--current r102").starts_with("Next: test r102")
    expect advice_after(first_results + "switch r105 2h").starts_with("Next: test r106")
    expect advice_after("fail r102\npass r101 2").starts_with("Next:")
    expect advice_after("fail r102\npass r101 2", "--confidence 80").starts_with("Likely culprit")
  })
}

pub fn expect_advice(input: Str, options: Str, expected: Str) {
  scenarios.run(main, autostart: false, files: [("hunt.txt", input)], () => {
    expect run_command("hunt.txt {options}") == CommandResult { stdout: expected }
  })
}

test "a stray failure on an old build leaves the later ones suspect" with scenarios {
  expected = """
    Next: test b3 up to 10 times, and stop if it fails.

    Best trials for the time:
      build  runs  time  may fail  bits gained
      b3       10  8.1m     56.4%        0.490
      b4       10  7.4m     75.4%        0.401
      b2        5  7.2m     27.3%        0.322

    Suspects:
      24.9%  b2
      24.9%  b3
      24.9%  b4
      24.9%  b5
       0.2%  b0 (or earlier)
       0.2%  (2 others)

    A broken build fails about 1 run in 3, counting the background.

    """
  results = "pass b1 39\npass b5 14\nfail b1 1\nfail b5 6"
  expect_advice(hunt_file(6, "background 2%\n{results}"), "", expected)
}

test "a verdict counts the failures on the builds that it clears" with scenarios {
  expected = """
    Likely culprit (>99.9%): b4

    A broken build fails about 1 run in 3, counting the background.
    Put down to the background: 3 failures in 100 runs of cleared builds.

    """
  results = "pass b1 39\npass b3 58\npass b4 21\npass b5 14\n"
    + "fail b1 1\nfail b3 2\nfail b4 9\nfail b5 6"
  expect_advice(hunt_file(6, "background 2%\n{results}"), "", expected)
}

test "a failure may just be background" with scenarios {
  expected = """
    Next: test b3 up to 5 times, and stop if it fails.

    Best trials for the time:
      build  runs  time  may fail  bits gained
      b3        5  2.2m     24.1%        0.004

    Suspects:
      82.4%  (no build has the bug)
       4.4%  b0 (or earlier)
       4.4%  b1
       4.4%  b2
       4.4%  b3

    The failures so far may all be background.

    """
  results = "pass b3 29\nfail b3 1"
  expect_advice(hunt_file(4, "background 5%\n{results}"), "--current b3", expected)
}

test "the failures of a cleared build are counted even if it's untestable" with scenarios {
  expected = """
    Likely one of these (>99.9%), which no available test can separate:
      50.0%  b2
      50.0%  b3

    A broken build fails about 1 run in 3, counting the background.
    Put down to the background: 1 failure in 1,230 runs of cleared builds.

    """
  results = "untestable b0\nuntestable b2\npass b0 1199\npass b1 30\npass b3 6\npass b4 12\n"
    + "fail b0 1\nfail b3 4\nfail b4 8"
  expect_advice(hunt_file(5, "background 0.1%\n{results}"), "", expected)
}

test "a verdict that no build has the bug counts every failure" with scenarios {
  expected = """
    Likely no build has the bug (94.9%).

    The failures so far may all be background.
    Put down to the background: 90 failures in 2,000 runs of cleared builds.

    """
  results = "pass b2 1910\nfail b2 90"
  expect_advice(hunt_file(3, "background 5%\n{results}"), "--confidence 90", expected)
}

test "a background rate of 0% changes nothing" with scenarios {
  expected = """
    Next: test b0 up to 20 times, and stop if it fails.

    Best trials for the time:
      build  runs   time  may fail  bits gained
      b0       20  11.9m     45.7%        0.782

    Suspects:
      50.0%  b0 (or earlier)
      50.0%  b1

    A broken build fails about 1 run in 8.

    """
  results = "pass b1 39\npass b3 58\npass b4 21\npass b5 14\n"
    + "fail b1 1\nfail b3 2\nfail b4 9\nfail b5 6"
  expect_advice(hunt_file(6, "background 0%\n{results}"), "", expected)
}

test "a hunt can start from a sighting alone" with scenarios {
  expected = """
    Next: test b2 up to 5 times, and stop if it fails.

    Best trials for the time:
      build  runs  time  may fail  bits gained
      b2        5  7.1m     27.0%        0.435
      b3       10  8.5m     41.7%        0.499
      b1        5  7.2m     18.0%        0.409

    Suspects:
      14.3%  b0 (or earlier)
      14.3%  b1
      14.3%  b2
      14.3%  b3
      14.3%  b4
      28.6%  (2 others)

    A failure was seen, but no counted run has failed yet.

    """
  input = hunt_file(7, "seen b6")
  expect_advice(input, "", expected)
}

test "a sighting stays out of the estimated rate" with scenarios {
  expected = """
    Likely culprit (98.2%): b3

    A broken build fails about 1 run in 8.

    """
  input = hunt_file(6, "seen b5\npass b2 300\npass b3 9\nfail b3 1")
  expect_advice(input, "", expected)
}

test "a sighting is failure enough for a verdict" with scenarios {
  expected = """
    Likely culprit (96.2%): b1

    A failure was seen, but no counted run has failed yet.

    """
  input = hunt_file(3, "seen b1\npass b0 500")
  expect_advice(input, "", expected)
}

test "sightings may stand anywhere and be repeated, and the oldest rules out the most"
    with scenarios {
  expected = """
    Next: test b1 up to 20 times, and stop if it fails.

    Best trials for the time:
      build  runs   time  may fail  bits gained
      b1       20  11.2m     53.5%        0.699
      b0       10   9.6m     13.9%        0.402

    Suspects:
      39.9%  b1
      39.9%  b2
      20.2%  b0 (or earlier)

    A broken build fails about 1 run in 6.

    """
  input = "seen b2\n" + hunt_file(6, "seen b2\nseen b4\npass b0 4\npass b5 11\nfail b5 2")
  expect_advice(input, "--current b5", expected)
}

test "a sighting may be on an untestable build" with scenarios {
  expected = """
    Likely one of these (97.0%), which no available test can separate:
      48.5%  b1
      48.5%  b2

    A failure was seen, but no counted run has failed yet.

    """
  input = hunt_file(4, "untestable b1\nuntestable b2\nseen b2\npass b0 200")
  expect_advice(input, "", expected)
}

test "with a background rate, a sighting rules nothing out" with scenarios {
  expected = """
    Next: test b3 up to 10 times, and stop if it fails.

    Best trials for the time:
      build  runs  time  may fail  bits gained
      b3       10  7.7m     69.1%        0.457
      b2        5  7.1m     33.2%        0.371

    Suspects:
      33.2%  b2
      33.2%  b3
      33.2%  b4
       0.2%  b0 (or earlier)
       0.2%  b1
      <0.1%  (2 others)

    A broken build fails about 1 run in 3, counting the background.

    """
  input = hunt_file(6, "background 2%\nseen b5\npass b1 39\npass b4 14\nfail b1 1\nfail b4 6")
  expect_advice(input, "", expected)
}

test "with a background rate, a verdict doesn't hide a sighting on a build that it clears"
    with scenarios {
  expected = """
    Likely culprit (>99.9%): b4

    A broken build fails about 1 run in 3, counting the background.
    Put down to the background: the failure seen on b2.
    Put down to the background: 3 failures in 100 runs of cleared builds.

    """
  results = "seen b2\nseen b5\npass b1 39\npass b3 58\npass b4 21\npass b5 14\n"
    + "fail b1 1\nfail b3 2\nfail b4 9\nfail b5 6"
  expect_advice(hunt_file(6, "background 2%\n{results}"), "", expected)
}

test "of two groups that are exactly as likely, the older is listed first" with scenarios {
  expected = """
    Next: test b6 up to 10 times, and stop if it fails.

    Best trials for the time:
      build  runs  time  may fail  bits gained
      b6       10  9.0m     28.4%        0.464
      b4       10  9.4m     16.5%        0.387
      b3       10  9.6m     13.2%        0.356

    Suspects:
      56.8%  (no build has the bug)
      16.2%  b0 (or earlier) to b2: 3 suspects that no available test can separate
      16.2%  b5 to b6: 2 suspects that no available test can separate
       5.4%  b3
       5.4%  b4

    No failure has been recorded, so the bug may just be rare.

    """
  input = hunt_file(7, "untestable b0 b1 b5\npass b4")
  expect_advice(input, "", expected)
}

test "a verdict warns of a broken build that fails far more than the others" with scenarios {
  expected = """
    Likely culprit (100%): b0 (or earlier)
    Warning: b2 failed 50 of 100 runs, but the other broken builds failed 1 of 2,001. This verdict may be wrong.

    A broken build fails about 1 run in 41.

    """
  input = hunt_file(3, "pass b0 1000\nfail b0\npass b1 1000\nfail b2 50\npass b2 50")
  expect_advice(input, "", expected)
}

test "a verdict warns of a cleared build that fails far more than the others" with scenarios {
  expected = """
    Likely no build has the bug (99.1%).
    Warning: b1 failed 20 of 20 runs, but the other cleared builds failed 0 of 10,100. This verdict may be wrong.

    The failures so far may all be background.
    Put down to the background: 20 failures in 10,120 runs of cleared builds.

    """
  input = hunt_file(3, "background 2%\npass b0 100\nfail b1 20\npass b2 10000")
  expect_advice(input, "", expected)
}

test "a warning follows the list of builds, and may be of too few failures" with scenarios {
  expected = """
    Likely one of these (>99.9%), which no available test can separate:
      50.0%  b1
      50.0%  b2
    Warning: b2 failed 1 of 100 runs, but the other broken builds failed 500 of 1,000. This verdict may be wrong.

    A broken build fails about 1 run in 2.

    """
  results = "pass b0 40\npass b2 99\nfail b2\npass b3 500\nfail b3 500"
  input = hunt_file(4, "untestable b1\n{results}")
  expect_advice(input, "", expected)
}

test "four failures are too few for a warning, even with a sighting" with scenarios {
  expected = """
    Likely culprit (92.6%): b2

    A broken build fails about 1 run in 2, counting the background.
    Put down to the background: the failure seen on b0.
    Put down to the background: 4 failures in 304 runs of cleared builds.

    """
  results = "fail b0 4\npass b1 300\nfail b2 1\npass b2 1\nfail b3 20\npass b3 20"
  input = hunt_file(4, "background 2%\nseen b0\nseen b2\n{results}")
  expect_advice(input, "--confidence 90", expected)
}

test "control characters in the file don't reach the terminal" with scenarios {
  input = "run 1s\nswitch 1s\nbuild a\u{1b} b\u{1b}\n"
  cleared = "background 1%\nseen a\u{1b}\npass a\u{1b} 100000"
  warned = "build c\npass c 1000\nfail a\u{1b} 9"
  with_tool(() => {
    for results in ["", "fail a\u{1b}", "fail c\u{1b}", cleared, warned] {
      outcome = run_command("", input: input + results)
      expect not (outcome.stdout + outcome.stderr).contains("\u{1b}")
    }
  })
}

fn refusal(exit_code: u8, message: Str) -> CommandResult {
  CommandResult { exit_code, stderr: "flakehunt: {message}\n" }
}

test "mistakes are reported with their exit codes" with scenarios {
  with_tool(() => {
    expect run_command("", input: builds + "pass r9")
      == refusal(1, "line 12: there's no build named r9")
    expect run_command("", input: hunt_file(2, "background 0.02\nfail b1")) == refusal(
      1,
      "line 5: 0.02 isn't a rate from 0% to 50% with up to four decimals, such as 2.5%",
    )
    expect run_command("", input: hunt_file(2, "seen b1 3"))
      == refusal(1, "line 5: expected seen BUILD")
    expect run_command("", input: "") == refusal(1, "there has to be a line of the form build NAME")
    scenarios.write_file("latin1", [0xe9])
    expect run_command("latin1") == refusal(1, "the input isn't UTF-8")
    expect run_command("x") == refusal(2, "\"x\": no such file or folder")
    expect run_command("hunt.txt --current r9")
      == refusal(2, "--current: there's no build named r9")
    expect run_command("hunt.txt --confidence 100")
      == refusal(2, "--confidence: has to be above 50 and at most 99.9999 (see --help)")
  })
}

test "the confidence is 95 unless it's given, and has to be within its limits" with scenarios {
  with_tool(() => {
    // These leave r102 with chances of 94.7% and 95.5%.
    expect advice_after("fail r102\npass r101 7").starts_with("Next:")
    expect advice_after("fail r102\npass r101 8").starts_with("Likely culprit")

    for allowed in ["50.001", "99.9999"] {
      _ = advice_after(first_results, "--confidence {allowed}")
    }

    for refused in ["50", "99.99991", "nan"] {
      expect run_command("hunt.txt --confidence {refused}").exit_code == 2
    }
  })
}

test "a reader that goes away ends the tool with 141" with scenarios {
  with_tool(() => {
    process = start_command("hunt.txt")
    process.close_output()
    expect process.wait_for_exit(1m) == 141
  })
}
