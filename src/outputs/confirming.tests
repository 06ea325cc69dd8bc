// Whole outputs for an answer that's likely enough, but lacks passes or failures.
import server/scenarios
import ../main { expect_advice }
import ../samples { hunt_file }

test "an answer that lacks one pass is asked for just one" with scenarios {
  expected = """
    Next: test b0 once.
    One answer is likely enough, but it can't be named without more results from this build.

    Best trials for the time:
      build  runs   time  may fail  bits gained
      b0        1  30.0s     <0.1%        0.000

    Suspects:
      97.6%  b1 to b41: 41 suspects that no available test can separate
       2.4%  b0 (or earlier)

    A broken build fails about 1 run in 801.

    """
  gap = List.filled_by(40, at => "b{at + 1}").join(" ")
  input = hunt_file(42, "untestable {gap}\npass b0 1\nfail b41 2\npass b41 2000")
  expect_advice(input, "--current b0", expected)
}

test "a single pass doesn't clear the build before a sighting" with scenarios {
  expected = """
    Next: test b0 once.
    One answer is likely enough, but it can't be named without more results from this build.

    Best trials for the time:
      build  runs  time  may fail  bits gained
      b0        1  5.5m      8.0%        0.113

    Suspects:
      60.0%  b1
      40.0%  b0 (or earlier)

    A failure was seen, but no counted run has failed yet.

    """
  input = hunt_file(2, "seen b1\npass b0 1")
  expect_advice(input, "--confidence 55", expected)
}

test "a likely culprit that has failed once is asked for a second failure" with scenarios {
  expected = """
    Next: test b2 up to 2 times, and stop if it fails.
    One answer is likely enough, but it can't be named without more results from this build.

    Best trials for the time:
      build  runs   time  may fail  bits gained
      b2        2  46.5s     68.1%        0.063

    Suspects:
      96.1%  b2
       3.9%  b3
      <0.1%  b0 (or earlier)
      <0.1%  b1
      <0.1%  (no build has the bug)

    A broken build fails about 1 run in 2, counting the background.

    """
  results = "pass b1 40\npass b2 2\npass b3 10\nfail b2 1\nfail b3 10"
  expect_advice(hunt_file(4, "background 0.5%\n{results}"), "--current b2", expected)
}

test "a trial that waits for a rare failure has a fair chance of it" with scenarios {
  expected = """
    Next: test b1 up to 50 times, and stop if it fails.
    One answer is likely enough, but it can't be named without more results from this build.

    Best trials for the time:
      build  runs   time  may fail  bits gained
      b1       50  20.8m     63.5%        0.000

    Suspects:
      >99.9%  b0 (or earlier) to b1: 2 suspects that no available test can separate
       <0.1%  (no build has the bug)

    A broken build fails about 1 run in 49, counting the background.

    """
  input = hunt_file(2, "background 0.1%\nuntestable b0\nfail b0 20\npass b0 980")
  expect_advice(input, "", expected)
}

test "a trial that waits for a second failure after a sighting has a fair chance of it"
    with scenarios {
  expected = """
    Next: test b1 up to 5 times, and stop if it fails.
    One answer is likely enough, but it can't be named without more results from this build.

    Best trials for the time:
      build  runs  time  may fail  bits gained
      b1        5  6.9m     55.5%        0.000

    Suspects:
      >99.9%  b0 (or earlier) to b1: 2 suspects that no available test can separate
       <0.1%  (no build has the bug)

    A broken build fails about 1 run in 7, counting the background.

    """
  input = hunt_file(2, "background 2%\nuntestable b0\nfail b0 30\npass b0 170\nseen b1")
  expect_advice(input, "", expected)
}

test "an answer that's only likely for its size is asked for two passes before it" with scenarios {
  expected = """
    Next: test b0 up to 2 times, and stop if it fails.
    One answer is likely enough, but it can't be named without more results from this build.

    Best trials for the time:
      build  runs  time  may fail  bits gained
      b0        2  6.0m      4.4%        0.142

    Suspects:
      87.5%  b1 to b7: 7 suspects that no available test can separate
      12.5%  b0 (or earlier)

    A broken build fails about 1 run in 5.

    """
  input = hunt_file(8, "untestable b1 b2 b3 b4 b5 b6\npass b7 9\nfail b7 2")
  expect_advice(input, "--confidence 80", expected)
}
