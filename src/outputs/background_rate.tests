// Whole outputs for a test that was already flaky.
import server/scenarios
import ../main { expect_advice }
import ../samples { hunt_file }

test "a stray failure on an old build leaves the later ones suspect" with scenarios {
  expected = """
    Next: test b3 up to 10 times, and stop if it fails.

    Best trials for the time:
      build  runs  time  may fail  bits gained
      b3       10  8.1m     56.4%        0.490
      b4       10  7.4m     75.4%        0.401
      b2        5  7.2m     27.3%        0.322

    Suspects:
      24.9%  b2
      24.9%  b3
      24.9%  b4
      24.9%  b5
       0.2%  b0 (or earlier)
       0.2%  (2 others)

    A broken build fails about 1 run in 3, counting the background.

    """
  results = "pass b1 39\npass b5 14\nfail b1 1\nfail b5 6"
  expect_advice(hunt_file(6, "background 2%\n{results}"), "", expected)
}

test "a failure may just be background" with scenarios {
  expected = """
    Next: test b3 up to 5 times, and stop if it fails.

    Best trials for the time:
      build  runs  time  may fail  bits gained
      b3        5  2.2m     24.1%        0.004

    Suspects:
      82.4%  (no build has the bug)
       4.4%  b0 (or earlier)
       4.4%  b1
       4.4%  b2
       4.4%  b3

    The failures so far may all be background.

    """
  results = "pass b3 29\nfail b3 1"
  expect_advice(hunt_file(4, "background 5%\n{results}"), "--current b3", expected)
}

test "a verdict counts the failures on the builds that it clears" with scenarios {
  expected = """
    Likely culprit (>99.9%): b4

    A broken build fails about 1 run in 3, counting the background.
    Put down to the background: 3 failures in 100 runs of cleared builds.

    """
  results = "pass b1 39\npass b3 58\npass b4 21\npass b5 14\n"
    + "fail b1 1\nfail b3 2\nfail b4 9\nfail b5 6"
  expect_advice(hunt_file(6, "background 2%\n{results}"), "", expected)
}

test "the failures of a cleared build are counted even if it's untestable" with scenarios {
  expected = """
    Likely one of these (>99.9%), which no available test can separate:
      50.0%  b2
      50.0%  b3

    A broken build fails about 1 run in 3, counting the background.
    Put down to the background: 1 failure in 1,230 runs of cleared builds.

    """
  results = "untestable b0\nuntestable b2\npass b0 1199\npass b1 30\npass b3 6\npass b4 12\n"
    + "fail b0 1\nfail b3 4\nfail b4 8"
  expect_advice(hunt_file(5, "background 0.1%\n{results}"), "", expected)
}

test "a verdict that no build has the bug counts every failure" with scenarios {
  expected = """
    Likely no build has the bug (94.9%).

    The failures so far may all be background.
    Put down to the background: 90 failures in 2,000 runs of cleared builds.

    """
  results = "pass b2 1910\nfail b2 90"
  expect_advice(hunt_file(3, "background 5%\n{results}"), "--confidence 90", expected)
}

test "a background rate of 0% changes nothing" with scenarios {
  expected = """
    Next: test b0 up to 20 times, and stop if it fails.

    Best trials for the time:
      build  runs   time  may fail  bits gained
      b0       20  11.9m     45.7%        0.782

    Suspects:
      50.0%  b0 (or earlier)
      50.0%  b1

    A broken build fails about 1 run in 8.

    """
  results = "pass b1 39\npass b3 58\npass b4 21\npass b5 14\n"
    + "fail b1 1\nfail b3 2\nfail b4 9\nfail b5 6"
  expect_advice(hunt_file(6, "background 0%\n{results}"), "", expected)
}
