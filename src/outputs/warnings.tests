// Whole outputs for a verdict that the results may contradict.
import server/scenarios
import ../main { expect_advice }
import ../samples { hunt_file }

test "a verdict warns of a broken build that fails far more than the others" with scenarios {
  expected = """
    Likely culprit (100%): b0 (or earlier)
    Warning: b2 failed 50 of 100 runs, but the other broken builds failed 1 of 2,001. This verdict may be wrong.

    A broken build fails about 1 run in 41.

    """
  input = hunt_file(3, "pass b0 1000\nfail b0\npass b1 1000\nfail b2 50\npass b2 50")
  expect_advice(input, "", expected)
}

test "a verdict warns of a cleared build that fails far more than the others" with scenarios {
  expected = """
    Likely no build has the bug (99.1%).
    Warning: b1 failed 20 of 20 runs, but the other cleared builds failed 0 of 10,100. This verdict may be wrong.

    The failures so far may all be background.
    Put down to the background: 20 failures in 10,120 runs of cleared builds.

    """
  input = hunt_file(3, "background 2%\npass b0 100\nfail b1 20\npass b2 10000")
  expect_advice(input, "", expected)
}

test "a warning follows the list of builds, and may be of too few failures" with scenarios {
  expected = """
    Likely one of these (>99.9%), which no available test can separate:
      50.0%  b1
      50.0%  b2
    Warning: b2 failed 1 of 100 runs, but the other broken builds failed 500 of 1,000. This verdict may be wrong.

    A broken build fails about 1 run in 2.

    """
  results = "pass b0 40\npass b2 99\nfail b2\npass b3 500\nfail b3 500"
  input = hunt_file(4, "untestable b1\n{results}")
  expect_advice(input, "", expected)
}

test "four failures are too few for a warning, even with a sighting" with scenarios {
  expected = """
    Likely culprit (92.6%): b2

    A broken build fails about 1 run in 2, counting the background.
    Put down to the background: the failure seen on b0.
    Put down to the background: 4 failures in 304 runs of cleared builds.

    """
  results = "fail b0 4\npass b1 300\nfail b2 1\npass b2 1\nfail b3 20\npass b3 20"
  input = hunt_file(4, "background 2%\nseen b0\nseen b2\n{results}")
  expect_advice(input, "--confidence 90", expected)
}

test "a warning comes before the rate, and the lines about the background after it" with scenarios {
  expected = """
    Likely one of these (>99.9%), which no available test can separate:
      50.0%  b2
      50.0%  b3
    Warning: b0 failed 6 of 7 runs, but the other cleared builds failed 3 of 403. This verdict may be wrong.

    A broken build fails about 1 run in 2, counting the background.
    Put down to the background: the failures seen on b0, b1.
    Put down to the background: 9 failures in 410 runs of cleared builds.

    """
  results = "seen b0\nseen b1\npass b0 1\npass b1 400\npass b3 12\nfail b0 6\nfail b1 3\nfail b3 9"
  input = hunt_file(4, "background 2%\nuntestable b0\nuntestable b2\n{results}")
  expect_advice(input, "", expected)
}

test "a warning names the older of two builds that are equally far out of line" with scenarios {
  expected = """
    Likely culprit (100%): b0 (or earlier)
    Warning: b0 failed 10 of 100 runs, but the other broken builds failed 90 of 100. This verdict may be wrong.

    A broken build fails about 1 run in 2.

    """
  input = hunt_file(2, "pass b0 90\npass b1 10\nfail b0 10\nfail b1 90")
  expect_advice(input, "", expected)
}
