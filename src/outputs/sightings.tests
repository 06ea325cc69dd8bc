// Whole outputs for a hunt that has a reported failure.
import server/scenarios
import ../main { expect_advice }
import ../samples { hunt_file }

test "a hunt can start from a sighting alone" with scenarios {
  expected = """
    Next: test b2 up to 5 times, and stop if it fails.

    Best trials for the time:
      build  runs  time  may fail  bits gained
      b2        5  7.1m     27.0%        0.435
      b3       10  8.5m     41.7%        0.499
      b1        5  7.2m     18.0%        0.409

    Suspects:
      14.3%  b0 (or earlier)
      14.3%  b1
      14.3%  b2
      14.3%  b3
      14.3%  b4
      28.6%  (2 others)

    A failure was seen, but no counted run has failed yet.

    """
  input = hunt_file(7, "seen b6")
  expect_advice(input, "", expected)
}

test "sightings may stand anywhere and be repeated, and the oldest rules out the most"
    with scenarios {
  expected = """
    Next: test b1 up to 20 times, and stop if it fails.

    Best trials for the time:
      build  runs   time  may fail  bits gained
      b1       20  11.2m     53.5%        0.699
      b0       10   9.6m     13.9%        0.402

    Suspects:
      39.9%  b1
      39.9%  b2
      20.2%  b0 (or earlier)

    A broken build fails about 1 run in 6.

    """
  input = "seen b2\n" + hunt_file(6, "seen b2\nseen b4\npass b0 4\npass b5 11\nfail b5 2")
  expect_advice(input, "--current b5", expected)
}

test "a sighting stays out of the estimated rate" with scenarios {
  expected = """
    Likely culprit (98.2%): b3

    A broken build fails about 1 run in 8.

    """
  input = hunt_file(6, "seen b5\npass b2 300\npass b3 9\nfail b3 1")
  expect_advice(input, "", expected)
}

test "a sighting is failure enough for a verdict" with scenarios {
  expected = """
    Likely culprit (96.2%): b1

    A failure was seen, but no counted run has failed yet.

    """
  input = hunt_file(3, "seen b1\npass b0 500")
  expect_advice(input, "", expected)
}

test "a sighting may be on an untestable build" with scenarios {
  expected = """
    Likely one of these (97.0%), which no available test can separate:
      48.5%  b1
      48.5%  b2

    A failure was seen, but no counted run has failed yet.

    """
  input = hunt_file(4, "untestable b1\nuntestable b2\nseen b2\npass b0 200")
  expect_advice(input, "", expected)
}

test "with a background rate, a sighting rules nothing out" with scenarios {
  expected = """
    Next: test b3 up to 10 times, and stop if it fails.

    Best trials for the time:
      build  runs  time  may fail  bits gained
      b3       10  7.7m     69.1%        0.457
      b2        5  7.1m     33.2%        0.371

    Suspects:
      33.2%  b2
      33.2%  b3
      33.2%  b4
       0.2%  b0 (or earlier)
       0.2%  b1
      <0.1%  (2 others)

    A broken build fails about 1 run in 3, counting the background.

    """
  input = hunt_file(6, "background 2%\nseen b5\npass b1 39\npass b4 14\nfail b1 1\nfail b4 6")
  expect_advice(input, "", expected)
}

test "with a background rate, a verdict doesn't hide a sighting on a build that it clears"
    with scenarios {
  expected = """
    Likely culprit (>99.9%): b4

    A broken build fails about 1 run in 3, counting the background.
    Put down to the background: the failure seen on b2.
    Put down to the background: 3 failures in 100 runs of cleared builds.

    """
  results = "seen b2\nseen b5\npass b1 39\npass b3 58\npass b4 21\npass b5 14\n"
    + "fail b1 1\nfail b3 2\nfail b4 9\nfail b5 6"
  expect_advice(hunt_file(6, "background 2%\n{results}"), "", expected)
}
