// Whole outputs that show which trials are offered, and in what order.
import server/scenarios
import ../main { expect_advice }
import ../samples { hunt_file }

test "the advice stays on the build that's in place while that teaches more than a switch"
    with scenarios {
  expected = """
    Next: test b1 up to 5 times, and stop if it fails.

    Best trials for the time:
      build  runs  time  may fail  bits gained
      b1        5  2.4m      5.1%        0.182
      b2       10  8.5m     46.4%        0.653

    Suspects:
      44.4%  b2
      44.4%  b3
       5.6%  b0 (or earlier)
       5.6%  b1

    A broken build fails about 1 run in 4.

    """
  expect_advice(hunt_file(4, "pass b1 10\npass b3 6\nfail b3 2"), "--current b1", expected)
}

test "the advice is to switch once the build that's in place teaches less" with scenarios {
  expected = """
    Next: test b2 up to 10 times, and stop if it fails.

    Best trials for the time:
      build  runs  time  may fail  bits gained
      b2       10  8.5m     45.5%        0.664
      b1        5  2.5m      3.8%        0.145

    Suspects:
      45.6%  b2
      45.6%  b3
       4.4%  b0 (or earlier)
       4.4%  b1

    A broken build fails about 1 run in 4.

    """
  expect_advice(hunt_file(4, "pass b1 12\npass b3 6\nfail b3 2"), "--current b1", expected)
}

test "a row is shown if its build is worth over half of the first, whatever its batch"
    with scenarios {
  expected = """
    Next: test b2 up to 10 times, and stop if it fails.

    Best trials for the time:
      build  runs  time  may fail  bits gained
      b2       10  8.5m     44.4%        0.682
      b1        5  2.5m      1.9%        0.087

    Suspects:
      47.4%  b2
      47.4%  b3
       2.6%  b0 (or earlier)
       2.6%  b1

    A broken build fails about 1 run in 4.

    """
  expect_advice(hunt_file(4, "pass b1 17\npass b3 6\nfail b3 2"), "--current b1", expected)
}

test "a row isn't shown if its build is worth less than half of the first" with scenarios {
  expected = """
    Next: test b2 up to 10 times, and stop if it fails.

    Best trials for the time:
      build  runs  time  may fail  bits gained
      b2       10  8.5m     44.3%        0.685

    Suspects:
      47.7%  b2
      47.7%  b3
       2.3%  b0 (or earlier)
       2.3%  b1

    A broken build fails about 1 run in 4.

    """
  expect_advice(hunt_file(4, "pass b1 18\npass b3 6\nfail b3 2"), "--current b1", expected)
}

test "the build that's in place is listed by its worth, and keeps its longer batch" with scenarios {
  expected = """
    Next: test b2 up to 2 times, and stop if it fails.

    Best trials for the time:
      build  runs   time  may fail  bits gained
      b2        2  21.5m      8.8%        0.135
      b3        3  30.2m     16.0%        0.182
      b4       10   1.3h     40.0%        0.382

    Suspects:
      12.5%  b0 (or earlier)
      12.5%  b1
      12.5%  b2
      12.5%  b3
      12.5%  b4
      37.5%  (3 others)

    A broken build fails about 1 run in 8.

    """
  input = hunt_file(8, "pass b7 9\nfail b7 1", run: 10m, switch: 2m)
  expect_advice(input, "--current b4", expected)
}

test "a build whose switch is 0s is ranked like one that's in place" with scenarios {
  expected = """
    Next: test b3 up to 5 times, and stop if it fails.

    Best trials for the time:
      build  runs   time  may fail  bits gained
      b3        5  44.6m     22.5%        0.272
      b2        2  21.5m      8.8%        0.135
      b1        2  21.7m      5.9%        0.126

    Suspects:
      12.5%  b0 (or earlier)
      12.5%  b1
      12.5%  b2
      12.5%  b3
      12.5%  b4
      37.5%  (3 others)

    A broken build fails about 1 run in 8.

    """
  input = hunt_file(8, "switch b7 b3 0s\npass b7 9\nfail b7 1", run: 10m, switch: 2m)
  expect_advice(input, "--current b7", expected)
}

test "when every switch is free, the builds are still ranked by their worth" with scenarios {
  expected = """
    Next: test b2 up to 10 times, and stop if it fails.

    Best trials for the time:
      build  runs  time  may fail  bits gained
      b2       10  4.4m     22.6%        0.393
      b1        5  2.4m      9.8%        0.215
      b3       20  6.9m     47.2%        0.570

    Suspects:
      20.4%  b3
      20.4%  b4
      20.4%  b5
      12.9%  b0 (or earlier)
      12.9%  b1
      12.9%  (1 other)

    A broken build fails about 1 run in 9.

    """
  input = hunt_file(6, "pass b2 4\npass b5 18\nfail b5 2", switch: 0s)
  expect_advice(input, "", expected)
}

test "an untestable build has no row, even if it's in place" with scenarios {
  expected = """
    Next: test b2 up to 2 times, and stop if it fails.

    Best trials for the time:
      build  runs   time  may fail  bits gained
      b2        2  21.5m      8.8%        0.135
      b3        3  30.2m     16.0%        0.182
      b1        2  21.7m      5.9%        0.126

    Suspects:
      25.0%  b4 to b5: 2 suspects that no available test can separate
      12.5%  b0 (or earlier)
      12.5%  b1
      12.5%  b2
      12.5%  b3
      25.0%  (2 others)

    A broken build fails about 1 run in 8.

    """
  input = hunt_file(8, "untestable b4\npass b7 9\nfail b7 1", run: 10m, switch: 2m)
  expect_advice(input, "--current b4", expected)
}

test "a quick switch from the build that's in place overrides a slow one from anywhere"
    with scenarios {
  expected = """
    Next: test b1 up to 2 times, and stop if it fails.

    Best trials for the time:
      build  runs  time  may fail  bits gained
      b1        2  1.1m     12.5%        0.225

    Suspects:
      16.7%  b0 (or earlier)
      16.7%  b1
      16.7%  b2
      16.7%  b3
      16.7%  b4
      16.7%  (1 other)

    A broken build fails about 1 run in 5.

    """
  switches = "switch b1 1h\nswitch b2 1h\nswitch b5 b1 10s"
  input = hunt_file(6, "{switches}\npass b5 8\nfail b5 2")
  expect_advice(input, "--current b5", expected)
}
