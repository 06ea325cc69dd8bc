// The plain versions here go one run at a time, and use no gamma function.

fn is_close(actual: F64, expected: F64, relative_error: F64) -> Bool {
  (actual - expected).abs() <= relative_error * expected.abs()
}

fn next_failure_chance(failures: Int, passes: Int) -> F64 {
  (F64(failures) + 0.5) / (F64(failures + passes) + 1.5)
}

fn plain_forecast(failures: Int, passes: Int, runs: Int) -> Forecast {
  var reached = 1.0, failure_chance = 0.0, mean_runs = 0.0
  for run in 0..runs {
    chance = next_failure_chance(failures, passes + run)
    mean_runs += reached
    failure_chance += reached * chance
    reached *= 1.0 - chance
  }

  Forecast { failure_chance, mean_runs }
}

expect Rate.after(0, 0).mean() == 1.0 / 3.0
expect Rate.after(2, 6).mean() == 2.5 / 9.5

test "the likelihood is the product of each result's chance" {
  failures = each(0, 1, 7, 300)
  passes = each(0, 1, 40, 998, 999, 5000)
  var expected = 0.0
  for seen in 0..failures { expected += next_failure_chance(seen, 0).ln() }
  for seen in 0..passes { expected += (1.0 - next_failure_chance(failures, seen)).ln() }
  expect is_close(Rate.after(failures, passes).log_likelihood(), expected, 1e-10)
}

test "a forecast matches one made a run at a time, even after a billion passes" {
  failures = each(0, 1, 7, 1_000_000)
  passes = each(0, 3, 998, 999, 1_000_000, 1_000_000_000)
  runs = each(1, 2, 50, 2000)
  actual = Rate.after(failures, passes).forecast(runs)
  expected = plain_forecast(failures, passes, runs)
  expect is_close(actual.failure_chance, expected.failure_chance, 1e-5)
  expect is_close(actual.mean_runs, expected.mean_runs, 1e-5)
}

// If two starts' chances of a failure are near p and differ by d, a trial seems to teach about
// d² / (p (1 - p)) bits at most. That has to stay well below what trials.stet counts as negligible.
test "a forecast's rounding error can't pass for information, however many runs there have been" {
  failures = each(0, 1, 300, 1_000_000, 30_000_000, 400_000_000, 1_000_000_000)
  passes = each(0, 998, 999, 1_000_000, 400_000_001, 1_000_000_000)
  runs = each(1, 2, 50, 2000)
  expected = plain_forecast(failures, passes, runs).failure_chance
  error = Rate.after(failures, passes).forecast(runs).failure_chance - expected
  expect error * error <= 1e-15 * max(expected * (1.0 - expected), 1e-13)
}
