import ./rate { Rate }
import ./samples { StdMath }

fn after(failures: Size, passes: Size, per_million: Int) -> MixedRate {
  MixedRate.after(failures, passes, Background { per_million })
}

// The plain version has no grid. It tries each number of failures that the background wouldn't have
// caused, from 0 up, and returns the logarithm of each one's part in the likelihood ratio.
fn log_parts(failures: Size, passes: Size, background: F64) -> List<F64> {
  var parts = List<F64>(), log_ways = 0.0
  for own in 0..=failures {
    log_odds = F64(own) * ((1.0 - background) / background).ln()
    parts.push(log_ways + log_odds + Rate.after(own, passes).log_likelihood())
    log_ways += (F64(failures - own) / F64(own + 1)).ln()
  }

  parts
}

test "the grid matches a sum over how many of the failures were the bug's" with Libm = StdMath {} {
  failures = each(0, 1, 2, 7, 40, 300)
  passes = each(0, 1, 40, 300, 15_000, 1_000_000, 999_999_700)
  for per_million in [1, 1000, 20_000, 500_000] {
    background = F64(per_million) / 1e6
    parts = log_parts(failures, passes, background)
    largest = parts.max() else panic("there's always a part")
    log_total = largest + parts.sum(it => (it - largest).exp()).ln()
    actual = after(failures, passes, per_million)
    expect actual.log_likelihood_ratio().is_near(log_total, 1e-10)

    for runs in [1, 2, 50, 2000, 1_000_000] {
      var escapes_bug = 0.0
      for own, log_part in parts {
        caught = Rate.after(own, passes).forecast(runs).failure_chance
        escapes_bug += (log_part - log_total).exp() * (1.0 - caught)
      }

      all_pass = escapes_bug * (F64(runs) * (-background).log1p()).exp()
      expect actual.forecast(runs).failure_chance.is_near(1.0 - all_pass, 1e-10)
    }
  }
}

test "a batch's mean length is the sum of each run's chance of being reached"
    with Libm = StdMath {} {
  mixed = after(each(0, 3, 900_000_000), each(0, 40, 100_000_000), each(1, 20_000, 500_000))
  var expected = 0.0
  for done in 0..100 {
    expected += 1.0 - mixed.forecast(done).failure_chance
    expect mixed.forecast(done + 1).mean_runs.is_near(expected, 1e-10)
  }

  // Otherwise one run of a minute might be shown as 60.0s.
  expect mixed.forecast(1).mean_runs == 1.0
}

// Each has a billion runs. The figures come from adaptive integration with 40 digits.
table Huge  | failures: Size | per_million: Int | runs: Size | log_ratio: F64     | failure_chance: F64 {
  far_below | 1_000_000      | 20_000           | 50         | -10.456768510327   | 0.635830329496295
  alike     | 20_000_000     | 20_000           | 50         | -6.078704752703    | 0.635869638939939
  just_over | 20_015_000     | 20_000           | 50         | -0.756856895158    | 0.636094081588418
  over      | 20_040_000     | 20_000           | 50         | 33.766848192882    | 0.636568149330327
  far_over  | 216_000_000    | 20_000           | 5          | 339037410.5429457  | 0.703803232745429
  rarest    | 1050           | 1                | 1_000_000  | -7.267533857805    | 0.647139678449120
  half      | 500_000_000    | 500_000          | 2          | -5.105801500831    | 0.750007557541473
  most      | 999_999_000    | 500_000          | 1          | 693132348.6995215  | 0.999998999000001
  every_run | 1_000_000_000  | 1                | 1          | 13815510536.547863 | 0.999999999
}

test "the figures are right after a billion runs, however many of them failed" {
  huge = each(Huge.all)
  actual = after(huge.failures, 1_000_000_000 - huge.failures, huge.per_million)
  expect actual.log_likelihood_ratio().is_near(huge.log_ratio, 1e-10 + 1e-15 * huge.log_ratio)
  expect actual.forecast(huge.runs).failure_chance.is_near(huge.failure_chance, 1e-11)
}

// The bound is that of rate.tests. One more run changes these rates by far less than it allows.
test "the error between two grids can't pass for information" with Libm = StdMath {} {
  failures = each(1_000_000, 20_000_000, 400_000_000, 500_000_000, 900_000_000)
  per_million = each(1, 1000, 20_000, 500_000)
  one = after(failures, 999_999_999 - failures, per_million)
  other = after(failures, 1_000_000_000 - failures, per_million)
  for runs in [1, 2, 5, 50, 1_000_000] {
    chance = one.forecast(runs).failure_chance
    error = other.forecast(runs).failure_chance - chance
    expect error * error <= 1e-15 * max(chance * (1.0 - chance), 1e-13)
  }
}
