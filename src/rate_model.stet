// Chooses the model of how often builds fail. With no background rate, the formulas in rate.stet
// apply. With one, the grid in mixed_rate.stet does. No other module needs to know which.
import math
import ./background { Background }
import ./history { Tally }
import ./libm { Libm }
import ./mixed_rate { KnownRate, MixedRate }
import ./rate { Forecast, Rate }

// The belief about how often a broken build fails, for any cause.
pub type BrokenRate = bug_only(Rate) | mixed(MixedRate)

// The belief after these results, all of them on broken builds.
pub fn BrokenRate.after(results: Tally, background: Background) -> BrokenRate {
  if background.is_zero() {
    return :bug_only(Rate.after(results.failures, results.passes))
  }

  :mixed(MixedRate.after(results.failures, results.passes, background))
}

// The logarithm of how well broken builds explain the results, apart from a factor that all the
// starts share.
pub fn BrokenRate.log_evidence(self) -> F64 {
  match self {
    :bug_only(rate) => rate.log_likelihood()
    :mixed(rate) => rate.log_likelihood_ratio()
  }
}

pub fn BrokenRate.mean(self) -> F64 {
  match self {
    :bug_only(rate) => rate.mean()
    :mixed(rate) => rate.mean()
  }
}

pub fn BrokenRate.forecast(self, runs: Size) -> Forecast {
  match self {
    :bug_only(rate) => rate.forecast(runs)
    :mixed(rate) => rate.forecast(runs)
  }
}

// The forecast for a build that doesn't have the bug.
pub fn sound_forecast(background: Background, runs: Size) -> Forecast {
  if background.is_zero() {
    return Forecast { failure_chance: 0.0, mean_runs: F64(runs) }
  }

  KnownRate.new(Libm.log1p(-background.chance())).forecast(runs)
}

// A broken build's mean rate, given each possible start's chance and its own mean.
pub fn overall_mean(chances: [F64], means: [F64], background: Background) -> F64 {
  // A failure has ruled out that no build has the bug, so every start counts. An exact sum here
  // would change how a rate of just 52.5%, say, is printed.
  if background.is_zero() {
    var sum = 0.0
    for start, chance in chances { sum += chance * means[start] }
    return sum
  }

  // No failure has ruled out the last start, which is that no build has the bug.
  culprits = chances.size - 1
  math.exact_dot(chances[..culprits], means[..culprits]) / math.exact_sum(chances[..culprits])
}

// How far apart two equal chances may come out, as a share of either, after this many failures in
// all. An error in a logarithm is that share of its chance. One pass still shifts the odds by at
// least 50 times as much.
pub fn rounding_error(failures: Size, background: Background) -> F64 {
  if background.is_zero() { lgamma_error + error_per_failure * F64(failures) } else { grid_error }
}

// Below 1,000 passes, rate.stet subtracts lgammas of up to 6,000, whose last bit is worth about
// 1e-12. This allows for ten of those.
const lgamma_error = 1e-11

// The lgamma of the failures grows by up to 20 with each, which makes its last bit worth up to
// 4e-15 for each failure. This allows for five of those.
const error_per_failure = 2e-14

// This isn't a bound. Equal chances come from different grids, and in the ties that report.tests
// tries, they agree to twelve digits.
const grid_error = 1e-12
