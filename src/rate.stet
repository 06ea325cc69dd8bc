// What a number of passes and failures says about how often a broken build fails.
//
// Every rate from 0 to 1 is weighed at once. The belief about the rate is a beta distribution, so
// each sum over the rates is a ratio of gamma functions.
import ./libm { Libm }

// The parameters of a beta distribution.
pub type Rate { alpha: F64, beta: F64 }

// Before any run, this expects a broken build to fail one time in three. It leaves room for rare
// bugs, with one chance in ten that the rate is below 1%.
const prior = Rate { alpha: 0.5, beta: 1.0 }

// The belief after these results, all of them on broken builds.
pub fn Rate.after(failures: Size, passes: Size) -> Rate {
  Rate { alpha: prior.alpha + F64(failures), beta: prior.beta + F64(passes) }
}

pub fn Rate.mean(self) -> F64 { @alpha / (@alpha + @beta) }

// The logarithm of the chance that broken builds would give the results behind this belief.
pub fn Rate.log_likelihood(self) -> F64 { @log_beta_function() - prior.log_beta_function() }

fn Rate.log_beta_function(self) -> F64 { Libm.lgamma(@alpha) - log_gamma_ratio(@beta, @alpha) }

// What to expect from running a build up to some number of times, stopping at the first failure.
pub data Forecast { failure_chance: F64, mean_runs: F64 }

// The forecast for a broken build.
pub fn Rate.forecast(self, runs: Size) -> Forecast {
  limit = F64(runs)

  // The chance is the same with alpha and the limit swapped. The smaller step loses fewer digits.
  step = min(@alpha, limit)
  shift = max(@alpha, limit)
  all_pass = Libm.exp(log_gamma_ratio(@beta, step) - log_gamma_ratio(@beta + shift, step))
  failure_chance = 1.0 - all_pass

  // This is the sum, over the runs, of the chance that each is reached. Alpha is never 1.
  mean_runs = ((@alpha + @beta - 1.0) * failure_chance - limit * all_pass) / (@alpha - 1.0)
  Forecast { failure_chance, mean_runs }
}

// From here up, one term of Stirling's series is more exact than subtracting two lgammas.
const stirling_start = 1000.0

// Returns ln(gamma(x + step) / gamma(x)). After millions of passes the two lgammas agree in most of
// their digits, and their difference would lose the effect of one more run.
fn log_gamma_ratio(x: F64, step: F64) -> F64 {
  if x < stirling_start { return Libm.lgamma(x + step) - Libm.lgamma(x) }
  end = x + step
  (x - 0.5) * Libm.log1p(step / x) + step * (end.ln() - 1.0) + (1.0 / end - 1.0 / x) / 12.0
}
