// What a number of passes and failures says about how often a broken build fails, when any of the
// failures may be background.
//
// The bug's own rate has the prior of rate.stet, under which its square root is uniform. But the
// sums over the rates have no short formula here, so they're taken over a grid. The grid is fitted
// to the results, so that a few hundred points give over ten digits, however many runs there were.
import ./background { Background }
import ./libm { Libm }
import ./rate { Forecast }

// One rate at which a broken build may fail, from both causes, and its weight beside the others.
data Point { rate: KnownRate, weight: F64 }

// The weights have been divided by exp(log_scale), since they may be too large for a float.
pub type MixedRate { points: List<Point>, total_weight: F64, log_scale: F64 }

// Beside the peak's weight of 1, a point this light changes no digit of a sum.
const negligible_weight = 1e-17

// The belief after these results, all of them on broken builds.
pub fn MixedRate.after(failures: Size, passes: Size, background: Background) -> MixedRate {
  require not background.is_zero()

  curve = Curve { failures: F64(failures), passes: F64(passes), background: background.chance() }
  peak = curve.peak()
  log_height = curve.at(peak.place).log_density

  // There's only one peak, so nothing is missed by walking down each side of it.
  var points = List<Point>()
  for direction in [-1.0, 1.0] {
    var index = (peak.place / peak.step).round() + direction / 2.0
    while index > 0.0 {
      sample = curve.at(index * peak.step)
      weight = Libm.exp(sample.log_density - log_height)
      if not (weight > negligible_weight) { break }
      points.push(Point { rate: KnownRate.new(sample.log_pass), weight })
      index += direction
    }
  }

  total_weight = points.sum(point => point.weight)
  MixedRate { points, total_weight, log_scale: log_height + peak.step.ln() }
}

// This counts failures from both causes.
pub fn MixedRate.mean(self) -> F64 { @forecast(1).failure_chance }

// The logarithm of how many times likelier the results are on broken builds than on sound ones.
pub fn MixedRate.log_likelihood_ratio(self) -> F64 { @log_scale + @total_weight.ln() }

// The forecast for a broken build.
pub fn MixedRate.forecast(self, runs: Size) -> Forecast {
  var failing = 0.0, running = 0.0
  for point in @points {
    forecast = point.rate.forecast(runs)
    failing += point.weight * forecast.failure_chance
    running += point.weight * forecast.mean_runs
  }

  Forecast { failure_chance: failing / @total_weight, mean_runs: running / @total_weight }
}

// The chance that one run fails, and the logarithm of the chance that it passes.
pub type KnownRate { chance: F64, log_pass: F64 }

pub fn KnownRate.new(log_pass: F64) -> KnownRate {
  KnownRate { chance: -log_pass.expm1(), log_pass }
}

pub fn KnownRate.forecast(self, runs: Size) -> Forecast {
  failure_chance = -(F64(runs) * @log_pass).expm1()
  Forecast { failure_chance, mean_runs: failure_chance / @chance }
}

// The prior times the likelihood ratio, along an axis on which the odds of the bug's own rate, at
// the place x, are (axis_scale * sinh(x))².
//
// Most of that axis is logarithmic, so even steps along it see rates near 0 and near 1 in detail.
// And the curve is smooth, dies away to the right and is its own mirror image at 0, so a plain sum
// over the midpoints of the steps has no error from its ends.
data Curve { failures: F64, passes: F64, background: F64 }

// The axis is logarithmic down to odds of 1e-10, which is below the peak after a billion passes.
const axis_scale = 1e-5

data Sample { log_density: F64, log_pass: F64 }

fn Curve.at(self, place: F64) -> Sample {
  odds = (axis_scale * place.sinh()).powi(2)
  own_rate = odds / (1.0 + odds)

  // These compare a broken build's chance of each result with a sound one's.
  per_failure = Libm.log1p(own_rate * (1.0 - @background) / @background)
  per_pass = -Libm.log1p(odds)

  // The prior's density is the slope of the rate's square root.
  log_prior = 0.5 * (axis_scale.powi(2) + odds).ln() + 1.5 * per_pass
  Sample {
    log_density: log_prior + @failures * per_failure + @passes * per_pass,
    log_pass: Libm.log1p(-@background) + per_pass,
  }
}

// About where the curve is highest, and a step that's short enough to follow its shape.
data Peak { place: F64, step: F64 }

fn Curve.peak(self) -> Peak {
  // By the logarithm of the odds, the slope is 0 where 2a * odds² - 2b * odds = background. Each
  // form of the root avoids subtracting numbers that are nearly equal.
  a = @passes + 1.0
  b = @failures * (1.0 - @background) + 0.5 - a * @background
  root = (b * b + 2.0 * a * @background).sqrt()
  odds = if b > 0.0 { (root + b) / (2.0 * a) } else { @background / (root - b) }
  curvature = (@failures + @passes + 1.5) * odds / (1.0 + odds).powi(2)
    - @failures * @background * odds / (@background + odds).powi(2)

  // That's half of a narrow peak's standard deviation. The 16 keeps the step short for a broad
  // one, since its sides or a long batch's chance of passing may still fall steeply.
  Peak { place: (odds.sqrt() / axis_scale).asinh(), step: 0.25 / (curvature + 16.0).sqrt() }
}
