// How likely each start is, given every pass and failure.
//
// Chances are added exactly. Over thousands of starts, a plain sum's rounding error would look like
// something that a trial could learn.
import math
import ./history { Build }
import ./libm { Libm }
import ./rate { Rate }
import ./suspects { Group }

// The chance that the bug started here, and what's known of its failure rate if it did.
pub data Start { chance: F64, rate: Rate }

// This has an item for each start that's still possible, at that start's position.
pub data Belief { starts: List<Start> }

pub fn weigh(builds: [Build]) -> Belief {
  // No possible start comes after a failure, so every failure was on a broken build.
  failures = builds.sum(build => build.tally.failures)
  var passes_since = builds.sum(build => build.tally.passes)
  var rates = List<Rate>(), log_weights = List<F64>()
  for start in 0..=suspects.latest_start(builds) {
    // The passes before the start were certain, so they don't change its weight.
    rate = Rate.after(failures, passes_since)
    log_weights.push(log_prior(start, builds.size) + rate.log_likelihood())
    rates.push(rate)
    if start < builds.size { passes_since -= builds[start].tally.passes }
  }

  var starts = List<Start>()
  for start, chance in chances_from_logs(log_weights) {
    starts.push(Start { chance, rate: rates[start] })
  }

  Belief { starts }
}

// The builds are equally suspect. Until the bug has been seen, it's as likely as not that none of
// them has it.
fn log_prior(start: Size, build_count: Size) -> F64 {
  if start == build_count { F64(build_count).ln() } else { 0.0 }
}

// Scales weights so that they add up to 1. They're divided by the largest first, since all of them
// may be too small for a float.
fn chances_from_logs(log_weights: [F64]) -> List<F64> {
  largest = log_weights.max() else panic("some start is always possible")
  weights = log_weights.map(log_weight => Libm.exp(log_weight - largest))
  total = math.exact_sum(weights)
  weights.map(weight => weight / total)
}

pub fn Belief.starts_in(self, group: Group) -> [Start] { @starts[group.first..group.last + 1] }

pub fn Belief.chance_of(self, group: Group) -> F64 {
  math.exact_sum(@starts_in(group).map(start => start.chance))
}

// The expected share of a broken build's runs that fail.
pub fn Belief.failure_rate(self) -> F64 { @starts.sum(start => start.chance * start.rate.mean()) }
