// How likely each start is, given every pass and failure.
//
// Chances are added exactly. Over thousands of starts, a plain sum's rounding error would look like
// something that a trial could learn.
import math
import ./background { Background }
import ./history { Build, Tally }
import ./libm { Libm }
import ./rate_model { BrokenRate }
import ./suspects { Group }

// The chance that the bug started here, and the results on the builds that are broken if it did.
pub data Start { chance: F64, since: Tally }

// This has an item for each start that's still possible, at that start's position.
pub data Belief { starts: List<Start>, background: Background }

pub fn weigh(builds: [Build], background: Background) -> Belief {
  claim result.background == background

  // Each start's results are just the counted runs from there on, and never include a sighting.
  claim every position, start in result.starts { counts_runs_on(start.since, builds[position..]) }

  // The results before a start are on sound builds, and so count the same as if none were broken.
  var since = history.total(builds)
  var tallies = List<Tally>()
  for start in 0..=suspects.latest_start(builds, background) {
    invariant tallies.size == start and counts_runs_on(since, builds[start..])
    invariant every position, tally in tallies { counts_runs_on(tally, builds[position..]) }

    tallies.push(since)
    if builds.get(start) is some(build) {
      since.passes -= build.tally.passes
      since.failures -= build.tally.failures
    }
  }

  var log_weights =
    map_tallies(tallies, tally => BrokenRate.after(tally, background).log_evidence())
  for start, edit log_weight in log_weights { log_weight += log_prior(start, builds.size) }

  var starts = List<Start>()
  for start, chance in chances_from_logs(log_weights) {
    invariant starts.size == start

    starts.push(Start { chance, since: tallies[start] })
  }

  Belief { starts, background }
}

spec fn counts_runs_on(tally: Tally, builds: [Build]) -> Bool {
  tally.failures == builds.sum(build => build.tally.failures)
    and tally.passes == builds.sum(build => build.tally.passes)
}

// Most builds have no results, so long stretches of starts share a tally, and one call of `f`.
fn map_tallies(tallies: [Tally], f: fn(Tally) -> F64) -> List<F64> {
  tallies.chunks_by(tally => tally).flat_map(alike => List.filled(alike.size, f(alike[0])))
}

// The builds are equally suspect. Before any result, it's as likely as not that none of
// them has it.
fn log_prior(start: Size, build_count: Size) -> F64 {
  if start == build_count { F64(build_count).ln() } else { 0.0 }
}

// Scales weights so that they add up to 1. They're divided by the largest first, since all of them
// may be too small for a float.
fn chances_from_logs(log_weights: [F64]) -> List<F64> {
  largest = log_weights.max() else panic("some start is always possible")
  weights = log_weights.map(log_weight => Libm.exp(log_weight - largest))
  total = math.exact_sum(weights)
  weights.map(weight => weight / total)
}

pub fn Belief.starts_in(self, group: Group) -> [Start] { @starts[group.first..group.last + 1] }

pub fn Belief.chance_of(self, group: Group) -> F64 {
  math.exact_sum(@starts_in(group).map(start => start.chance))
}

// Chances that are really equal may differ in their last digits, so this allows for rounding error.
pub fn Belief.is_likelier(self, chance: F64, other: F64) -> Bool {
  chance > other * (1.0 + rate_model.rounding_error(@starts[0].since.failures, @background))
}

// Puts the likeliest groups first, and the older first in a tie.
pub fn Belief.rank(self, groups: [Group]) -> List<Group> {
  var ranked = groups.sorted_by(group => -@chance_of(group)), done = 0
  while done < ranked.size {
    best = @chance_of(ranked[done])
    var end = done + 1
    while end < ranked.size and not @is_likelier(best, @chance_of(ranked[end])) { end += 1 }
    ranked[done..end].sort_by(group => group.first)
    done = end
  }

  ranked
}

// The expected share of a broken build's runs that fail, for any cause, if some build is broken.
// It's only meaningful once a counted run has failed.
pub fn Belief.failure_rate(self) -> F64 {
  tallies = @starts.map(start => start.since)
  means = map_tallies(tallies, since => BrokenRate.after(since, @background).mean())
  rate_model.overall_mean(@starts.map(start => start.chance), means, @background)
}
