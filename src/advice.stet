// Decides whether to name a culprit, or else which trials to recommend.
import ./background { Background }
import ./belief { Belief }
import ./costs { Costs }
import ./history { Build }
import ./suspects { Group }
import ./trials { Candidate, Trial }

pub type Advice =
  | verdict(Group)        // The bug started in this group.
  | confirm(Trial)        // One group is likely enough, but needs this trial before it's named.
  | explore(List<Trial>)  // The best trial, and then any that are nearly as good.

const passes_to_clear = 2
const max_trials_shown = 3

// `confidence` is the chance that a group needs before it's named.
pub fn advise(
  builds: [Build],
  belief: Belief,
  costs: Costs,
  current: Size?,
  confidence: F64,
) -> Advice {
  // An untestable build is never recommended, and there's always a verdict or something to run.
  claim if result is :confirm(trial) { builds[trial.build].is_testable }
  claim if result is :explore(best) {
    best.size > 0 and every trial in best { builds[trial.build].is_testable }
  }

  // Suspects that no test can separate are named together.
  claim if result is :verdict(group) { suspects.is_whole(builds, belief.background, group) }

  // A single pass never clears a build. Each build that's older than the verdict has passed twice
  // itself, or is older than one that has.
  claim if result is :verdict(group) {
    group.first == 0 or builds[group.first - 1].tally.passes >= 2
  }

  // Nothing is blamed for a bug that hasn't been seen with it, or for one failure that may be
  // background. A sighting is one failure.
  claim if result is :verdict(group) and group.last < builds.size {
    failures_with_sighting(builds[group.last]) > 0
      and if belief.background.per_million > 0 { failures_with_sighting(builds[group.last]) >= 2 }
  }

  // Nobody is sent to reproduce a sighting, unless it's a single failure that may be background.
  // Any other trial that confirms an answer on its build is for the passes that would clear it.
  claim if result is :confirm(trial) and builds[trial.build].has_sighting {
    belief.background.per_million > 0
      and (builds[trial.build].tally.failures == 0 or builds[trial.build].tally.passes < 2)
  }

  // With no background rate, a failure or a sighting is never dismissed.
  claim if result is :verdict(group) and belief.background.per_million == 0 {
    (every position in 0..group.first { failures_with_sighting(builds[position]) == 0 })
      and if group.last >= builds.size {
        every build in builds { failures_with_sighting(build) == 0 }
      }
  }

  // Nor does a verdict then leave out a later start that's still possible.
  claim if result is :verdict(group) and belief.background.per_million == 0 {
    group.last == suspects.latest_start(builds, belief.background)
  }

  // A verdict has the confidence that was asked for, unless there's no other answer.
  claim if result is :verdict(group) { is_likely_enough(builds, belief, group, confidence) }

  // An answer that qualifies is named at once, or else confirmed if it lacks results. Two can't
  // qualify if the chances add up to 1, but that depends on the C library.
  claim every group in suspects.groups(builds, belief.background) {
    if is_likely_enough(builds, belief, group, confidence) and leads(builds, belief, group) {
      if lacks_results(builds, belief, group, group.first - 1)
          or lacks_results(builds, belief, group, group.last) {
        result is :confirm(_)
      } else {
        result == :verdict(group)
      }
    }
  }

  // A trial only confirms an answer that's likely enough. It's on a build that lacks results, and
  // is the right size to get them.
  claim if result is :confirm(trial) {
    any group in suspects.groups(builds, belief.background) {
      belief.chance_of(group) >= confidence
        and lacks_results(builds, belief, group, trial.build)
        and if trial.build < group.first {
          builds[trial.build].tally.passes + trial.runs == 2
        } else {
          (may_well_fail(trial, belief.chance_of(group)) or trial.runs == 1_000_000)
            and any trials.every_batch(_, _, _, _, _) returned options {
              every option in options {
                option.runs >= trial.runs or not may_well_fail(option, belief.chance_of(group))
              }
            }
        }
    }
  }

  // Every trial is one that was worked out for these costs, and for the build that's in place.
  claim before trials.best_of_each(planned, odds, times, in_place) {
    identical((planned, odds, times, in_place), (builds, belief, costs, current))
  }

  claim before trials.every_batch(planned, odds, times, in_place, _) {
    identical((planned, odds, times, in_place), (builds, belief, costs, current))
  }

  claim if result is :confirm(trial) {
    any trials.every_batch(_, _, _, _, _) returned options {
      any option in options { identical(option, trial) }
    }
  }

  // No build is worth more than the first row's, and its trial has that worth if it pays to switch.
  claim if result is :explore(best) {
    any trials.best_of_each(_, _, _, _) returned offers {
      (every trial in best { is_offered(offers, trial) }) and any first in offers {
        identical(first.trial, best[0])
          and first.is_efficient(costs.switch_time(current, best[0].build))
          and every other in offers { not (other.worth > first.worth) }
      }
    }
  }

  groups = suspects.groups(builds, belief.background)
  leader = groups.max_by(group => belief.chance_of(group)) else panic("there's always a group")

  // With only one group, no test could change the answer.
  is_settled = suspects.is_only_group(builds, belief.background, leader)
    or belief.chance_of(leader) >= confidence
  if not is_settled {
    return :explore(shortlist(trials.best_of_each(builds, belief, costs, current)))
  }

  shortfall = find_shortfall(builds, belief.background, leader) else return :verdict(leader)
  options = trials.every_batch(builds, belief, costs, current, shortfall.build)
  match shortfall.lacks {
    :failure => :confirm(batch_for_failure(options, belief.chance_of(leader)))
    :passes(count) => :confirm(batch_for_passes(options, count))
  }
}

spec fn is_likely_enough(builds: [Build], belief: Belief, group: Group, confidence: F64) -> Bool {
  belief.chance_of(group) >= confidence
    or (group.first == 0 and group.last == suspects.latest_start(builds, belief.background))
}

// The group is likelier than any other.
spec fn leads(builds: [Build], belief: Belief, group: Group) -> Bool {
  every other in suspects.groups(builds, belief.background) {
    other == group or belief.chance_of(other) < belief.chance_of(group)
  }
}

// The build is just before the group and hasn't passed twice, or ends it and hasn't failed. With
// a background rate, it has to have failed twice.
spec fn lacks_results(builds: [Build], belief: Belief, group: Group, position: Int) -> Bool {
  0 <= position < builds.size
    and ((position == group.first - 1 and builds[position].tally.passes < 2)
      or (position == group.last and failures_with_sighting(builds[position]) == 0)
      or (position == group.last
        and failures_with_sighting(builds[position]) == 1
        and belief.background.per_million > 0))
}

spec fn failures_with_sighting(build: Build) -> Int {
  if build.has_sighting { build.tally.failures + 1 } else { build.tally.failures }
}

spec fn may_well_fail(trial: Trial, answer_chance: F64) -> Bool {
  trial.failure_chance >= answer_chance / 2.0
}

spec fn is_offered(candidates: [Candidate], trial: Trial) -> Bool {
  any candidate in candidates { identical(candidate.trial, trial) }
}

// A build at the edge of a likely group, and what it has to show before the group is named.
data Shortfall { build: Size, lacks: Lack }
type Lack = failure | passes(Size)

// The odds alone don't name a group, since they can rest on one pass, or just on the group's size.
// If it lacks both a failure and passes, the failure comes first.
fn find_shortfall(builds: [Build], background: Background, group: Group) -> Shortfall? {
  failures_to_blame = if background.is_zero() { 1 } else { 2 }
  if group.last < builds.size and builds[group.last].known_failures() < failures_to_blame {
    return Shortfall { build: group.last, lacks: :failure }
  }

  if group.first == 0 { return none }
  before = group.first - 1
  missing = passes_to_clear - builds[before].tally.passes
  if missing > 0 { Shortfall { build: before, lacks: :passes(missing) } } else { none }
}

fn batch_for_passes(options: [Trial], count: Size) -> Trial {
  options.first_where(trial => trial.runs == count) else panic("1 and 2 are sizes of batch")
}

// A likely answer has little left to teach, so this goes by the chance of the failure that it
// lacks, and not by the bits. `options` has each size of batch, shortest first.
fn batch_for_failure(options: [Trial], answer_chance: F64) -> Trial {
  options.first_where(trial => trial.failure_chance >= answer_chance / 2.0)
    else options[options.size - 1]
}

// The trials of the few builds that are worth most, best first. Each later one is worth over half
// of the first, and a tie goes to the older build.
fn shortlist(candidates: [Candidate]) -> List<Trial> {
  require candidates.size > 0

  claim result.size > 0
  claim every trial in result { is_offered(candidates, trial) }

  // No build is worth more than the one that's recommended.
  claim any first in candidates {
    identical(first.trial, result[0])
      and every other in candidates { not (other.worth > first.worth) }
  }

  ranked = candidates.sorted_by(candidate => -candidate.worth)
  var best: List<Trial> = [ranked[0].trial]
  for candidate in ranked[1..] {
    if best.size < max_trials_shown and candidate.worth > ranked[0].worth / 2.0 {
      best.push(candidate.trial)
    }
  }

  best
}
