// Decides whether to name a culprit, or else which trials to recommend.
import ./belief { Belief }
import ./costs { Costs }
import ./history { Build }
import ./suspects { Group }
import ./trials { Candidate, Trial }

pub type Advice =
  | verdict(Group)        // The bug started in this group.
  | confirm(Trial)        // One group is likely enough, but needs this trial before it's named.
  | explore(List<Trial>)  // The best trial, and then any that are nearly as good.

const passes_to_clear = 2
const max_trials_shown = 3

// `confidence` is the chance that a group needs before it's named.
pub fn advise(
  builds: [Build],
  belief: Belief,
  costs: Costs,
  current: Size?,
  confidence: F64,
) -> Advice {
  // An untestable build is never recommended, and there's always a verdict or something to run.
  claim if result is :confirm(trial) { builds[trial.build].is_testable }
  claim if result is :explore(best) {
    best.size > 0 and every trial in best { builds[trial.build].is_testable }
  }

  // Suspects that no test can separate are named together.
  claim if result is :verdict(group) { suspects.is_whole(builds, group) }

  // A single pass never clears a build. Each build that's older than the verdict has never failed,
  // and has passed twice itself or is older than one that has.
  claim if result is :verdict(group) {
    (every position in 0..group.first { builds[position].tally.failures == 0 })
      and (group.first == 0 or builds[group.first - 1].tally.passes >= 2)
  }

  // Nothing is blamed for a bug that hasn't been seen with it, and a bug that has been seen is
  // never dismissed.
  claim if result is :verdict(group) {
    if group.last < builds.size {
      builds[group.last].tally.failures > 0
    } else {
      every build in builds { build.tally.failures == 0 }
    }
  }

  groups = suspects.groups(builds)
  leader = groups.max_by(group => belief.chance_of(group)) else panic("there's always a group")

  // With only one group, no test could change the answer.
  if groups.size > 1 and belief.chance_of(leader) < confidence {
    return :explore(shortlist(trials.best_of_each(builds, belief, costs, current)))
  }

  build = build_to_confirm(builds, leader) else return :verdict(leader)
  candidates = trials.best_of_each(builds, belief, costs, current)
  chosen = candidates.first_where(it => it.trial.build == build) else panic("it's testable")
  :confirm(chosen.trial)
}

// The odds alone don't name a group, since they can rest on one pass, or just on the group's size.
// Returns a build at the group's edge that needs more results, if there is one.
fn build_to_confirm(builds: [Build], group: Group) -> Size? {
  if group.last < builds.size and builds[group.last].tally.failures == 0 { return group.last }
  if group.first > 0 and builds[group.first - 1].tally.passes < passes_to_clear {
    return group.first - 1
  }

  none
}

// The trials of the few builds that are worth most, best first. Each later one is worth over half
// of the first, and a tie goes to the older build.
fn shortlist(candidates: [Candidate]) -> List<Trial> {
  require candidates.size > 0

  claim result.size > 0
  claim every trial in result {
    any candidate in candidates { candidate.trial.build == trial.build }
  }

  // No build is worth more than the one that's recommended.
  claim any first in candidates {
    identical(first.trial, result[0])
      and every other in candidates { not (other.worth > first.worth) }
  }

  ranked = candidates.sorted_by(candidate => -candidate.worth)
  var best: List<Trial> = [ranked[0].trial]
  for candidate in ranked[1..] {
    if best.size < max_trials_shown and candidate.worth > ranked[0].worth / 2.0 {
      best.push(candidate.trial)
    }
  }

  best
}
