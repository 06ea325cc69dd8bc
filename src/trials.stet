// What a batch of runs on each build would teach, and how long it would take.
import math { ExactSum }
import ./background { Background }
import ./belief { Belief }
import ./costs { Costs }
import ./history { Build, Tally }
import ./libm { Libm }
import ./rate { Forecast }
import ./rate_model { BrokenRate }
import ./suspects { Group }

// Switch to a build, and run it up to `runs` times or until it fails.
pub data Trial {
  build: Size,
  runs: Size,
  failure_chance: F64,
  bits: F64,     // How much it's expected to tell about which group has the culprit.
  seconds: F64,  // The expected time, including the switch.
}

pub fn Trial.bits_per_second(self) -> F64 { @bits / @seconds }

// The trial to offer for a build. Builds are compared by `worth`, the bits per second of their most
// efficient batch, since the trial may be a longer one.
pub data Candidate { trial: Trial, worth: F64 }

// The trial falls short of the build's worth only if there's no switch to pay for, and by less than
// a fifth.
pub spec fn Candidate.is_efficient(self, switch_time: Duration) -> Bool {
  identical(@trial.bits_per_second(), @worth)
    or (switch_time <= 0s and @trial.bits_per_second() > @worth * 0.8)
}

const batch_sizes = [
  1, 2, 3, 5, 10, 20, 30, 50, 100, 200, 300, 500, 1000, 2000, 3000, 5000, 10_000, 20_000, 30_000,
  50_000, 100_000, 200_000, 300_000, 500_000, 1_000_000,
]

// Less information than this is rounding error, which mustn't make a cheap, useless trial win.
const negligible_bits = 1e-12

// A longer batch that needs no switch is preferred if it teaches at this share of the best pace. In
// simulated hunts, that took the same testing time and as little as a tenth of the rounds of
// advice.
const good_enough_share = 0.8

// Running totals for one size of batch. They begin as if the build were sound under every start,
// and are corrected for each group of starts that would make it broken. Each term is weighted by
// the chance of its starts. Those that the bits come from are exact, since they have to cancel when
// there's nothing to learn.
data Batch {
  runs: Size,
  if_sound: Forecast,
  failure_chance: ExactSum = ExactSum.new(),
  runs_saved: F64,                           // by stopping at the first failure
  noise_bits: ExactSum = ExactSum.new(),     // the doubt about the outcome if the group were known
  group_failing: ExactSum = ExactSum.new(),  // the failure chance of the group that's being added
}

fn Batch.new(runs: Size, background: Background) -> Batch {
  if_sound = rate_model.sound_forecast(background, runs)
  var batch = Batch { runs, if_sound, runs_saved: F64(runs) - if_sound.mean_runs }
  batch.count_as_sound(1.0)
  batch
}

fn Batch.count_as_sound(edit self, chance: F64) {
  @failure_chance.add(chance * @if_sound.failure_chance)
  @noise_bits.add(chance * entropy(@if_sound.failure_chance))
}

fn Batch.add_start(edit self, chance: F64, if_broken: Forecast) {
  @group_failing.add(chance * if_broken.failure_chance)
  @runs_saved += chance * (@if_sound.mean_runs - if_broken.mean_runs)
}

fn Batch.end_group(edit self, group_chance: F64) {
  failure_chance = @group_failing.value()
  @group_failing = ExactSum.new()
  @count_as_sound(-group_chance)
  @failure_chance.add(failure_chance)
  if group_chance > 0.0 {
    @noise_bits.add(group_chance * entropy(failure_chance / group_chance))
  }
}

// A broken build's forecast for each size of batch. They can be slow to work out, and long
// stretches of starts have the same results, so the latest are kept.
data Forecasts { since: Tally? = none, by_size: List<Forecast> = [] }

fn Forecasts.update(edit self, since: Tally, background: Background) {
  if @since == since { return }
  @since = since
  rate = BrokenRate.after(since, background)
  @by_size = batch_sizes.map(runs => rate.forecast(runs))
}

fn add_group(edit batches: [Batch], edit forecasts: Forecasts, belief: Belief, group: Group) {
  claim every at, batch in batches { batch.runs == (old batches)[at].runs }

  for start in belief.starts_in(group) {
    forecasts.update(start.since, belief.background)
    for at, edit batch in batches { batch.add_start(start.chance, forecasts.by_size[at]) }
  }

  group_chance = belief.chance_of(group)
  for edit batch in batches { batch.end_group(group_chance) }
}

// The bits are the mutual information between the culprit's group and whether the batch fails. So a
// trial earns nothing for what it can't settle inside a group.
fn Batch.trial(self, build: Size, switch_time: Duration, run_time: Duration) -> Trial {
  claim result.build == build and result.runs == @runs

  failure_chance = @failure_chance.value()
  bits = entropy(failure_chance) - @noise_bits.value()
  Trial {
    build,
    runs: @runs,
    failure_chance,
    bits: if bits < negligible_bits { 0.0 } else { bits },
    seconds: switch_time.float_seconds() + (F64(@runs) - @runs_saved) * run_time.float_seconds(),
  }
}

// The uncertainty, in bits, of an event with this chance. Rounding can take a sum just past 1.
fn entropy(chance: F64) -> F64 {
  if chance <= 0.0 or chance >= 1.0 { return 0.0 }
  -(chance * chance.log2() + (1.0 - chance) * Libm.log1p(-chance) / F64(2).ln())
}

// Works out the trials on one build after another, oldest first. A build is broken under the same
// groups of starts as an older one, and perhaps more, so each group is only added once.
type Sweep {
  groups: List<Group>,
  groups_added: Size = 0,
  batches: List<Batch>,
  forecasts: Forecasts = Forecasts {},
}
  claim @batches.size == batch_sizes.size
  claim every at, batch in @batches { batch.runs == batch_sizes[at] }

fn Sweep.new(builds: [Build], belief: Belief) -> Sweep {
  Sweep {
    groups: suspects.groups(builds, belief.background),
    batches: batch_sizes.map(runs => Batch(runs, belief.background)),
  }
}

// Returns a trial for each size of batch, shortest first. The build has to be testable, and no
// older than the last one that was asked about.
fn Sweep.trials_on(
  edit self,
  build: Size,
  belief: Belief,
  switch_time: Duration,
  run_time: Duration,
) -> List<Trial> {
  claim result.size == batch_sizes.size
  claim every at, trial in result { trial.runs == batch_sizes[at] and trial.build == build }

  while @groups.get(@groups_added) is some(group) and group.last <= build {
    add_group(edit @batches, edit @forecasts, belief, group)
    @groups_added += 1
  }

  @batches.map(batch => batch.trial(build, switch_time, run_time))
}

// Returns a trial for each size of batch on one testable build, shortest first.
pub fn every_batch(
  builds: [Build],
  belief: Belief,
  costs: Costs,
  current: Size?,
  build: Size,
) -> List<Trial> {
  claim result.size == batch_sizes.size
  claim every at, trial in result { trial.runs == batch_sizes[at] and trial.build == build }

  // Each batch is timed with these costs, and for the build that's in place.
  claim before Batch.trial(_, _, switch_time, run_time) {
    switch_time == costs.switch_time(current, build) and run_time == costs.run
  }

  var sweep = Sweep(builds, belief)
  sweep.trials_on(build, belief, costs.switch_time(current, build), costs.run)
}

// Returns a candidate for each testable build, in the order of the builds.
pub fn best_of_each(
  builds: [Build],
  belief: Belief,
  costs: Costs,
  current: Size?,
) -> List<Candidate> {
  claim every candidate in result {
    candidate.trial.build < builds.size and builds[candidate.trial.build].is_testable
  }

  claim every position in 0..builds.size {
    if builds[position].is_testable { result.any(candidate => candidate.trial.build == position) }
  }

  claim every candidate in result {
    candidate.is_efficient(costs.switch_time(current, candidate.trial.build))
  }

  // Each candidate, with its worth, is the choice among every size of batch on one build.
  claim every candidate in result {
    any best_batch(_, _) returned chosen { identical(chosen, candidate) }
  }

  claim before best_batch(options, _) {
    options.size == batch_sizes.size and every at, option in options {
      option.runs == batch_sizes[at] and option.build == options[0].build
    }
  }

  // Each batch is timed with these costs, and for the build that's in place.
  claim before Batch.trial(_, build, switch_time, run_time) {
    switch_time == costs.switch_time(current, build) and run_time == costs.run
  }

  var sweep = Sweep(builds, belief), candidates = List<Candidate>()
  for position, build in builds {
    if not build.is_testable { continue }
    switch_time = costs.switch_time(current, position)
    options = sweep.trials_on(position, belief, switch_time, costs.run)
    offer = best_batch(options, switch_time)

    // Whichever batch is chosen, it's on this build.
    prove every option in options { option.build == position }
    candidates.push(offer)
  }

  candidates
}

// `options` has a trial for each size of batch on one build, shortest first.
fn best_batch(options: [Trial], switch_time: Duration) -> Candidate {
  claim any option in options { identical(option, result.trial) }

  // The build is worth as much as its most efficient batch.
  claim any option in options { identical(option.bits_per_second(), result.worth) }
  claim every option in options { not (option.bits_per_second() > result.worth) }

  claim result.is_efficient(switch_time)

  best = options.max_by(trial => trial.bits_per_second()) else panic("there's always a batch")
  worth = best.bits_per_second()
  if switch_time > 0s { return Candidate { trial: best, worth } }

  // With no switch to pay for, a single run is nearly always the most efficient, and the developer
  // would have to come back for advice after each one.
  longest = options.last_where(trial => trial.bits_per_second() > worth * good_enough_share)
  Candidate { trial: longest else best, worth }
}
