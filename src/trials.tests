import random { Rng }
import ./background { no_background }
import ./model
import ./samples { Flakiness, SmallHistory, StdMath, builds_of, tested, untestable, untested }

fn plan(
  builds: [Build],
  switch_time: Duration,
  current: Size? = none,
  background: Background = no_background,
) -> List<Candidate> {
  costs = Costs { run: 1s, any_switch: switch_time }
  best_of_each(builds, belief.weigh(builds, background), costs, current)
}

fn best(candidates: [Candidate]) -> Trial {
  candidates.max_by(candidate => candidate.worth)?.trial else panic("there's a testable build")
}

fn ending_in(newest: Build) -> List<Build> { List.filled(15, untested) + [newest] }

test "a bug that always shows is found by halving" {
  trial = best(plan(ending_in(tested(0, 100_000)), 0s))
  expect (trial.build, trial.runs) == (7, 1)
  expect trial.bits.is_near(1.0, 0.001)
}

test "the more a switch costs, the longer the batch" {
  builds = ending_in(tested(45, 5))
  expect [1s, 1m, 1h].map(switch_time => best(plan(builds, switch_time)).runs) == [10, 50, 100]
}

test "the build that's in place is preferred while it has something to teach" {
  builds = ending_in(tested(45, 5))
  expect best(plan(builds, 1h, 2)).build == 2
  expect best(plan(builds, 100_000h, 15)).build != 15
}

test "a rare bug is tested in batches even when there's no switch to pay for" {
  expect best(plan(ending_in(tested(5000, 5)), 0s)).runs >= 100
}

// No history in the model's tests has a bug that's rare enough for the longest batches.
expect batch_sizes[..] == model.batch_sizes()

test "an untestable build has no trial" {
  expect plan([untested, untestable, tested(0, 1), untestable], 1m).map(it => it.trial.build)
    == [0, 2]
}

fn expect_modeled_trials(builds: [Build], switch_seconds: u8, background: Background) {
  worlds = model.worlds(builds, background)
  for candidate in plan(builds, Duration.from_seconds(switch_seconds), none, background) {
    trial = candidate.trial
    expected = model.prospect(builds, worlds, trial.build, trial.runs)
    expect trial.failure_chance.is_near(expected.failure_chance, 1e-3)
    expect trial.bits.is_near(expected.bits, 1e-3)
    expect (trial.seconds / (F64(switch_seconds) + expected.mean_runs)).is_near(1.0, 1e-3)

    for runs in [1, 2, 3, 5, 10, 20, 30, 50, 100, 200, 500] {
      other = model.prospect(builds, worlds, trial.build, runs)
      other_worth = other.efficiency(switch_seconds)
      share = if switch_seconds == 0 { 0.8 } else { 1.0 }
      expect other_worth * share <= trial.bits_per_second() * 1.001 + 1e-9
    }
  }
}

test "each trial is as good as the model says, and no other batch is better" (
  history: SmallHistory,
  switch_seconds: u8,
) {
  expect_modeled_trials(builds_of(history), switch_seconds, no_background)
}

test "at any background rate, each trial is as good as the model says, and no batch is better" (
  history: SmallHistory,
  switch_seconds: u8,
  flakiness: Flakiness,
) with Libm = StdMath {} {
  expect_modeled_trials(builds_of(history), switch_seconds, flakiness.background)
}

// From 1 to `most`, with each order of magnitude as likely as the next.
fn any_scale(edit rng: Rng, most: Int) -> Int { F64(most).pow(rng.float()).to_int_clamped(1, most) }

// Any worth at all would beat a switch that's slow enough.
test "a build that fails alike under every suspect is worth nothing, however many there are"
    with Libm = StdMath {} {
  set_time_limit(120s)
  var rng = random.new(u64(each(0..12)))
  gap = any_scale(edit rng, 50_000)
  older = List.filled_by(rng.below(50_000), at => Build { is_testable: at % gap == 0 })
  broken = tested(any_scale(edit rng, 10_000) - 1, any_scale(edit rng, 10_000))
  expect plan(older + [broken], 0s).last()?.worth == 0.0
}

test "with a background rate, a build that's surely sound or surely broken is worth nothing"
    with Libm = StdMath {} {
  set_time_limit(120s)
  var rng = random.new(u64(each(0..12)))
  background = Background { per_million: any_scale(edit rng, 500_000) }
  gap = any_scale(edit rng, 50_000)
  between = List.filled_by(rng.below(50_000), at => Build { is_testable: at % gap == 0 })
  runs = 1000 * any_scale(edit rng, 400_000)
  sound = tested(runs, runs * background.per_million / 1_000_000)
  broken = tested(any_scale(edit rng, runs / 4) - 1, runs)
  candidates = plan([sound] + between + [broken], 0s, none, background)
  expect candidates.first()?.worth == 0.0
  expect candidates.last()?.worth == 0.0
}
