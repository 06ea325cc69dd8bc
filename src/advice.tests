import ./background { no_background }
import ./costs { Route }
import ./libm { Libm }
import ./model
import ./samples {
  Flakiness, SmallHistory, StdMath, builds_of, lost, sighted, tested, untestable, untested,
}

const some_costs = Costs { run: 1s, any_switch: 10s }

fn advice_for(builds: [Build], confidence: F64 = 0.95) -> Advice {
  advise(builds, belief.weigh(builds, no_background), some_costs, none, confidence)
}

fn verdict(first: Size, last: Size) -> Advice { :verdict(Group { first, last }) }

test "a culprit is named once it's as likely as was asked" {
  builds = [untested, tested(30, 0), tested(6, 3), untested]
  expect advice_for(builds) == verdict(2, 2)
  expect advice_for(builds, 0.999) is :explore(_)
}

test "a single pass doesn't clear a build, even if the bug has shown on every other run" {
  expect advice_for([tested(1, 0), tested(0, 1000)]) is :confirm(Trial { build: 0, .. })
  expect advice_for([tested(2, 0), tested(0, 1000)]) == verdict(1, 1)
}

test "a chance that's exactly the confidence is enough, and one that isn't a number never is" {
  builds = [tested(2, 0), tested(0, 1)]
  var odds = belief.weigh(builds, no_background)
  chance = odds.starts[1].chance
  expect advise(builds, odds, some_costs, none, chance) == verdict(1, 1)
  expect advise(builds, odds, some_costs, none, chance + 1e-15) is :explore(_)

  for edit start in odds.starts { start.chance = F64.infinity() - F64.infinity() }
  expect advise(builds, odds, some_costs, none, 0.95) is :explore(_)
}

test "an answer is confirmed on the build that lacks results, and not on an older one" {
  expect advice_for([untested, untestable, tested(1, 0), tested(0, 1000)])
    is :confirm(Trial { build: 2, .. })
  gap = List.filled(200, untestable)
  expect advice_for([tested(2, 0)] + gap + [untested, tested(0, 1)])
    is :confirm(Trial { build: 201, .. })
}

test "an answer that lacks both its failure and its passes is asked for the failure first" {
  expect advice_for([untested] + List.filled(200, untestable) + [untested, tested(0, 1)])
    is :confirm(Trial { build: 201, .. })
}

test "a group isn't named just because it's large" {
  gap = List.filled(200, untestable)
  expect advice_for([untested] + gap + [tested(0, 1)]) is :confirm(Trial { build: 0, .. })
  expect advice_for(gap + [untested, tested(0, 1)]) is :confirm(Trial { build: 200, .. })
}

test "suspects that can't be separated are named together, without further trials" {
  expect advice_for([tested(50, 0), untestable, untestable, tested(3, 3)]) == verdict(1, 3)
  expect advice_for([untestable, untestable]) == verdict(0, 2)
}

test "a failure in the oldest build settles it" {
  expect advice_for([tested(0, 1), untested]) == verdict(0, 0)
}

test "no build is blamed for a bug that has never been seen" {
  expect advice_for([tested(1_000_000, 0), untested]) is :explore([Trial { build: 1, .. }])
  expect advice_for([untested, tested(1000, 0)]) == verdict(2, 2)
}

test "a sighting is failure enough to blame its build, and no other" {
  expect advice_for([tested(500, 0), sighted(untested), untested]) == verdict(1, 1)
  expect advice_for([sighted(untestable), untested]) == verdict(0, 0)
  gap = List.filled(200, untestable)
  expect advice_for([tested(2, 0)] + gap + [untested, sighted(untested)])
    is :confirm(Trial { build: 201, .. })
}

test "a single pass doesn't clear the build before a sighting" {
  expect advice_for([tested(1, 0), sighted(untested), tested(0, 1000)])
    is :confirm(Trial { build: 0, .. })
  expect advice_for([tested(2, 0), sighted(untested), tested(0, 1000)]) == verdict(1, 1)
}

fn flaky_advice(builds: [Build]) -> Advice {
  advise(builds, belief.weigh(builds, Flakiness.slight.background), some_costs, none, 0.95)
}

test "with a background rate, a stray failure on an old build doesn't take the blame" {
  builds = [tested(999, 1), tested(100, 0), tested(10, 10)]
  expect advice_for(builds) == verdict(0, 0)
  expect flaky_advice(builds) == verdict(2, 2)
}

test "with a background rate, the newest build that's blamed has to have failed twice itself" {
  expect flaky_advice([tested(50, 0), tested(0, 1), tested(0, 50)])
    is :confirm(Trial { build: 1, .. })
  expect flaky_advice([tested(50, 0), tested(0, 2), tested(0, 50)]) == verdict(1, 1)

  before = [tested(50, 0), lost(tested(0, 50))]
  expect flaky_advice(before + [tested(0, 1)]) is :confirm(Trial { build: 2, .. })
  expect flaky_advice(before + [tested(0, 2)]) == verdict(1, 2)
}

test "with a background rate, a sighting is one of the two failures that a verdict needs" {
  before = [tested(50, 0)] + List.filled(200, untestable)
  expect flaky_advice(before + [sighted(untested), tested(0, 50)])
    is :confirm(Trial { build: 201, .. })
  expect flaky_advice(before + [sighted(tested(0, 1)), tested(0, 50)]) == verdict(1, 201)
  expect flaky_advice(before + [tested(0, 1), sighted(tested(0, 50))])
    is :confirm(Trial { build: 201, .. })
}

test "with a background rate, the failures are asked for first, and then the two passes" {
  expect flaky_advice([tested(1, 0), tested(0, 1), tested(0, 1000)])
    is :confirm(Trial { build: 1, .. })
  expect flaky_advice([tested(1, 0), tested(0, 2), tested(0, 1000)])
    is :confirm(Trial { build: 0, .. })
  expect flaky_advice([tested(2, 0), tested(0, 2), tested(0, 1000)]) == verdict(1, 1)
}

test "a verdict that allows that no build has the bug needs no failures, and may have some" {
  expect flaky_advice([untested, tested(100_000, each(0, 1, 100))]) == verdict(2, 2)
  expect flaky_advice([tested(100_000, 0), lost(tested(0, each(0, 1, 100)))]) == verdict(1, 2)
}

test "a verdict is as likely as was asked, by the model's odds" (history: SmallHistory) {
  builds = builds_of(history)
  :verdict(group) = advice_for(builds) else return
  inside = model.worlds(builds).filter(world => group.first <= world.start <= group.last)
  expect inside.sum(world => world.chance) > 0.949
}

test "rows are ranked by their build's worth, which is a row's own pace if it pays for a switch" (
  history: SmallHistory,
) {
  builds = builds_of(history)
  odds = belief.weigh(builds, no_background)
  for any_switch in [10s, 0s] {
    costs = Costs { run: 1s, any_switch }
    :explore(rows) = advise(builds, odds, costs, none, 0.95) else return
    candidates = trials.best_of_each(builds, odds, costs, none)
    worths = Map.of(candidates, it => (it.trial.build, it.worth))
    expect candidates.all(other => other.worth <= worths[rows[0].build])
    expect rows.map(row => -worths[row.build]).is_sorted()
    expect rows.size <= 3

    if any_switch > 0s {
      expect candidates.all(it => it.trial.bits_per_second() == it.worth)
      expect rows.all(row => row.bits_per_second() == worths[row.build])
    }
  }
}

test "at the highest confidence, the advice still aims at the last doubt" {
  expect advice_for([untested, tested(13, 0), tested(5, 10)], 0.999999)
    is :explore([Trial { build: 1, .. }, ..])
}

fn shown(worths: [F64]) -> List<Size> {
  candidates = List.filled_by(worths.size, build => {
    trial = Trial { build, runs: 1, failure_chance: 0.5, bits: 1.0, seconds: 1.0 }
    Candidate { trial, worth: worths[build] }
  })

  shortlist(candidates).map(trial => trial.build)
}

test "a tie goes to the older build, and a build that's worth just half isn't shown" {
  expect shown([3.0, 4.0, 3.0, 4.0]) == [1, 3, 0]
  expect shown([2.0, 4.0, 2.001]) == [1, 2]
  expect shown([0.0, 0.0]) == [0]
}

fn expect_best_at_any_cost(
  history: SmallHistory,
  special_build: u8,
  special_seconds: u8,
  background: Background,
) {
  // The untested builds keep most hunts open, even if the history begins with a failure.
  builds = [untested, untested] + builds_of(history)
  odds = belief.weigh(builds, background)
  prospects = model.every_prospect(builds, model.worlds(builds, background))

  // One build has a switching time of its own. The position past the newest build stands for none.
  special = Int(special_build) % builds.size
  for own_seconds in [0, Int(special_seconds)] {
    for usual_seconds in [0, 1, 2, 4, 8, 15, 30, 60, 120, 250, 3600] {
      var costs = Costs { run: 1s, any_switch: Duration.from_seconds(usual_seconds) }
      costs.switches[Route { from: none, to: special }] = Duration.from_seconds(own_seconds)
      for in_place in 0..=builds.size {
        current: Size? = if in_place < builds.size { in_place } else { none }
        :explore(rows) = advise(builds, odds, costs, current, 0.999999) else return
        switch_seconds = List.filled_by(builds.size, build => {
          if build == in_place { 0 } else if build == special { own_seconds } else { usual_seconds }
        })

        model.expect_best_trials(builds, prospects, switch_seconds, rows)
      }
    }
  }
}

test "whatever is in place and whatever a switch costs, the trials are the model's best" (
  history: SmallHistory,
  special_build: u8,
  special_seconds: u8,
) with Libm = StdMath {} {
  expect_best_at_any_cost(history, special_build, special_seconds, no_background)
}

test "at any background rate, the trials are the model's best whatever a switch costs" (
  history: SmallHistory,
  special_build: u8,
  special_seconds: u8,
  flakiness: Flakiness,
) with Libm = StdMath {} {
  expect_best_at_any_cost(history, special_build, special_seconds, flakiness.background)
}

test "a trial that confirms an answer is one size whatever its switch costs, and pays only that"
    with Libm = StdMath {} {
  // One history lacks a second pass just before the answer, and the other a failure in it.
  gap = List.filled(6, untestable)
  (builds, lacking, runs) = each(
    ([untested, tested(1, 0)] + gap + [tested(9, 2)], 1, 1),
    ([tested(30, 0)] + gap + [untested, tested(9, 2)], 7, 5),
  )
  (current, switch_seconds) = each((none, 100), (some(0), 7), (some(lacking), 0))
  var costs = Costs { run: 1s, any_switch: 1h }
  costs.switches[Route { from: none, to: lacking }] = 100s
  costs.switches[Route { from: 0, to: lacking }] = 7s

  :confirm(trial) = advise(builds, belief.weigh(builds, no_background), costs, current, 0.6)
    else panic("one answer is likely enough")
  expect trial.build == lacking and trial.runs == runs

  worlds = model.worlds(builds)
  expected = model.prospect(builds, worlds, lacking, trial.runs)
  expect (trial.seconds / (F64(switch_seconds) + expected.mean_runs)).is_near(1.0, 1e-3)
}

test "a build with no passes is asked for two, however rare the bug is" {
  gap = List.filled(200, untestable)
  expect advice_for([untested] + gap + [tested(each(0, 1_000_000), 1)])
    is :confirm(Trial { build: 0, runs: 2, .. })
}

test "if no batch has a fair chance of the failure, the largest is asked for" {
  expect advice_for(List.filled(200, untestable) + [untested, tested(100_000_000, 1)])
    is :confirm(Trial { build: 200, runs: 1_000_000, .. })
}
