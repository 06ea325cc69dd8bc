import ./model
import ./samples { SmallHistory, builds_of, tested, untestable, untested }

const some_costs = Costs { run: 1s, any_switch: 10s }

fn advice_for(builds: [Build], confidence: F64 = 0.95) -> Advice {
  advise(builds, belief.weigh(builds), some_costs, none, confidence)
}

fn verdict(first: Size, last: Size) -> Advice { :verdict(Group { first, last }) }

test "a culprit is named once it's as likely as was asked" {
  builds = [untested, tested(30, 0), tested(6, 3), untested]
  expect advice_for(builds) == verdict(2, 2)
  expect advice_for(builds, 0.999) is :explore(_)
}

test "a single pass doesn't clear a build, even if the bug has shown on every other run" {
  expect advice_for([tested(1, 0), tested(0, 1000)]) is :confirm(Trial { build: 0, .. })
  expect advice_for([tested(2, 0), tested(0, 1000)]) == verdict(1, 1)
}

test "a group isn't named just because it's large" {
  gap = List.filled(200, untestable)
  expect advice_for([untested] + gap + [tested(0, 1)]) is :confirm(Trial { build: 0, .. })
  expect advice_for(gap + [untested, tested(0, 1)]) is :confirm(Trial { build: 200, .. })
}

test "suspects that can't be separated are named together, without further trials" {
  expect advice_for([tested(50, 0), untestable, untestable, tested(3, 3)]) == verdict(1, 3)
  expect advice_for([untestable, untestable]) == verdict(0, 2)
}

test "a failure in the oldest build settles it" {
  expect advice_for([tested(0, 1), untested]) == verdict(0, 0)
}

test "no build is blamed for a bug that has never been seen" {
  expect advice_for([tested(1_000_000, 0), untested]) is :explore([Trial { build: 1, .. }])
  expect advice_for([untested, tested(1000, 0)]) == verdict(2, 2)
}

test "the advice follows the model's odds, and lists the best trial first" (history: SmallHistory) {
  builds = builds_of(history)
  match advice_for(builds) {
    :verdict(group) => {
      inside = model.worlds(builds).filter(world => group.first <= world.start <= group.last)
      expect inside.sum(world => world.chance) > 0.949
    }
    :confirm(_) => {}
    :explore(best) => {
      candidates = trials.best_of_each(builds, belief.weigh(builds), some_costs, none)
      expect candidates.all(other => other.bits_per_second() <= best[0].bits_per_second())
      expect best.map(trial => -trial.bits_per_second()).is_sorted()
      expect best.size <= 3
    }
  }
}

test "at the highest confidence, the advice still aims at the last doubt" {
  expect advice_for([untested, tested(13, 0), tested(5, 10)], 0.999999)
    is :explore([Trial { build: 1, .. }, ..])
}
