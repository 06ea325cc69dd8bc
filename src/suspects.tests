import ./background { no_background }
import ./samples { Flakiness, lost, sighted, tested, untestable, untested }

fn spans(builds: [Build], background: Background = no_background) -> List<(Int, Int)> {
  groups(builds, background).map(group => (Int(group.first), Int(group.last)))
}

test "with no failure, it may be that no build has the bug" {
  expect spans([untested, tested(1000, 0)]) == [(0, 0), (1, 1), (2, 2)]
}

test "a failure rules out every later start" {
  expect spans([untested, tested(9, 1), untested, tested(0, 1)]) == [(0, 0), (1, 1)]
}

test "untestable builds are grouped with the next build that can be tested" {
  expect spans([untested, untestable, untestable, untested, tested(0, 1)])
    == [(0, 0), (1, 3), (4, 4)]
  expect spans([untested, untestable]) == [(0, 0), (1, 2)]
  expect spans([untestable, untestable]) == [(0, 2)]
}

test "a failure still counts after its build has become untestable" {
  expect spans([untested, untestable, lost(tested(0, 1)), untested]) == [(0, 0), (1, 2)]
}

test "with a background rate, a failure rules nothing out, and separates nothing" {
  expect spans([tested(0, 1000), untested], Flakiness.least.background) == [(0, 0), (1, 1), (2, 2)]
  expect spans([untested, untestable, lost(tested(0, 1)), untested], Flakiness.least.background)
    == [(0, 0), (1, 3), (4, 4)]
}

test "a sighting rules out what a failure would, and the oldest of either kind decides" {
  expect spans([untested, sighted(tested(9, 0)), untested, tested(0, 1)]) == [(0, 0), (1, 1)]
  expect spans([untested, tested(0, 1), untested, sighted(untested)]) == [(0, 0), (1, 1)]
  expect spans([untested, sighted(untestable), sighted(untested)]) == [(0, 0), (1, 1)]
  expect spans([sighted(untested), untested], Flakiness.least.background)
    == [(0, 0), (1, 1), (2, 2)]
}
