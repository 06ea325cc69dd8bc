// Finds a build whose results contradict a verdict. The odds can't show that, since they suppose
// that all the builds on one side of the culprit fail equally often.
//
// A build's expected failures, E, are its share by runs of its side's failures. The arithmetic is
// in whole numbers, so that rounding never decides a limit or a tie.
import big { Integer }
import ./history { Build, Tally }
import ./suspects { Group }

// A build is out of line if its failures differ from E by more than this many failures, and by more
// than this many times √E.
const allowed_failures = 4
const allowed_deviations = 4

pub type Side = cleared | broken

// One build's results, and those of its whole side, which include them.
pub data Comparison { build: Size, side: Side, own: Tally, whole: Tally }

pub fn Comparison.others(self) -> Tally {
  Tally { passes: @whole.passes - @own.passes, failures: @whole.failures - @own.failures }
}

// Returns the build that's furthest out of line, or the older in a tie.
pub fn worst(builds: [Build], verdict: Group) -> Comparison? {
  claim (result is none) == every item in compare(builds, verdict) { not is_outlier(item) }
  claim if result is some(named) { is_worst(named, compare(builds, verdict)) }

  furthest_out(compare(builds, verdict))
}

// Compares each build with its side, oldest first. Of the builds that the verdict names, only the
// newest is on a side, since it doesn't say whether the others have the bug.
fn compare(builds: [Build], verdict: Group) -> List<Comparison> {
  claim result.size == verdict.first + builds.size - verdict.last
  claim every at, item in result {
    item.own == builds[item.build].tally
      and if at < verdict.first {
        item.build == at
          and item.side == :cleared
          and item.whole == history.total(builds[..verdict.first])
      } else {
        item.build == at - verdict.first + verdict.last
          and item.side == :broken
          and item.whole == history.total(builds[verdict.last..])
      }
  }

  compare_side(builds[..verdict.first], 0, :cleared)
    + compare_side(builds[verdict.last..], verdict.last, :broken)
}

fn compare_side(builds: [Build], oldest: Size, side: Side) -> List<Comparison> {
  whole = history.total(builds)
  List.filled_by(builds.size, at => Comparison {
    build: oldest + at,
    side,
    own: builds[at].tally,
    whole,
  })
}

fn furthest_out(all: [Comparison]) -> Comparison? {
  claim (result is none) == every item in all { not is_outlier(item) }
  claim if result is some(named) { is_worst(named, all) }

  var found: Size? = none
  for at, next in all {
    invariant if found is some(best) {
      best < at and is_worst_at(all, best, at)
    } else {
      every done in 0..at { not is_outlier(all[done]) }
    }

    if not next.is_out_of_line() { continue }
    if found is some(best) {
      if not next.is_further_out(all[best]) { continue }
      prove every done in 0..at {
        if is_outlier(all[done]) { is_further(next, all[done]) }
      } by {
        further_is_transitive(next, all[best], all[done])
      }
    }

    found = at
  }

  all[try found]
}

spec fn is_worst(named: Comparison, all: [Comparison]) -> Bool {
  any best in 0..all.size { all[best] == named and is_worst_at(all, best, all.size) }
}

// Of the first `count`, no other outlier is further out than this one, and no older one is as far.
spec fn is_worst_at(all: [Comparison], best: Int, count: Int) -> Bool {
  0 <= best < count <= all.size and is_outlier(all[best]) and every other in 0..count {
    if is_outlier(all[other]) {
      if other < best {
        is_further(all[best], all[other])
      } else {
        not is_further(all[other], all[best])
      }
    }
  }
}

// E, and the failures less E, are each given times the side's runs.
spec fn expected(item: Comparison) -> Int { item.own.runs() * item.whole.failures }

spec fn difference(item: Comparison) -> Int {
  item.own.failures * item.whole.runs() - expected(item)
}

// A build is out by √(square / scale) times √E.
spec fn square(item: Comparison) -> Int { difference(item) * difference(item) }

spec fn scale(item: Comparison) -> Int { expected(item) * item.whole.runs() }

// This states the limits itself, so that the proof fails if the code's are changed by mistake.
spec fn is_outlier(item: Comparison) -> Bool {
  max(difference(item), -difference(item)) > 4 * item.whole.runs()
    and square(item) > 16 * scale(item)
}

spec fn is_further(a: Comparison, b: Comparison) -> Bool {
  square(a) * scale(b) > square(b) * scale(a)
}

proof fn further_is_transitive(a: Comparison, b: Comparison, c: Comparison) {
  claim if is_outlier(c) and is_further(a, b) and not is_further(c, b) { is_further(a, c) }
}

// The second limit is compared in squares, to avoid the root.
fn Comparison.is_out_of_line(self) -> Bool {
  claim result == is_outlier(self)

  excess = @excess_times_runs()
  excess.abs() > allowed_failures * @whole.runs()
    and excess * excess > allowed_deviations * allowed_deviations * @expected_times_runs_squared()
}

// This build is out by more times √E than the other. The products may not fit in an i128.
fn Comparison.is_further_out(self, other: Comparison) -> Bool {
  claim result == is_further(self, other)

  ours = @squared_excess().mul(Integer.from_i128(other.expected_times_runs_squared()))
  theirs = other.squared_excess().mul(Integer.from_i128(@expected_times_runs_squared()))
  ours.compare(theirs) > 0
}

fn Comparison.squared_excess(self) -> Integer {
  Integer.from_i128(@excess_times_runs() * @excess_times_runs())
}

// The failures less E, times the side's runs.
fn Comparison.excess_times_runs(self) -> i128 {
  i128(@own.failures) * @whole.runs() - i128(@own.runs()) * @whole.failures
}

// E, times the square of the side's runs.
fn Comparison.expected_times_runs_squared(self) -> i128 {
  i128(@own.runs()) * @whole.failures * @whole.runs()
}
