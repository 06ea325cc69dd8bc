// Finds a build whose results contradict a verdict. The odds can't show that, since they suppose
// that all the builds on one side of the culprit fail equally often.
//
// A build's expected failures, E, are its share by runs of its side's failures. The arithmetic is
// in whole numbers, so that rounding never decides a limit or a tie.
import big { Integer }
import ./history { Build, Tally }
import ./suspects { Group }

pub type Side = cleared | broken

// One build's results, and those of its whole side, which include them.
pub data Comparison { build: Size, side: Side, own: Tally, whole: Tally }

pub fn Comparison.others(self) -> Tally {
  Tally { passes: @whole.passes - @own.passes, failures: @whole.failures - @own.failures }
}

// Returns the build that's furthest out of line, or the older in a tie.
pub fn worst(builds: [Build], verdict: Group) -> Comparison? {
  cleared = history.total(builds[..verdict.first])
  broken = history.total(builds[verdict.last..])
  var found: Comparison? = none
  for position, build in builds {
    // The verdict doesn't say whether these have the bug.
    if verdict.first <= position < verdict.last { continue }

    (side, whole) = if position < verdict.first {
      (Side.cleared, cleared)
    } else {
      (Side.broken, broken)
    }

    next = Comparison { build: position, side, own: build.tally, whole }
    if not next.is_out_of_line() { continue }
    if found is some(older) and not next.is_further_out(older) { continue }
    found = next
  }

  found
}

// The failures differ from E by more than 4, and by more than 4√E.
fn Comparison.is_out_of_line(self) -> Bool {
  @excess().abs() > 4 * @whole.runs() and @excess() * @excess() > 16 * @variance()
}

// This build is out by more times √E than the other. The products may not fit in an i128.
fn Comparison.is_further_out(self, other: Comparison) -> Bool {
  ours = Integer.from_i128(@excess() * @excess()).mul(Integer.from_i128(other.variance()))
  theirs = Integer.from_i128(other.excess() * other.excess()).mul(Integer.from_i128(@variance()))
  ours.compare(theirs) > 0
}

// The failures less E, times the side's runs.
fn Comparison.excess(self) -> i128 {
  i128(@own.failures) * @whole.runs() - i128(@own.runs()) * @whole.failures
}

// E, times the square of the side's runs.
fn Comparison.variance(self) -> i128 { i128(@own.runs()) * @whole.failures * @whole.runs() }
