// Short ways to write a history or a hunt in a test.
import ./background { Background, no_background }
import ./history { Build, Tally }
import ./libm { Libm }

pub const untested = Build {}
pub const untestable = Build { is_testable: false }

pub fn tested(passes: Size, failures: Size) -> Build { Build { tally: Tally { passes, failures } } }

pub fn sighted(build: Build) -> Build { Build { ..build, has_sighting: true } }

// A build that gave its results while it could still be tested.
pub fn lost(build: Build) -> Build { Build { ..build, is_testable: false } }

// A hunt's file, which has the builds b0 and up, the two times, and then these lines.
pub fn hunt_file(
  build_count: Size,
  lines: Str,
  run: Duration = 30s,
  switch: Duration = 5m,
) -> Text {
  builds = List.filled_by(build_count, at => "build b{at}\n").join("")
  "{builds}run {run}\nswitch {switch}\n{lines}"
}

// A history that's small enough for a slow model. Most builds have no failure, so that many starts
// stay possible.
pub type SmallHistory = List<SmallBuild> where 1 <= it.size <= 7
pub data SmallBuild { is_testable: Bool, passes: FewPasses, outcome: Outcome }
pub type FewPasses = Int where 0 <= it <= 40

pub table Outcome | failures: Size {
  quiet           | 0
  also_quiet      | 0
  quiet_again     | 0
  failed_once     | 1
  failed_often    | 6
}

pub fn builds_of(history: SmallHistory) -> List<Build> {
  history.map(small => {
    Build { ..tested(small.passes, small.outcome.failures), is_testable: small.is_testable }
  })
}

// Each number picks a build to have a sighting.
pub type Sightings = List<u8> where 1 <= it.size <= 3

pub fn with_sightings(take builds: List<Build>, sightings: Sightings) -> List<Build> {
  for number in sightings { builds[Int(number) % builds.size].has_sighting = true }
  builds
}

// The background rates for a generated test to choose from.
pub table Flakiness | background: Background {
  steady            | no_background
  least             | Background { per_million: 1 }
  slight            | Background { per_million: 1000 }
  usual             | Background { per_million: 20_000 }
  heavy             | Background { per_million: 125_000 }
  most              | Background { per_million: 500_000 }
}

// A test's calls to the C library go to another process, which is too slow for a lot of advice.
pub data StdMath {}

pub StdMath is Libm {
  fn lgamma(self, x: F64) -> F64 { x.ln_gamma() }
  fn log1p(self, x: F64) -> F64 { x.log1p() }
  fn exp(self, x: F64) -> F64 { x.exp() }
}
