// Short ways to write a history in a test.
import ./background { Background }
import ./history { Build, Tally }
import ./libm { Libm }

pub const untested = Build {}
pub const untestable = Build { is_testable: false }

pub fn tested(passes: Size, failures: Size) -> Build { Build { tally: Tally { passes, failures } } }

pub fn sighted(build: Build) -> Build { Build { ..build, has_sighting: true } }

// A history that's small enough for a slow model. Most builds have no failure, so that many starts
// stay possible.
pub type SmallHistory = List<SmallBuild> where 1 <= it.size <= 7
pub data SmallBuild { is_testable: Bool, passes: FewPasses, outcome: Outcome }
pub type FewPasses = Int where 0 <= it <= 40

pub table Outcome | failures: Size {
  quiet           | 0
  also_quiet      | 0
  quiet_again     | 0
  failed_once     | 1
  failed_often    | 6
}

pub fn builds_of(history: SmallHistory) -> List<Build> {
  history.map(small => {
    Build { ..tested(small.passes, small.outcome.failures), is_testable: small.is_testable }
  })
}

// Each number picks a build to have a sighting.
pub type Sightings = List<u8> where 1 <= it.size <= 3

pub fn with_sightings(take builds: List<Build>, sightings: Sightings) -> List<Build> {
  for number in sightings { builds[Int(number) % builds.size].has_sighting = true }
  builds
}

pub table Flakiness | per_million: Int {
  steady            | 0
  least             | 1
  slight            | 1000
  usual             | 20_000
  heavy             | 125_000
  most              | 500_000
}

pub fn Flakiness.background(self) -> Background { Background { per_million: @per_million } }

// A test's calls to the C library go to another process, which is too slow for a lot of advice.
pub data StdMath {}

pub StdMath is Libm {
  fn lgamma(self, x: F64) -> F64 { x.ln_gamma() }
  fn log1p(self, x: F64) -> F64 { x.log1p() }
  fn exp(self, x: F64) -> F64 { x.exp() }
}
