// The ordered builds, and what has been seen on each. A build is known by its position, from 0 for
// the oldest.

// The most runs that a history may have in all. Far beyond this, a float can't hold the effect of
// one more run, and the advice would be rounding error.
pub const max_runs = 1_000_000_000

pub data Tally { passes: Size = 0, failures: Size = 0 }

pub fn Tally.runs(self) -> Int { @passes + @failures }

// A sighting is a failure that was reported without the runs around it, so it isn't in the tally.
pub data Build { is_testable: Bool = true, tally: Tally = Tally {}, has_sighting: Bool = false }

// How many times the build is known to have failed. This says nothing about how often it fails.
pub fn Build.known_failures(self) -> Int { @tally.failures + Int(@has_sighting) }

// One line of results, as the developer entered it.
pub data Entry { build: Size, tally: Tally }

// Adds up the entries for each build. Nothing after this sees the entries, or so their order.
pub fn add_up(entries: [Entry], build_count: Size) -> List<Tally> {
  require every entry in entries { entry.build < build_count }
  require entries.sum(entry => entry.tally.runs()) <= max_runs

  // Every result is counted once, for its own build.
  claim result.size == build_count
  claim every build in 0..build_count {
    result[build].passes == entries.sum(entry => entry_passes(build, entry))
      and result[build].failures == entries.sum(entry => entry_failures(build, entry))
  }

  var tallies = List.filled(build_count, Tally {})
  for entry in entries {
    tallies[entry.build].passes += entry.tally.passes
    tallies[entry.build].failures += entry.tally.failures
  }

  tallies
}

// What one entry adds to a build's passes and failures.
pub spec fn entry_passes(build: Int, entry: Entry) -> Int {
  if entry.build == build { entry.tally.passes } else { 0 }
}

pub spec fn entry_failures(build: Int, entry: Entry) -> Int {
  if entry.build == build { entry.tally.failures } else { 0 }
}

// All the results on these builds.
pub fn total(builds: [Build]) -> Tally {
  claim result.failures == builds.sum(build => build.tally.failures)
  claim result.runs() == builds.sum(build => build.tally.runs())

  Tally {
    passes: builds.sum(build => build.tally.passes),
    failures: builds.sum(build => build.tally.failures),
  }
}

// The oldest build that has failed, in a counted run or a sighting.
pub fn first_failure(builds: [Build]) -> Size? {
  builds.find_where(build => build.known_failures() > 0)
}
