// A slow model of the odds. It tries thousands of failure rates one by one, and uses neither the C
// library nor any formula of the program's.
import ./background { Background, no_background }
import ./history { Build }
import ./trials { Trial }

// One way that things could be, and its chance. `rate` is a broken build's, from both causes.
pub data World { start: Int, rate: F64, sound_rate: F64, chance: F64 }

const rate_count = 2000

pub fn worlds(builds: [Build], background: Background = no_background) -> List<World> {
  sound_rate = F64(background.per_million) / 1_000_000.0
  var found = List<World>()
  for start in 0..=builds.size {
    for step in 0..rate_count {
      // The prior makes the square root of the bug's own rate uniform.
      own_rate = ((F64(step) + 0.5) / F64(rate_count)).powi(2)
      rate = sound_rate + (1.0 - sound_rate) * own_rate
      var chance = if start == builds.size { 0.5 } else { 0.5 / F64(builds.size) }
      for position, build in builds {
        fails_at = if position >= start { rate } else { sound_rate }
        chance *= fails_at.powi(build.tally.failures) * (1.0 - fails_at).powi(build.tally.passes)

        // A sighting only shows that the build can fail.
        if build.has_sighting and fails_at == 0.0 { chance = 0.0 }
      }

      if chance > 0.0 or sound_rate > 0.0 { found.push(World { start, rate, sound_rate, chance }) }
    }
  }

  total = found.sum(world => world.chance)
  found.map(world => World { ..world, chance: world.chance / total })
}

// A broken build's expected rate, supposing that there is one.
pub fn broken_rate(builds: [Build], possible: [World]) -> F64 {
  broken = possible.filter(world => world.start < builds.size)
  broken.sum(world => world.chance * world.rate) / broken.sum(world => world.chance)
}

pub data Prospect { failure_chance: F64, bits: F64, mean_runs: F64 }

// What comes of running a build until it fails, up to `runs` times. The bits are the doubt about
// the culprit now, less the doubt that's expected afterward.
pub fn prospect(builds: [Build], possible: [World], build: Int, runs: Int) -> Prospect {
  // Starts can be told apart if they have different numbers of testable builds before them.
  kinds = List.filled_by(builds.size + 1, start => builds[..start].count(it => it.is_testable))
  var now = List.filled(kinds.size, 0.0), mean_runs = 0.0
  var if_failed = copy now, if_passed = copy now
  for world in possible {
    rate = if world.start <= build { world.rate } else { world.sound_rate }
    all_pass = (1.0 - rate).powi(runs)
    mean_runs += world.chance * if rate > 0.0 { (1.0 - all_pass) / rate } else { F64(runs) }
    now[kinds[world.start]] += world.chance
    if_passed[kinds[world.start]] += world.chance * all_pass
    if_failed[kinds[world.start]] += world.chance * (1.0 - all_pass)
  }

  bits = weighted_doubt(now) - weighted_doubt(if_failed) - weighted_doubt(if_passed)
  Prospect { failure_chance: if_failed.sum(), bits, mean_runs }
}

// The entropy of these weights once they're scaled to add up to 1, times their total.
fn weighted_doubt(weights: [F64]) -> F64 {
  total = weights.sum()
  weights.sum(weight => if weight > 0.0 { -weight * (weight / total).log2() } else { 0.0 })
}

// A batch has 1, 2, 3 or 5 times a power of ten runs, up to a million.
pub fn batch_sizes() -> List<Int> {
  List
    .filled_by(7, power => 10.pow(power))
    .flat_map(scale => [1, 2, 3, 5].map(digit => digit * scale))
    .filter(runs => runs <= 1_000_000)
}

// Bits per second, if a run takes a second.
pub fn Prospect.efficiency(self, switch_seconds: Int) -> F64 {
  @bits / (F64(switch_seconds) + @mean_runs)
}

// The figures for every batch on each build, by its number of runs.
pub fn every_prospect(builds: [Build], possible: [World]) -> List<Map<Int, Prospect>> {
  List.filled_by(builds.size, build => {
    Map.of(batch_sizes(), runs => (runs, prospect(builds, possible, build, runs)))
  })
}

// The model's figures are right to about a part in a thousand.
pub fn is_about_at_least(value: F64, least: F64) -> Bool { value * 1.001 + 1e-9 >= least }

// Checks the choice of rows against `every_prospect`.
pub fn expect_best_trials(
  builds: [Build],
  prospects: [Map<Int, Prospect>],
  switch_seconds: [Int],
  rows: [Trial],
) {
  var worths = Map<Size, F64>()
  for position, build in builds {
    if not build.is_testable { continue }
    efficiencies = prospects[position].map((_, batch) => batch.efficiency(switch_seconds[position]))
    worths[position] = efficiencies.max() else panic("there's always a batch")
  }

  // No batch on any build beats a trial that pays for a switch. One that doesn't pay has at least
  // four fifths of the best pace.
  next = rows[0]
  pace = prospects[next.build][next.runs].efficiency(switch_seconds[next.build])
  share = if switch_seconds[next.build] > 0 { 1.0 } else { 0.8 }
  for _, worth in worths { expect is_about_at_least(pace, worth * share) }

  // Each row has the best build of those that are left, and is worth over half of the first.
  half = worths[next.build] / 2.0
  for row in rows {
    worth = worths.swap_remove(row.build) else panic("a row's build is testable, and shown once")
    expect is_about_at_least(worth, half)
    for _, other in worths { expect is_about_at_least(worth, other) }
  }

  // No such build is left out while there's room for it.
  expect rows.size <= 3
  if rows.size < 3 {
    for _, worth in worths { expect is_about_at_least(half, worth) }
  }
}
