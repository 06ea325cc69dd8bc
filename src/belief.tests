import ./background { no_background }
import ./model
import ./samples {
  Flakiness, Sightings, SmallHistory, StdMath, builds_of, sighted, tested, untested, with_sightings,
}

fn chances(builds: [Build], background: Background = no_background) -> List<F64> {
  weigh(builds, background).starts.map(start => start.chance)
}

test "one pass makes a build less suspect, but not innocent" {
  // After one failure, a broken build passes with a chance of 2/5.
  [first, second] = chances([tested(1, 0), tested(0, 1)]) else panic("there are two starts")
  expect first.is_near(2.0 / 7.0, 1e-12)
  expect second.is_near(5.0 / 7.0, 1e-12)
}

test "a pass counts for less after a sighting than after a counted failure" {
  // With no counted failure, a broken build passes with a chance of 2/3.
  expect chances([tested(1, 0), sighted(untested)]).map(chance => chance.to_fixed(12))
    == ["0.400000000000", "0.600000000000"]
}

test "a pass counts for less when the bug is rare" {
  expect chances([tested(5, 0), tested(99, 1)])[0] > 0.48
  expect chances([tested(5, 0), tested(1, 99)])[0] < 1e-6
}

test "before any result, it's even odds that no build has the bug" {
  expect chances([untested, untested]).map(chance => chance.to_fixed(6))
    == ["0.250000", "0.250000", "0.500000"]
}

test "huge counts don't overflow" {
  expect chances([tested(300_000_000, 0), untested, tested(300_000_000, 300_000_000)])
    == [0.0, 0.5, 0.5]
}

test "a failure that may be background only shifts the odds" {
  // A sound build fails 10% of its runs, and a broken one is expected to fail 40%.
  background = Background { per_million: 100_000 }
  expect chances([tested(0, 1), untested], background).map(chance => (chance * 7.0).to_fixed(12))
    == ["4.000000000000", "1.000000000000", "2.000000000000"]
}

fn expect_modeled_odds(builds: [Build], background: Background) {
  belief = weigh(builds, background)
  worlds = model.worlds(builds, background)
  expect belief.starts.size == worlds[worlds.size - 1].start + 1
  for position, start in belief.starts {
    expected = worlds.filter(world => world.start == position).sum(world => world.chance)
    expect start.chance.is_near(expected, 1e-4)
  }

  expected_rate = if background.is_zero() {
    worlds.sum(world => world.chance * world.rate)
  } else {
    model.broken_rate(builds, worlds)
  }

  expect belief.failure_rate().is_near(expected_rate, 1e-4)
}

test "the odds match a model that tries each failure rate" (history: SmallHistory) {
  expect_modeled_odds(builds_of(history), no_background)
}

test "the odds match the model at any background rate" (history: SmallHistory, flakiness: Flakiness)
    with Libm = StdMath {} {
  expect_modeled_odds(builds_of(history), flakiness.background)
}

test "the odds match the model when there are sightings" (
  history: SmallHistory,
  sightings: Sightings,
  flakiness: Flakiness,
) with Libm = StdMath {} {
  builds = with_sightings(builds_of(history), sightings)
  expect_modeled_odds(builds, no_background)
  expect_modeled_odds(builds, flakiness.background)
}

test "sightings keep the odds among the starts that they leave, and never raise the rate" (
  history: SmallHistory,
  sightings: Sightings,
) with Libm = StdMath {} {
  builds = builds_of(history)
  before = weigh(builds, no_background)
  after = weigh(with_sightings(builds, sightings), no_background)
  share_left = before.starts[..after.starts.size].sum(start => start.chance)
  for position, start in after.starts {
    expect (start.chance * share_left / before.starts[position].chance).is_near(1.0, 1e-9)
  }

  expect after.failure_rate() <= before.failure_rate() + 1e-12
}

test "with a background rate, sightings change no odds at all" (
  history: SmallHistory,
  sightings: Sightings,
) with Libm = StdMath {} {
  builds = builds_of(history)
  background = each(Flakiness.least, Flakiness.most).background
  expect weigh(with_sightings(builds, sightings), background) == weigh(builds, background)
}
