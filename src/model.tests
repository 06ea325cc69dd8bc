// A slow model of the odds. It tries thousands of failure rates one by one, and uses neither the C
// library nor any formula of the program's.
import ./history { Build }

// One way that things could be, and its chance.
pub data World { start: Int, rate: F64, chance: F64 }

const rate_count = 2000

pub fn worlds(builds: [Build]) -> List<World> {
  var found = List<World>()
  for start in 0..=builds.size {
    for step in 0..rate_count {
      // The prior makes the square root of the rate uniform.
      rate = ((F64(step) + 0.5) / F64(rate_count)).powi(2)
      var chance = if start == builds.size { 0.5 } else { 0.5 / F64(builds.size) }
      for position, build in builds {
        fails_at = if position >= start { rate } else { 0.0 }
        chance *= fails_at.powi(build.tally.failures) * (1.0 - fails_at).powi(build.tally.passes)
      }

      if chance > 0.0 { found.push(World { start, rate, chance }) }
    }
  }

  total = found.sum(world => world.chance)
  found.map(world => World { ..world, chance: world.chance / total })
}
