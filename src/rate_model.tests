import ./background { no_background }

test "a sound build fails at the background rate" {
  forecast = sound_forecast(Background { per_million: 100_000 }, 3)
  expect forecast.failure_chance.is_near(1.0 - 0.729, 1e-15)
  expect forecast.mean_runs.is_near(1.0 + 0.9 + 0.81, 1e-14)
  expect sound_forecast(no_background, 3) == Forecast { failure_chance: 0.0, mean_runs: 3.0 }
}
