// Random hunts that are small enough for the slow model, and the many ways to write one in a file.
import random { Rng }
import ./background { Background, no_background }
import ./history { Build, Tally }

// The names aren't sorted, and some differ only by their case or their ending.
pub const names: List<Text> = [
  "v10", "v1", "V1", "z", "pass", "7", "a.b", "v100", "é", "m", "k", "c",
]

// The switching times are counted in runs, as the model's are.
pub data SmallHunt {
  builds: List<Build>,
  run_ms: Int,
  any_switch: Int,
  switches_to: Map<Int, Int>,
  switches_between: Map<(Int, Int), Int>,
  current: Int?,
  confidence: F64,
  background: Background = no_background,
}

fn pick(edit rng: Rng, choices: [Int]) -> Int { choices[rng.below(choices.size)] }

pub type Kind = plain | flaky | sighted

pub fn draw(edit rng: Rng, kind: Kind) -> SmallHunt {
  match kind {
    :plain => draw_plain(edit rng)
    :flaky => draw_flaky(edit rng)
    :sighted => draw_sighted(edit rng)
  }
}

// This has no background rate and no sighting.
fn draw_plain(edit rng: Rng) -> SmallHunt {
  count = 1 + rng.below(names.size)
  culprit = rng.below(count + 1)

  // Hunts with few results or many untestable builds are the ones that need confirming.
  most_passes = pick(edit rng, [1, 2, 6, 40])
  untestable_percent = pick(edit rng, [0, 25, 25, 70])
  var builds = List<Build>()
  for position in 0..count {
    passes = if rng.below(2) == 0 { rng.below(most_passes + 1) } else { 0 }
    failures = if position >= culprit { pick(edit rng, [0, 0, 1, 6]) } else { 0 }
    is_testable = rng.below(100) >= untestable_percent
    builds.push(Build { is_testable, tally: Tally { passes, failures } })
  }

  current: Int? = if rng.below(3) > 0 { rng.below(count) } else { none }
  times = [0, 1, 4, 15, 60, 3600]
  var switches_to = Map<Int, Int>(), switches_between = Map<(Int, Int), Int>()
  for to in 0..count {
    if rng.below(4) == 0 { switches_to[to] = pick(edit rng, times) }
    for from in 0..count {
      if from != to and rng.below(5) == 0 { switches_between[(from, to)] = pick(edit rng, times) }
    }
  }

  SmallHunt {
    builds,
    run_ms: pick(edit rng, [250, 30_000]),
    any_switch: pick(edit rng, times),
    switches_to,
    switches_between,
    current,
    confidence: F64(pick(edit rng, [51, 60, 80, 95, 99])),
  }
}

// This has a background rate, and stray failures on any build.
fn draw_flaky(edit rng: Rng) -> SmallHunt {
  var hunt = draw_plain(edit rng)
  per_million = pick(edit rng, [100, 1000, 5001, 20_000, 100_000, 500_000])
  hunt.background = Background { per_million }
  for edit build in hunt.builds {
    if rng.below(5) == 0 {
      build.tally.failures += pick(edit rng, [1, 1, 2])
      build.tally.passes += rng.below(60)
    }
  }

  hunt
}

// This has at least one sighting, on any build. Half of these hunts have a background rate.
fn draw_sighted(edit rng: Rng) -> SmallHunt {
  var hunt = if rng.below(2) == 0 { draw_plain(edit rng) } else { draw_flaky(edit rng) }
  for _ in 0..pick(edit rng, [1, 1, 3]) {
    build = rng.below(hunt.builds.size)
    hunt.builds[build].has_sighting = true
  }

  hunt
}

pub fn SmallHunt.options(self) -> Text {
  current = if @current is some(build) { " --current {names[build]}" } else { "" }
  "--confidence {@confidence}{current}"
}

// Every other build has a description.
pub fn description(build: Int) -> Text {
  if build % 2 == 0 { " Change #{build}" } else { "" }
}

// Writes the lines in a random order, apart from keeping the builds in theirs.
pub fn SmallHunt.file(self, edit rng: Rng) -> Text {
  var lines = @time_lines() + @untestable_lines(edit rng) + ["", "# fail {names[0]}"]
  rate = @background.per_million
  if rate > 0 {
    lines.push("background {rate / 10_000}.{(rate % 10_000).zero_pad(4)}%")
  }

  for position, build in @builds {
    lines.append(result_lines("pass {names[position]}", build.tally.passes, edit rng))
    lines.append(result_lines("fail {names[position]}", build.tally.failures, edit rng))
    if build.has_sighting {
      lines.grow_by(pick(edit rng, [1, 2]), "seen {names[position]}")
    }
  }

  rng.shuffle(edit lines)
  var at = 0
  for build in 0..@builds.size {
    at += rng.below((lines.size - at) / 2 + 1)
    lines.insert(at, "build {names[build]}{description(build)}")
    at += 1
  }

  lines.join("\n")
}

fn SmallHunt.time_lines(self) -> List<Text> {
  var lines: List<Text> = ["run {@run_ms}ms", "switch {@any_switch * @run_ms}ms"]
  for to, runs in @switches_to { lines.push("switch {names[to]} {runs * @run_ms}ms") }
  for (from, to), runs in @switches_between {
    lines.push("switch {names[from]} {names[to]} {runs * @run_ms}ms")
  }

  lines
}

// A line may name many builds, and a build may be named twice.
fn SmallHunt.untestable_lines(self, edit rng: Rng) -> List<Text> {
  var marked = List<Text>()
  for position, build in @builds {
    if not build.is_testable { marked.grow_by(pick(edit rng, [1, 1, 2]), names[position]) }
  }

  rng.shuffle(edit marked)
  marked.chunks(1 + rng.below(6)).map(some_names => "untestable {some_names.join(" ")}")
}

// Splits a count among several lines.
fn result_lines(opening: Str, count: Int, edit rng: Rng) -> List<Text> {
  var lines = List<Text>(), left = count
  while left > 0 {
    share = rng.below(left + 1)
    lines.push(if share == 1 { opening } else { "{opening} {share}" })
    left -= share
  }

  lines
}
