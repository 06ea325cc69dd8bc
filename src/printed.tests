// Reads back what the command prints for a random hunt, and compares every name and figure in it
// with the slow model's. Nothing here calls the code that works out or words the advice.
import ./history { Build }
import ./model { World }
import ./random_hunts { SmallHunt, names }
import ./trials { Trial }

pub type Answer = verdict | confirm | explore

// Starts that no test can tell apart, and their chance.
data Suspects { starts: List<Int>, chance: F64 }

// The model's odds may be off by this much.
const model_error = 2e-4

pub fn expect_as_modeled(hunt: SmallHunt, output: Str) -> Answer {
  worlds = model.worlds(hunt.builds, hunt.background)
  groups = groups_of(hunt.builds, worlds)
  leader = groups.max_by(group => group.chance) else panic("some start is possible")
  lacking = build_without_results(hunt, leader)
  sections = output.split_text("\n\n").map(section => section.lines())
  ending = sections[sections.size - 1]
  expect_rate(hunt, worlds, ending[0])

  if output.starts_with("Likely") {
    expect sections.size == 2
    expect leader.chance > hunt.confidence / 100.0 - model_error
    expect groups.size == 1 or lacking is none
    warning = warning_lines(hunt.builds, leader.starts[0], leader.starts[leader.starts.size - 1])
    verdict_end = sections[0].size - warning.size
    expect sections[0][verdict_end..].join("\n") == warning.join("\n")
    expect_verdict(hunt, worlds, leader, groups.size == 1, sections[0][..verdict_end])
    cleared = hunt.builds[..leader.starts[0]]
    expect ending[1..].join("\n") == "{sightings_put_down(cleared)}\n{put_down(cleared)}".trim()
    return :verdict
  }

  expect sections.size == 4 and ending.size == 1 and groups.size > 1
  expect_suspects(hunt, groups, sections[2])
  rows = read_trials(hunt, worlds, sections[1])
  expect sections[0][0] == next_line(rows[0])

  if sections[0].size == 1 {
    prospects = model.every_prospect(hunt.builds, worlds)
    switches = List.filled_by(hunt.builds.size, build => switch_to(hunt, build))
    expect leader.chance < hunt.confidence / 100.0 + model_error
    model.expect_best_trials(hunt.builds, prospects, switches, rows)
    return :explore
  }

  // The build that lacks results is the only one on offer.
  expect sections[0][1].starts_with("One answer is likely enough")
  expect leader.chance > hunt.confidence / 100.0 - model_error
  expect rows.size == 1 and rows[0].build == lacking
  expect_confirming_size(hunt, worlds, leader, rows[0])
  :confirm
}

// A build before the answer is asked for the passes that it lacks. One inside it is asked for the
// smallest batch that has half of the answer's chance of failing, or else the largest.
fn expect_confirming_size(hunt: SmallHunt, worlds: [World], answer: Suspects, trial: Trial) {
  if not answer.starts.has(trial.build) {
    expect trial.runs == 2 - hunt.builds[trial.build].tally.passes
    return
  }

  half = answer.chance / 2.0
  expect model.batch_sizes().has(trial.runs)
  expect trial.failure_chance > half - model_error or trial.runs == 1_000_000
  for runs in model.batch_sizes().filter(size => size < trial.runs) {
    expect model.prospect(hunt.builds, worlds, trial.build, runs).failure_chance
      < half + model_error
  }
}

fn groups_of(builds: [Build], worlds: [World]) -> List<Suspects> {
  starts = List.filled_by(worlds[worlds.size - 1].start + 1, start => Int(start))
  starts
    .chunks_by(start => builds[..start].count(build => build.is_testable))
    .map(alike => Suspects { starts: alike, chance: chance_of(worlds, alike) })
}

fn chance_of(worlds: [World], starts: [Int]) -> F64 {
  worlds.sum(world => if starts.has(world.start) { world.chance } else { 0.0 })
}

// A group needs a failure of its own, or two with a background rate, and then two passes just
// before it. A sighting is one failure.
fn build_without_results(hunt: SmallHunt, group: Suspects) -> Int? {
  builds = hunt.builds
  newest = group.starts[group.starts.size - 1]
  failures = builds.get(newest).map(build => build.tally.failures + Int(build.has_sighting))
  if failures == 0 { return newest }
  if failures == 1 and hunt.background.per_million > 0 { return newest }
  before = group.starts[0] - 1
  if builds.get(before) is some(build) and build.tally.passes < 2 { before } else { none }
}

// In runs, as the model counts it.
fn switch_to(hunt: SmallHunt, build: Int) -> Int {
  if hunt.current == build { return 0 }
  if hunt.current is some(from) and hunt.switches_between.get((from, build)) is some(runs) {
    return runs
  }

  hunt.switches_to.get(build) else hunt.any_switch
}

fn expect_verdict(hunt: SmallHunt, worlds: [World], group: Suspects, is_sure: Bool, lines: [Str]) {
  (_, some(rest)) = lines[0].cut('(') else panic("a verdict has a chance")
  (chance, _) = rest.cut(')')
  if is_sure { expect chance == "100%" } else { expect_chance(chance, group.chance) }

  if group.starts == [hunt.builds.size] {
    expect lines == ["Likely no build has the bug ({chance})."]
  } else if group.starts is [start] {
    expect lines == ["Likely culprit ({chance}): {described(hunt, start)}"]
  } else {
    expect lines[0] == "Likely one of these ({chance}), which no available test can separate:"
    expect lines.size == 1 + group.starts.size
    for at, start in group.starts {
      [share, words] = cells(lines[at + 1]) else panic("a suspect's row has two cells")
      expect words == described(hunt, start)
      expect_chance(share, chance_of(worlds, [start]))
    }
  }
}

// The square of how many times √E a build is out by is `above / below`.
data Warning { line: Text, above: i128, below: i128 }

// The warning, if there is one, for a verdict that names the starts from `oldest` to `newest`.
pub fn warning_lines(builds: [Build], oldest: Int, newest: Int) -> List<Text> {
  var found = List<Warning>()
  for position, build in builds {
    if oldest <= position < newest { continue }
    (word, side) = if position < oldest {
      ("cleared", builds[..oldest])
    } else {
      ("broken", builds[newest..])
    }

    failures = build.tally.failures
    runs = failures + build.tally.passes
    side_failures = side.sum(it => it.tally.failures)
    side_runs = side_failures + side.sum(it => it.tally.passes)

    // These two are fractions over side_runs.
    expected = runs * side_failures
    difference = (failures * side_runs - expected).abs()
    if difference <= 4 * side_runs or difference.pow(2) <= 16 * expected * side_runs { continue }
    line =
      "Warning: {names[position]} failed {failures.with_commas()} of {runs.with_commas()} runs,"
        + " but the other {word} builds failed {(side_failures - failures).with_commas()}"
        + " of {(side_runs - runs).with_commas()}. This verdict may be wrong."
    found.push(Warning { line, above: difference.pow(2), below: expected * side_runs })
  }

  found
    .filter(one => found.all(other => one.above * other.below >= other.above * one.below))
    .first_items(1)
    .map(worst => worst.line)
}

fn expect_suspects(hunt: SmallHunt, groups: [Suspects], lines: [Str]) {
  expect lines[0] == "Suspects:"
  expect lines.size == 1 + min(groups.size, 6)
  var left = copy groups
  for line in lines[1..].first_items(5) {
    [chance, words] = cells(line) else panic("a suspect's row has two cells")
    at = left.find_where(group => summary(hunt, group) == words) else panic("not a group: {words}")
    shown = left.remove(at)
    expect_chance(chance, shown.chance)
    expect left.all(other => other.chance < shown.chance + model_error)
  }

  if left.is_empty() { return }
  [rest, others] = cells(lines[6]) else panic("the last row has two cells")
  count = left.sum(group => group.starts.size)
  expect others == if count == 1 { "(1 other)" } else { "({count} others)" }
  expect_chance(rest, left.sum(group => group.chance))
}

// Returns the table's rows, once their figures are checked.
fn read_trials(hunt: SmallHunt, worlds: [World], lines: [Str]) -> List<Trial> {
  expect lines[0] == "Best trials for the time:"
  expect cells(lines[1]) == ["build", "runs", "time", "may fail", "bits gained"]
  var rows = List<Trial>()
  for line in lines[2..] {
    [name, count, time, chance, bits] = cells(line) else panic("a trial's row has five cells")
    build = names.find_where(it => it == name) else panic("not a build: {name}")
    runs = count.to_int() else panic("not a count: {count}")
    expect hunt.builds[build].is_testable

    expected = model.prospect(hunt.builds, worlds, build, runs)
    seconds = (F64(switch_to(hunt, build)) + expected.mean_runs) * F64(hunt.run_ms) / 1000.0
    unit = if time.ends_with("h") { 3600.0 } else if time.ends_with("m") { 60.0 } else { 1.0 }
    expect number(time[..time.size - 1]).is_near(seconds / unit, 0.05 + seconds / unit * 1e-3)
    expect_chance(chance, expected.failure_chance)
    expect number(bits).is_near(expected.bits, 0.0005 + model_error)
    rows.push(Trial {
      build,
      runs,
      failure_chance: expected.failure_chance,
      bits: expected.bits,
      seconds,
    })
  }

  rows
}

fn next_line(trial: Trial) -> Text {
  if trial.runs == 1 { return "Next: test {names[trial.build]} once." }
  "Next: test {names[trial.build]} up to {trial.runs} times, and stop if it fails."
}

fn sightings_put_down(cleared: [Build]) -> Text {
  var sighted = List<Text>()
  for position, build in cleared {
    if build.has_sighting { sighted.push(names[position]) }
  }

  match sighted {
    [] => ""
    [name] => "Put down to the background: the failure seen on {name}."
    else => "Put down to the background: the failures seen on {sighted.join(", ")}."
  }
}

fn put_down(cleared: [Build]) -> Text {
  failures = cleared.sum(build => build.tally.failures)
  if failures == 0 { return "" }
  runs = failures + cleared.sum(build => build.tally.passes)
  count = if failures == 1 { "1 failure" } else { "{failures} failures" }
  "Put down to the background: {count} in {runs.with_commas()} runs of cleared builds."
}

fn expect_rate(hunt: SmallHunt, worlds: [World], line: Str) {
  if hunt.builds.all(build => build.tally.failures == 0) {
    if hunt.builds.any(build => build.has_sighting) {
      expect line == "A failure was seen, but no counted run has failed yet."
    } else {
      expect line == "No failure has been recorded, so the bug may just be rare."
    }

    return
  }

  no_bug = chance_of(worlds, [hunt.builds.size])
  if line == "The failures so far may all be background." {
    expect no_bug > 0.5 - model_error
    return
  }

  expect no_bug < 0.5 + model_error
  rate = model.broken_rate(hunt.builds, worlds)
  ending = if hunt.background.per_million > 0 { ", counting the background." } else { "." }
  words = line.strip_prefix("A broken build fails about ") else panic("not a rate: {line}")
  if words.strip_suffix("% of its runs{ending}") is some(share) {
    expect rate > 0.5 - model_error
    expect number(share).is_near(rate * 100.0, 0.5 + model_error * 100.0)
  } else {
    runs = words.strip_prefix("1 run in ")?.strip_suffix(ending) else panic("not a rate: {line}")
    expect rate < 0.5 + model_error
    expect number(runs).is_near(1.0 / rate, 0.5 + 1e-3 / rate)
  }
}

fn expect_chance(printed: Str, chance: F64) {
  match printed {
    "<0.1%" => expect chance < 0.001 + model_error
    ">99.9%" => expect chance > 0.999 - model_error
    else => {
      percent = number(printed.strip_suffix("%") else panic("not a chance: {printed}"))
      expect 0.1 <= percent <= 99.9
      expect (percent / 100.0).is_near(chance, 0.0005 + model_error)
    }
  }
}

fn summary(hunt: SmallHunt, group: Suspects) -> Text {
  oldest = group.starts[0]
  newest = group.starts[group.starts.size - 1]
  if oldest == newest { return described(hunt, oldest) }
  if newest == hunt.builds.size {
    return "{named(oldest)} or later, or no build at all: no available test can separate these"
  }

  "{named(oldest)} to {named(newest)}: {group.starts.size} suspects"
    + " that no available test can separate"
}

fn described(hunt: SmallHunt, start: Int) -> Text {
  if start == hunt.builds.size { return "(no build has the bug)" }
  named(start) + random_hunts.description(start)
}

fn named(build: Int) -> Text {
  if build == 0 { "{names[0]} (or earlier)" } else { names[build] }
}

fn cells(line: Str) -> List<Str> {
  line.split_text("  ").map(cell => cell.trim()).filter(cell => not cell.is_empty())
}

fn number(text: Str) -> F64 { text.to_float() else panic("not a number: {text}") }
