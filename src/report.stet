// Puts advice into words.
import printf
import unicode
import ./advice { Advice }
import ./belief { Belief }
import ./history { Tally }
import ./hunt { Hunt }
import ./outliers
import ./suspects { Group }
import ./trials { Trial }

const max_groups_shown = 5

const confirming_note =
  "One answer is likely enough, but it can't be named without more results from this build.\n"

pub fn render(hunt: Hunt, belief: Belief, advice: Advice) -> Text {
  // The first line names the build and the runs of the trial that was chosen, or the culprit.
  claim if advice is :confirm(trial) { asks_for(result, hunt, trial) }
  claim if advice is :explore(best) { asks_for(result, hunt, best[0]) }
  claim if advice is :verdict(group) and group.first == group.last < hunt.builds.size {
    result.starts_with(
      "Likely culprit ({verdict_chance(hunt, belief, group)}): {build_name(hunt, group.first)}"
    )
  }

  // Any warning comes directly after the verdict, and the rest follows as it would without one.
  claim if advice is :verdict(group) {
    result.starts_with("{verdict(hunt, belief, group)}{warning(hunt, group)}\n")
  }

  // A verdict never hides a failure on a build that it clears. Its last line counts all of them.
  claim if advice is :verdict(group)
      and any position in 0..group.first { hunt.builds[position].tally.failures > 0 } {
    result.ends_with(background_line(history.total(hunt.builds[..group.first])))
  }

  // Nor does it hide a sighting on one. The line that names those is last, or just before that one.
  claim if advice is :verdict(group)
      and any position in 0..group.first { hunt.builds[position].has_sighting } {
    sightings = sightings_line(sighted_before(hunt, group.first))
    result.ends_with(sightings)
      or result.ends_with(sightings + background_line(history.total(hunt.builds[..group.first])))
  }

  match advice {
    :verdict(group) => verdict_report(hunt, belief, group)
    :confirm(trial) => trial_report(hunt, belief, [trial], confirming_note)
    :explore(best) => trial_report(hunt, belief, best, "")
  }
}

fn verdict_report(hunt: Hunt, belief: Belief, group: Group) -> Text {
  var text = "{verdict(hunt, belief, group)}{warning(hunt, group)}\n{rate_line(hunt, belief)}"
  sighted = sighted_before(hunt, group.first)
  if not sighted.is_empty() { text += sightings_line(sighted) }
  cleared = history.total(hunt.builds[..group.first])
  if cleared.failures > 0 { text += background_line(cleared) }
  text
}

// Asks for the first of these trials, and follows that line with the note.
fn trial_report(hunt: Hunt, belief: Belief, best: [Trial], note: Str) -> Text {
  "{next_trial(hunt, best[0])}{note}\n"
    + "{trial_table(hunt, best)}\n{suspect_table(hunt, belief)}\n{rate_line(hunt, belief)}"
}

// The names of the builds before this start that have a sighting, oldest first.
fn sighted_before(hunt: Hunt, start: Size) -> List<Text> {
  claim every position in 0..start {
    if hunt.builds[position].has_sighting { result.has(build_name(hunt, position)) }
  }

  var names = List<Text>()
  for position in 0..start {
    if hunt.builds[position].has_sighting { names.push(build_name(hunt, position)) }
  }

  names
}

fn sightings_line(names: [Text]) -> Text {
  noun = if names.size == 1 { "failure" } else { "failures" }
  "Put down to the background: the {noun} seen on {names.join(", ")}.\n"
}

fn background_line(cleared: Tally) -> Text {
  "Put down to the background: {cleared.failures.with_noun("failure")}"
    + " in {cleared.runs().with_commas()} runs of cleared builds.\n"
}

spec fn asks_for(text: Str, hunt: Hunt, trial: Trial) -> Bool {
  name = printf.replace_control_chars(hunt.labels[trial.build].name)
  if trial.runs == 1 {
    text.starts_with("Next: test {name} once.")
  } else {
    text.starts_with("Next: test {name} up to {trial.runs} times")
  }
}

fn verdict_chance(hunt: Hunt, belief: Belief, group: Group) -> Text {
  if suspects.is_only_group(hunt.builds, belief.background, group) { return "100%" }
  percent(belief.chance_of(group))
}

fn verdict(hunt: Hunt, belief: Belief, group: Group) -> Text {
  chance = verdict_chance(hunt, belief, group)
  if group.first == hunt.builds.size { return "Likely no build has the bug ({chance}).\n" }
  if group.first == group.last {
    return "Likely culprit ({chance}): {describe_start(hunt, group.first)}\n"
  }

  var rows = List<List<Text>>()
  for start in group.first..=group.last {
    rows.push(["", percent(belief.starts[start].chance), describe_start(hunt, start)])
  }

  "Likely one of these ({chance}), which no available test can separate:\n"
    + unicode.format_table(rows, [:left, :right])
}

fn warning(hunt: Hunt, group: Group) -> Text {
  claim if outliers.worst(hunt.builds, group) is some(named) {
    result.starts_with("Warning: {build_name(hunt, named.build)} failed ")
  } else {
    result == ""
  }

  outlier = outliers.worst(hunt.builds, group) else return ""
  "Warning: {build_name(hunt, outlier.build)} failed {failures_of_runs(outlier.own)} runs,"
    + " but the other {outlier.side.name} builds failed {failures_of_runs(outlier.others())}."
    + " This verdict may be wrong.\n"
}

fn failures_of_runs(tally: Tally) -> Text {
  "{tally.failures.with_commas()} of {tally.runs().with_commas()}"
}

fn next_trial(hunt: Hunt, trial: Trial) -> Text {
  name = build_name(hunt, trial.build)
  if trial.runs == 1 { return "Next: test {name} once.\n" }
  "Next: test {name} up to {trial.runs} times, and stop if it fails.\n"
}

fn trial_table(hunt: Hunt, best: [Trial]) -> Text {
  var rows: List<List<Text>> = [["", "build", "runs", "time", "may fail", "bits gained"]]
  for trial in best {
    rows.push([
      "",
      build_name(hunt, trial.build),
      "{trial.runs}",
      rough_time(trial.seconds),
      percent(trial.failure_chance),
      trial.bits.to_fixed(3),
    ])
  }

  "Best trials for the time:\n"
    + unicode.format_table(rows, [:left, :left, :right, :right, :right, :right])
}

fn suspect_table(hunt: Hunt, belief: Belief) -> Text {
  ranked = belief.rank(suspects.groups(hunt.builds, belief.background))
  var rows = List<List<Text>>()
  for group in ranked.first_items(max_groups_shown) {
    rows.push(["", percent(belief.chance_of(group)), describe_group(hunt, group)])
  }

  others = ranked[rows.size..]
  if not others.is_empty() {
    count = others.sum(group => group.last - group.first + 1)
    chance = others.sum(group => belief.chance_of(group))
    rows.push(["", percent(chance), "({count.with_noun("other", "others")})"])
  }

  "Suspects:\n" + unicode.format_table(rows, [:left, :right])
}

fn rate_line(hunt: Hunt, belief: Belief) -> Text {
  if history.first_failure(hunt.builds) is none {
    return "No failure has been recorded, so the bug may just be rare.\n"
  }

  if history.total(hunt.builds).failures == 0 {
    return "A failure was seen, but no counted run has failed yet.\n"
  }

  // That chance can be exactly a half, and a plain `>` would leave the line to rounding error.
  if belief.starts.get(hunt.builds.size) is some(no_bug)
      and belief.is_likelier(no_bug.chance, 0.5) {
    return "The failures so far may all be background.\n"
  }

  rate = belief.failure_rate()
  ending = if belief.background.is_zero() { "" } else { ", counting the background" }
  if rate >= 0.5 {
    return "A broken build fails about {(rate * 100.0).to_fixed(0)}% of its runs{ending}.\n"
  }

  "A broken build fails about 1 run in {(1.0 / rate).to_fixed(0)}{ending}.\n"
}

fn describe_group(hunt: Hunt, group: Group) -> Text {
  if group.first == group.last { return describe_start(hunt, group.first) }
  first = start_name(hunt, group.first)
  if group.last == hunt.labels.size {
    return "{first} or later, or no build at all: no available test can separate these"
  }

  span = "{first} to {start_name(hunt, group.last)}"
  "{span}: {group.last - group.first + 1} suspects that no available test can separate"
}

fn describe_start(hunt: Hunt, start: Size) -> Text {
  name = start_name(hunt, start)
  if start == hunt.labels.size or hunt.labels[start].description.is_empty() { return name }
  "{name} {printf.replace_control_chars(hunt.labels[start].description)}"
}

// If the oldest build has the bug, nothing shows that it was the first to.
fn start_name(hunt: Hunt, start: Size) -> Text {
  if start == hunt.labels.size { return "(no build has the bug)" }
  if start == 0 { "{build_name(hunt, 0)} (or earlier)" } else { build_name(hunt, start) }
}

fn build_name(hunt: Hunt, build: Size) -> Text {
  printf.replace_control_chars(hunt.labels[build].name)
}

// This never rounds to 0% or 100%, which would read as proof.
fn percent(chance: F64) -> Text {
  if chance < 0.001 { return "<0.1%" }
  if chance > 0.999 { return ">99.9%" }
  "{(chance * 100.0).to_fixed(1)}%"
}

fn rough_time(seconds: F64) -> Text {
  if seconds < 0.1 { return "<0.1s" }
  if seconds < 60.0 { return "{seconds.to_fixed(1)}s" }
  if seconds < 3600.0 { return "{(seconds / 60.0).to_fixed(1)}m" }
  "{(seconds / 3600.0).to_fixed(1)}h"
}
