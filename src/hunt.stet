// Reads the file in which a developer keeps the builds, the costs and the results of one hunt.
// README.md describes its lines. Only the order of the `build` lines matters.
part hunt_meaning

import time
import ./background { Background, PerMillion, no_background }
import ./costs { Costs, Route, RunTime, SwitchTime }
import ./history { Build, Entry, Tally }

pub data Label { name: Text, description: Text }

pub data Hunt { labels: List<Label>, builds: List<Build>, costs: Costs, background: Background }
  where labels.size == builds.size and builds.size > 0

pub fn Hunt.find_build(self, name: Str) -> Size? { @labels.find_where(label => label.name == name) }

// What's wrong with the file. The line number is none if something is missing from all of it.
pub data Invalid { line_number: Int?, message: Text }

// What's wrong with a line, before its number is known.
data BadLine { message: Text }

// What the lines have said so far.
type Draft {
  labels: List<Label> = [],
  positions: Map<Text, Size> = Map(),
  untestable: Set<Size> = Set(),
  sighted: Set<Size> = Set(),
  entries: List<Entry> = [],
  total_runs: Int = 0,
  run: RunTime? = none,
  any_switch: SwitchTime? = none,
  switches: Map<Route, SwitchTime> = Map(),
  background: Background? = none,
}
  // Each name leads to its own build.
  claim every position, label in @labels { @positions.get(label.name) == position }
  claim every name, position in @positions {
    position < @labels.size and @labels[position].name == name
  }

pub fn parse(text: Str) -> Hunt {
  // The builds are those of the `build` lines, in order.
  claim if succeeds { has_labels(text.lines(), result.labels) }

  // A build is untestable exactly if some `untestable` line names it.
  claim if succeeds {
    every position, label in result.labels {
      result.builds[position].is_testable == not is_marked(text.lines(), label.name)
    }
  }

  // A build has a sighting exactly if some `seen` line names it.
  claim if succeeds {
    every position, label in result.labels {
      result.builds[position].has_sighting == is_sighted(text.lines(), label.name)
    }
  }

  // Each `pass` and `fail` line is counted once, for the build that it names.
  claim if succeeds {
    every position, label in result.labels {
      result.builds[position].tally.passes == total(text.lines(), "pass", label.name)
        and result.builds[position].tally.failures == total(text.lines(), "fail", label.name)
    }
  }

  // The times are those that the lines give, and no others.
  claim if succeeds {
    every task: Task, length: Duration {
      (time_in(result.costs, task) == length) == is_timed(text.lines(), result.labels, task, length)
    }
  }

  // The background rate is the one that a line gives, or 0% if none does.
  claim if succeeds {
    (result.background.per_million == 0 or has_background(text.lines(), result.background))
      and every rate: Background {
        if has_background(text.lines(), rate) { result.background == rate }
      }
  }

  lines = text.lines()
  var draft = Draft {}

  // The builds are read first, so that any other line can name one that's further down.
  for index, line in lines {
    invariant has_labels(lines[..index], draft.labels)

    draft.read_build(words_of(line)) catch e { fail e.at(index) }
  }

  for index, line in lines {
    invariant every position, label in draft.labels {
      draft.untestable.has(position) == is_marked(lines[..index], label.name)
    }

    invariant every position, label in draft.labels {
      draft.sighted.has(position) == is_sighted(lines[..index], label.name)
    }

    invariant every position, label in draft.labels {
      draft.passes_on(position) == total(lines[..index], "pass", label.name)
        and draft.failures_on(position) == total(lines[..index], "fail", label.name)
    }

    invariant every task: Task, length: Duration {
      (draft.time_of(task) == length) == is_timed(lines[..index], draft.labels, task, length)
    }

    invariant every rate: Background {
      (draft.background == rate) == has_background(lines[..index], rate)
    }

    draft.read_fact(words_of(line)) catch e { fail e.at(index) }
  }

  draft.finish()
}

// A line that's blank or a comment has no words.
fn words_of(line: Str) -> List<Str> {
  if line.is_blank() or line.trim_start().starts_with("#") { [] } else { line.words().list() }
}

fn BadLine.at(self, index: Size) -> Invalid {
  Invalid { line_number: index + 1, message: @message }
}

fn Draft.read_build(edit self, words: [Str]) {
  ["build", name, ..] = words else return
  if @positions.has(name) {
    fail BadLine { message: "there's already a build named {name}" }
  }

  @positions[name] = @labels.size
  @labels.push(label_of(words))
}

fn label_of(words: [Str]) -> Label { Label { name: words[1], description: words[2..].join(" ") } }

fn Draft.read_fact(edit self, words: [Str]) {
  claim if succeeds {
    every position, label in @labels {
      @untestable.has(position) == ((old @untestable).has(position) or marks(words, label.name))
    }
  }

  claim if succeeds {
    every position, label in @labels {
      @sighted.has(position) == ((old @sighted).has(position) or sights(words, label.name))
    }
  }

  claim if succeeds {
    every position, label in @labels {
      @passes_on(position) == (old self).passes_on(position) + count_on(words, "pass", label.name)
    }
  }

  claim if succeeds {
    every position, label in @labels {
      @failures_on(position)
        == (old self).failures_on(position) + count_on(words, "fail", label.name)
    }
  }

  claim if succeeds {
    every task: Task, length: Duration {
      (@time_of(task) == length)
        == ((old self).time_of(task) == length or gives_time(words, @labels, task, length))
    }
  }

  claim if succeeds {
    every rate: Background {
      (@background == rate) == (old @background == rate or gives_background(words, rate))
    }
  }

  match words {
    [] | ["build", _, ..] => {}
    ["untestable", _, ..] => for name in words[1..] { @untestable.add(@position(name)) }
    ["pass", name] => @record(name, Tally { passes: 1 })
    ["pass", name, count] => @record(name, Tally { passes: parse_count(count) })
    ["fail", name] => @record(name, Tally { failures: 1 })
    ["fail", name, count] => @record(name, Tally { failures: parse_count(count) })
    ["seen", name] => { @sighted.add(@position(name)) }
    ["run", length] => @set_run(length)
    ["switch", length] => @set_any_switch(length)
    ["switch", to, length] => @set_switch(Route { from: none, to: @position(to) }, length)
    ["switch", from, to, length] =>
      @set_switch(Route { from: @position(from), to: @position(to) }, length)
    ["background", value] => @set_background(value)
    ["background", _, _, ..] => fail bad_background(words[1..].join(" "))
    else => fail BadLine { message: "expected {usage(words[0])}" }
  }
}

table usage(keyword: Str) -> Str {
  "build"      => "build NAME [DESCRIPTION]"
  "untestable" => "untestable BUILD..."
  "pass"       => "pass BUILD [COUNT]"
  "fail"       => "fail BUILD [COUNT]"
  "seen"       => "seen BUILD"
  "run"        => "run TIME"
  "switch"     => "switch [[FROM] TO] TIME"
  "background" => "background PERCENT%"
  else         => "build, untestable, pass, fail, seen, run, switch or background"
}

fn Draft.position(self, name: Str) -> Size {
  @positions.get(name) else fail BadLine { message: "there's no build named {name}" }
}

fn Draft.record(edit self, name: Str, tally: Tally) {
  if tally.runs() > history.max_runs - @total_runs {
    fail BadLine { message: "there are more than {history.max_runs.with_commas()} runs in all" }
  }

  @entries.push(Entry { build: @position(name), tally })
  @total_runs += tally.runs()
}

// A time can't be given twice, since the order of the lines would then choose between them.
fn Draft.set_run(edit self, length: Str) {
  if @run is not none {
    fail BadLine { message: "the time of a run is already given" }
  }

  @run = RunTime.of(parse_time(length)) else fail BadLine { message: "a run has to take some time" }
}

fn Draft.set_any_switch(edit self, length: Str) {
  if @any_switch is not none {
    fail BadLine { message: "the time of a switch is already given" }
  }

  @any_switch = parse_time(length)
}

fn Draft.set_switch(edit self, route: Route, length: Str) {
  if route.from == route.to {
    fail BadLine { message: "a switch needs two different builds" }
  }

  if @switches.has(route) {
    fail BadLine { message: "the time of this switch is already given" }
  }

  @switches[route] = parse_time(length)
}

fn Draft.set_background(edit self, value: Str) {
  rate = parse_background(value) else fail bad_background(value)
  if @background is not none {
    fail BadLine { message: "the background rate is already given" }
  }

  @background = rate
}

fn bad_background(value: Str) -> BadLine {
  BadLine { message: "{value} isn't a rate from 0% to 50% with up to four decimals, such as 2.5%" }
}

fn parse_background(word: Str) -> Background? {
  (whole, fraction) = (try word.strip_suffix("%")).cut('.')
  decimals = fraction else "0"
  if whole.is_empty() or not (1 <= decimals.size <= 4) { return none }
  per_million = try "{whole}{decimals.pad_end(4, '0')}".parse_digits(10)
  Background { per_million: try PerMillion.of(per_million) }
}

fn parse_count(word: Str) -> Size {
  if word.parse_digits(10) is some(count) and count <= history.max_runs { return count }
  fail BadLine { message: "{word} isn't a count from 0 to {history.max_runs.with_commas()}" }
}

fn parse_time(word: Str) -> Duration {
  if time.parse_duration(word) is some(length) and length >= 0s { return length }
  fail BadLine { message: "{word} isn't a time, such as 45s or 1h30m" }
}

fn Draft.finish(take self) -> Hunt {
  if @labels.is_empty() { fail missing("build NAME") }
  run = @run else fail missing("run TIME")
  any_switch = @any_switch else fail missing("switch TIME")

  var builds = List<Build>()
  for position, tally in history.add_up(@entries, @labels.size) {
    is_testable = not @untestable.has(position)
    builds.push(Build { is_testable, tally, has_sighting: @sighted.has(position) })
  }

  Hunt {
    labels: @labels,
    builds,
    costs: Costs { run, any_switch, switches: @switches },
    background: @background else no_background,
  }
}

fn missing(form: Str) -> Invalid {
  Invalid { line_number: none, message: "there has to be a line of the form {form}" }
}
