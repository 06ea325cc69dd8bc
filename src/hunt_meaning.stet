// What the lines of a file say, for the claims in hunt.stet.
part of hunt

spec fn build_lines(lines: [Str]) -> [Str] { lines.filter(line => is_build(words_of(line))) }

spec fn is_build(words: [Str]) -> Bool { words.size >= 2 and words[0] == "build" }

spec fn has_labels(lines: [Str], labels: [Label]) -> Bool {
  labels == build_lines(lines).map(line => label_of(words_of(line)))
}

spec fn is_marked(lines: [Str], name: Str) -> Bool {
  lines.any(line => marks(words_of(line), name))
}

spec fn marks(words: [Str], name: Str) -> Bool {
  words.size > 0 and words[0] == "untestable" and any at in 1..words.size { words[at] == name }
}

spec fn is_sighted(lines: [Str], name: Str) -> Bool {
  lines.any(line => sights(words_of(line), name))
}

spec fn sights(words: [Str], name: Str) -> Bool { words is ["seen", build] and build == name }

// How many passes or failures the lines record for a build. `keyword` says which.
spec fn total(lines: [Str], keyword: Str, name: Str) -> Int {
  lines.sum(line => count_on(words_of(line), keyword, name))
}

spec fn count_on(words: [Str], keyword: Str, name: Str) -> Int {
  if words.size < 2 or words[0] != keyword or words[1] != name { return 0 }
  if words.size == 2 { 1 } else { words[2].parse_digits(10) else 0 }
}

spec fn Draft.passes_on(self, build: Int) -> Int {
  @entries.sum(entry => history.entry_passes(build, entry))
}

spec fn Draft.failures_on(self, build: Int) -> Int {
  @entries.sum(entry => history.entry_failures(build, entry))
}

// Something that a line can give a time for.
type Task = run | any_switch | switch(Route)

spec fn is_timed(lines: [Str], labels: [Label], task: Task, length: Duration) -> Bool {
  lines.any(line => gives_time(words_of(line), labels, task, length))
}

spec fn gives_time(words: [Str], labels: [Label], task: Task, length: Duration) -> Bool {
  is_about(words, labels, task) and time.parse_duration(words[words.size - 1]) == length
}

spec fn is_about(words: [Str], labels: [Label], task: Task) -> Bool {
  match task {
    :run => words is ["run", _]
    :any_switch => words is ["switch", _]
    :switch(route) => if route.from is some(origin) {
      words is ["switch", from, to, _]
        and is_named(labels, origin, from)
        and is_named(labels, route.to, to)
    } else {
      words is ["switch", to, _] and is_named(labels, route.to, to)
    }
  }
}

spec fn is_named(labels: [Label], build: Size, name: Str) -> Bool {
  build < labels.size and labels[build].name == name
}

spec fn time_in(costs: Costs, task: Task) -> Duration? {
  match task {
    :run => costs.run
    :any_switch => costs.any_switch
    :switch(route) => costs.switches.get(route)
  }
}

spec fn Draft.time_of(self, task: Task) -> Duration? {
  match task {
    :run => @run
    :any_switch => @any_switch
    :switch(route) => @switches.get(route)
  }
}

spec fn has_background(lines: [Str], rate: Background) -> Bool {
  lines.any(line => gives_background(words_of(line), rate))
}

spec fn gives_background(words: [Str], rate: Background) -> Bool {
  words is ["background", value] and parse_background(value) == rate
}

// Only the order of the `build` lines matters. The advice is worked out from the Hunt alone.
pub proof fn order_of_lines_is_ignored(a: Str, b: Str) {
  require is_permutation(a.lines(), b.lines())
  require build_lines(a.lines()) == build_lines(b.lines())

  claim if parse(a) returns first and parse(b) returns second { first == second }

  if parse(a) returns first and parse(b) returns second {
    prove every position in 0..first.labels.size {
      first.builds[position] == second.builds[position]
    } by {
      same_facts(a.lines(), b.lines(), first.labels[position].name)
    }

    prove first.builds == second.builds
    prove first.background == second.background

    prove every task: Task { time_in(first.costs, task) == time_in(second.costs, task) } by {
      if time_in(first.costs, task) is some(length) {
        same_times(a.lines(), b.lines(), first.labels, task, length)
      }
    }

    prove time_in(first.costs, :run) == time_in(second.costs, :run)
    prove time_in(first.costs, :any_switch) == time_in(second.costs, :any_switch)
    prove every route: Route {
      first.costs.switches.get(route) == second.costs.switches.get(route)
    } by {
      prove time_in(first.costs, :switch(route)) == time_in(second.costs, :switch(route))
    }
  }
}

proof fn same_facts(a: [Str], b: [Str], name: Str) {
  require is_permutation(a, b)

  claim is_marked(a, name) == is_marked(b, name)
  claim is_sighted(a, name) == is_sighted(b, name)
  claim total(a, "pass", name) == total(b, "pass", name)
  claim total(a, "fail", name) == total(b, "fail", name)
}

proof fn same_times(a: [Str], b: [Str], labels: [Label], task: Task, length: Duration) {
  require is_permutation(a, b)

  claim is_timed(a, labels, task, length) == is_timed(b, labels, task, length)
}
