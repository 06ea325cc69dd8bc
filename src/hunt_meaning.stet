// What the lines of a file say, for the claims in hunt.stet.
part of hunt

spec fn build_lines(lines: [Str]) -> [Str] { lines.filter(line => is_build(words_of(line))) }

spec fn is_build(words: [Str]) -> Bool { words.size >= 2 and words[0] == "build" }

spec fn has_labels(lines: [Str], labels: [Label]) -> Bool {
  labels == build_lines(lines).map(line => label_of(words_of(line)))
}

spec fn is_marked(lines: [Str], name: Str) -> Bool {
  lines.any(line => marks(words_of(line), name))
}

spec fn marks(words: [Str], name: Str) -> Bool {
  words.size > 0 and words[0] == "untestable" and any at in 1..words.size { words[at] == name }
}

// How many passes or failures the lines record for a build. `keyword` says which.
spec fn total(lines: [Str], keyword: Str, name: Str) -> Int {
  lines.sum(line => count_on(words_of(line), keyword, name))
}

spec fn count_on(words: [Str], keyword: Str, name: Str) -> Int {
  if words.size < 2 or words[0] != keyword or words[1] != name { return 0 }
  if words.size == 2 { 1 } else { words[2].parse_digits(10) else 0 }
}

spec fn Draft.passes_on(self, build: Int) -> Int {
  @entries.sum(entry => history.passes_on(build, entry))
}

spec fn Draft.failures_on(self, build: Int) -> Int {
  @entries.sum(entry => history.failures_on(build, entry))
}
