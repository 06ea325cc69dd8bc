const sample = """
  # Results may come before the builds that they name.
  fail c
  run 30s
  switch 5m
  switch b 1h30m
  switch a b 0s
  background 2.5%

  build a Fix   bug #12
  build b
  \tbuild c
  untestable b
  pass a 3
  pass a
  fail a 0
  pass c 2
  """

test "every kind of line is read" {
  hunt = parse(sample)
  expect hunt.labels.map(label => "{label.name}:{label.description}")
    == ["a:Fix bug #12", "b:", "c:"]
  expect hunt.builds == [
    Build { tally: Tally { passes: 4 } },
    Build { is_testable: false },
    Build { tally: Tally { passes: 2, failures: 1 } },
  ]
  var expected = Costs { run: 30s, any_switch: 5m }
  expected.switches[Route { from: none, to: 1 }] = 90m
  expected.switches[Route { from: 0, to: 1 }] = 0s
  expect hunt.costs == expected
  expect hunt.background.per_million == 25_000
  expect hunt.find_build("c") == 2
  expect hunt.find_build("d") is none
}

test "Windows line endings are read" { expect parse(sample.replace("\n", "\r\n")) == parse(sample) }

test "every build on an untestable line is marked, however many it names" {
  hunt = parse("""
    untestable f b b
    run 1s
    switch 1s
    build a
    build b
    build c
    build d
    build e
    build f
    build g
    # untestable a
    untestable c d e g
    """)
  expect hunt.builds.map(build => build.is_testable) == [true] + List.filled(6, false)
}

test "a sighting may stand anywhere, name an untestable build and be repeated, and isn't a run" {
  hunt = parse("seen b\n{sample}\nseen c\n# seen a")
  expect hunt.builds.map(build => build.has_sighting) == [false, true, true]
  expect hunt.builds.map(build => Build { ..build, has_sighting: false }) == parse(sample).builds
  expect parse("{sample}\nseen c\nseen b\nseen c") == hunt
}

test "a line of spaces is skipped, whatever kind they are" {
  expect parse(sample + "\n \t\u{c}\r\n\u{a0}\n") == parse(sample)
}

// The problem with a file that has two builds and then these lines.
fn problem_after_builds(lines: Str) -> Text {
  _ = parse("build a\nbuild b\n{lines}") catch e {
    return if e.line_number is some(number) { "{number}: {e.message}" } else { e.message }
  }

  "none"
}

test problem_after_builds {
  "run 1s\nswitch 0s"                            => "none"
  "switch 0s"                                    => "there has to be a line of the form run TIME"
  "run 1s\nswitch a 1s"                          => "there has to be a line of the form switch TIME"
  "build a"                                      => "3: there's already a build named a"
  "build"                                        => "3: expected build NAME [DESCRIPTION]"
  "untestable"                                   => "3: expected untestable BUILD..."
  "fail"                                         => "3: expected fail BUILD [COUNT]"
  "seen"                                         => "3: expected seen BUILD"
  "seen a 3"                                     => "3: expected seen BUILD"
  "seen a b"                                     => "3: expected seen BUILD"
  "seen c"                                       => "3: there's no build named c"
  "run 1m 30s"                                   => "3: expected run TIME"
  "switch"                                       => "3: expected switch [[FROM] TO] TIME"
  "passed a"                                     => "3: expected build, untestable, pass, fail, seen, run, switch or background"
  "pass a 1 2"                                   => "3: expected pass BUILD [COUNT]"
  "\n# note\nfail c"                             => "5: there's no build named c"
  "untestable a c"                               => "3: there's no build named c"
  "pass a -1"                                    => "3: -1 isn't a count from 0 to 1,000,000,000"
  "fail a 1000000001"                            => "3: 1000000001 isn't a count from 0 to 1,000,000,000"
  "pass a 1000000000\nfail b"                    => "4: there are more than 1,000,000,000 runs in all"
  "run 1s\nswitch 0s\npass a 1000000000\nseen b" => "none"
  "run 0s"                                       => "3: a run has to take some time"
  "run 30"                                       => "3: 30 isn't a time, such as 45s or 1h30m"
  "switch -1s"                                   => "3: -1s isn't a time, such as 45s or 1h30m"
  "run 1s\nrun 2s"                               => "4: the time of a run is already given"
  "switch 1s\nswitch 2s"                         => "4: the time of a switch is already given"
  "switch a b 1s\nswitch a b 2s"                 => "4: the time of this switch is already given"
  "switch a a 1s"                                => "3: a switch needs two different builds"
  "background"                                   => "3: expected background PERCENT%"
  "background 0.02"                              => "3: 0.02 isn't a rate from 0% to 50% with up to four decimals, such as 2.5%"
  "background 2 %"                               => "3: 2 % isn't a rate from 0% to 50% with up to four decimals, such as 2.5%"
  "background 0%\nbackground 0%"                 => "4: the background rate is already given"
}

expect parse("run 1s\nswitch 1s") fails Invalid { line_number: none, .. }

expect parse("build a\nrun 1s\nswitch 1s") == parse("build a\nrun 1s\nswitch 1s\nbackground 0%")

fn per_million(word: Str) -> Int? { Int((try parse_background(word)).per_million) }

test per_million {
  "0%"                         => 0
  "0.0000%"                    => 0
  "0.0001%"                    => 1
  "0.05%"                      => 500
  "2%"                         => 20_000
  "12.345%"                    => 123_450
  "50%"                        => 500_000
  "50.0000%"                   => 500_000
  "00000000000000000000002.5%" => 25_000
}

test "any other background rate is refused" {
  word = each(
    "2",
    "%",
    ".5%",
    "2.%",
    "2.00000%",
    "50.0001%",
    "51%",
    "-0%",
    "+2%",
    "1e1%",
    "2,5%",
    "2%%",
    "1.2.3%",
    "1.-2%",
    "1_0%",
    "nan%",
    "٢%",
    "1.é%",
    "18446744073709551618%",
  )
  expect parse_background(word) is none
}
