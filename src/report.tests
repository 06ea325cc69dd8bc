import random { Rng }
import ./background { Background, no_background }
import ./hunt
import ./libm { Libm }
import ./printed
import ./random_hunts
import ./samples { StdMath, hunt_file }

fn hunt_with(lines: Str) -> Hunt { hunt.parse("run 1s\nswitch 1s\nbuild a\nbuild b\n{lines}") }

fn verdict_on(lines: Str, first: Size, last: Size) -> Text {
  input = hunt_with(lines)
  render(input, belief.weigh(input.builds, no_background), :verdict(Group { first, last }))
    .lines()[0]
}

// The second case never comes from `advise`, whose verdicts leave out no later start.
test verdict_on {
  "fail a", 0, 0                 => "Likely culprit (100%): a (or earlier)"
  "fail b", 0, 0                 => "Likely culprit (50.0%): a (or earlier)"
  "pass a 999\nfail b 999", 1, 1 => "Likely culprit (>99.9%): b"
  "pass b 1000000000", 2, 2      => "Likely no build has the bug (>99.9%)."
  "untestable a\nfail b", 0, 1   => "Likely one of these (100%), which no available test can separate:"
}

fn rate_after(failures: Size, passes: Size) -> Text {
  input = hunt_with("fail a {failures}\npass a {passes}")
  rate_line(input, belief.weigh(input.builds, no_background))
}

// The wording changes at a half.
test rate_after {
  499, 499 => "A broken build fails about 1 run in 2.\n"
  500, 499 => "A broken build fails about 50% of its runs.\n"
  1, 0     => "A broken build fails about 60% of its runs.\n"
  1, 2999  => "A broken build fails about 1 run in 2001.\n"
  1000, 0  => "A broken build fails about 100% of its runs.\n"
}

fn flaky_rate(percent: Int, lines: Str) -> Text {
  input = hunt_with(lines)
  rate_line(input, belief.weigh(input.builds, Background { per_million: percent * 10_000 })).trim()
}

// In the last case, "no build has the bug" is only over 50% together with b.
test flaky_rate {
  2, "pass b 1000"                   => "No failure has been recorded, so the bug may just be rare."
  2, "pass b 49\nfail b"             => "The failures so far may all be background."
  2, "seen a\npass b 1000"           => "A failure was seen, but no counted run has failed yet."
  2, "seen b\npass b 49\nfail b"     => "The failures so far may all be background."
  2, "pass b 784\nfail b 216"        => "A broken build fails about 1 run in 5, counting the background."
  50, "fail b"                       => "A broken build fails about 70% of its runs, counting the background."
  10, "untestable b\nfail a\npass a" => "A broken build fails about 1 run in 2, counting the background."
}

test "failures aren't put down to the background when that's exactly even odds" {
  // Each of b0 to b4 explains these results 16/15 as well as no bug does, and b5 2/3 as well.
  input = hunt.parse(hunt_file(6, "background 25%\nfail b4\npass b5"))
  odds = belief.weigh(input.builds, input.background)
  expect odds.starts[6].chance.is_near(0.5, 1e-13)
  expect rate_line(input, odds).starts_with("A broken build fails about ")
}

test "equal chances are listed older first, though rounding tells them apart" {
  // One failure of the newest build makes each build exactly as likely as that none has the bug.
  (percent, count) = each((25, 2), (10, 4), (4, 9), (1, 34))
  more = List.filled_by(count - 2, at => "build c{at}\n").join("")
  input = hunt.parse("run 1s\nswitch 1s\nbuild a\n{more}build z\nfail z")
  odds = belief.weigh(input.builds, Background { per_million: percent * 10_000 })
  for start, row in suspect_table(input, odds).lines()[1..].first_items(5) {
    expect row.ends_with("%  {start_name(input, start)}")
  }
}

// Expects the groups to be listed by the exact weights of their starts, and older first in a tie.
fn expect_listed_by(input: Hunt, weight: fn(Size) -> Int) {
  weights = List.filled_by(input.builds.size + 1, start => weight(start))
  ranked = suspects.groups(input.builds, input.background)
    .sorted_by(group => (-weights[group.first..group.last + 1].sum(), group.first))
  rows = suspect_table(input, belief.weigh(input.builds, input.background)).lines()
  for at, group in ranked.first_items(5) {
    expect rows[1 + at].ends_with("%  {describe_group(input, group)}")
  }
}

// The builds are b0 and up, and about half of them are untestable.
fn patchy_hunt(edit rng: Rng, count: Size, results: Str) -> Hunt {
  var lines = "{results}\n"
  for build in 0..count {
    if rng.below(2) == 0 { lines += "untestable b{build}\n" }
  }

  hunt.parse(hunt_file(count, lines))
}

test "suspects are in the order of their exact odds, however many runs there were" {
  set_time_limit(120s)
  var rng = random.new(u64(each(0..1000)))
  count = 4 + rng.below(9)
  passed = rng.below(count - 1)

  // These counts make one more pass about 2/3 or 4/5 likely, and often exactly so, which ties
  // groups of different sizes.
  failures = 1 + rng.below(10.pow(rng.below(9)))
  tying_passes = if rng.below(2) == 0 { 2 * failures } else { 4 * failures + 1 }
  passes = tying_passes + if failures < 1_000_000 { rng.below(3) - 1 } else { 0 }
  results = "pass b{passed}\nfail b{count - 1} {failures}\npass b{count - 1} {passes}"
  expect_listed_by(patchy_hunt(edit rng, count, results), start => {
    if start <= passed { 2 * passes + 2 } else { 2 * passes + 2 * failures + 3 }
  })
}

test "with a background rate, suspects are in the order of their exact odds"
    with Libm = StdMath {} {
  var rng = random.new(u64(each(0..200)))
  count = 4 + rng.below(9)
  failed = rng.below(count)

  // A broken build is expected to fail a third of the runs that escape the background, which here
  // makes it a whole number of times as likely to fail as a sound one.
  percent = [1, 4, 10, 25][rng.below(4)]
  input = patchy_hunt(edit rng, count, "background {percent}%\nfail b{failed}")
  expect_listed_by(input, start => {
    if start <= failed {
      100 + 2 * percent
    } else if start < count {
      3 * percent
    } else {
      3 * percent * count
    }
  })
}

test "the least that one pass can shift the odds isn't taken for a tie" {
  input = hunt_with("pass a\npass b 999999998\n{each("seen", "fail")} b")
  expect_listed_by(input, start => start)
}

// The lines that a verdict on these starts has after the one about the rate.
fn after_rate(lines: Str, first: Size, last: Size) -> Text {
  input = hunt_with(lines)
  odds = belief.weigh(input.builds, Background { per_million: 20_000 })
  sections = render(input, odds, :verdict(Group { first, last })).split_text("\n\n")
  sections[1].lines()[1..].join("\n")
}

test after_rate {
  "pass a 9\nfail b 5", 1, 1                => ""
  "fail a 9\nfail b 5", 0, 0                => ""
  "pass a 9\nfail a\nfail b 5", 1, 2        => "Put down to the background: 1 failure in 10 runs of cleared builds."
  "fail a 1000\npass b 49000\nfail b", 2, 2 => "Put down to the background: 1,001 failures in 50,001 runs of cleared builds."
}

test "a verdict names the builds that it clears despite a sighting, and counts no sighting" {
  expect after_rate("seen b\nfail b 5", 1, 1) == ""
  expect after_rate("seen a\nseen b", 1, 2) == "Put down to the background: the failure seen on a."
  expect after_rate("seen b\nseen a\nuntestable a\npass b 9\nfail b", 2, 2) == """
    Put down to the background: the failures seen on a, b.
    Put down to the background: 1 failure in 10 runs of cleared builds.
    """
}

// Gives a random verdict on results that needn't fit it, and returns whether it has a warning.
fn try_random_verdict(edit rng: Rng) -> Bool {
  var small = random_hunts.draw(edit rng, :sighted)
  for edit build in small.builds {
    build.tally = Tally {
      passes: [0, 1, 20, 60, 1500][rng.below(5)],
      failures: [0, 0, 0, 1, 4, 5, 6, 20][rng.below(8)],
    }
  }

  input = hunt.parse(small.file(edit rng))
  first = rng.below(input.builds.size + 1)
  last = min(first + rng.below(3), input.builds.size)
  odds = belief.weigh(input.builds, Background { per_million: 20_000 })
  group = Group { first, last }
  warning = printed.warning_lines(input.builds, first, last)
  expect render(input, odds, :verdict(group)).cut_text("\n\n").0
    == (verdict(input, odds, group) + warning.join("")).trim_end()
  not warning.is_empty()
}

test "any verdict warns of the build that's furthest out of line, if there is one"
    with Libm = StdMath {} {
  var rng = random.new(1)
  has_warning = List.filled_by(1000, _ => try_random_verdict(edit rng))
  expect 200 <= has_warning.count(it => it) <= 800
}

test "the suspects that aren't listed are counted one by one, even inside a group" {
  input = hunt_with("""
    build c
    build d
    build e
    build f
    build g
    build h
    build i
    untestable a b
    pass d 100
    fail i
    """)
  expect suspect_table(input, belief.weigh(input.builds, no_background)).ends_with("  (4 others)\n")
}

test percent {
  0.0    => "<0.1%"
  0.0009 => "<0.1%"
  0.001  => "0.1%"
  0.256  => "25.6%"
  0.999  => "99.9%"
  0.9991 => ">99.9%"
  1.0    => ">99.9%"
}

test rough_time {
  0.001  => "<0.1s"
  0.1    => "0.1s"
  30.0   => "30.0s"
  59.0   => "59.0s"
  60.0   => "1.0m"
  450.0  => "7.5m"
  3540.0 => "59.0m"
  3600.0 => "1.0h"
  9000.0 => "2.5h"
}
