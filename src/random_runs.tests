// These tests run the real main on random hunts.
import random
import server/scenarios { run_command }
import ./libm { Libm }
import ./main { advice_after, with_tool }
import ./printed { Answer }
import ./random_hunts { Kind }
import ./samples { StdMath }

type BuildNumber = Int where 101 <= it <= 108
data Run { build: BuildNumber, passes: u8, has_failed: Bool }

test "the same results give the same advice in any order, however they're split up" (
  runs: List<Run>,
  seed: u64,
) with scenarios {
  var entered = "", one_by_one = List<Text>()
  for run in runs {
    entered.add("pass r{run.build} {run.passes}\nfail r{run.build} {Int(run.has_failed)}\n")
    one_by_one.grow_by(run.passes, "pass r{run.build}")
    if run.has_failed { one_by_one.push("fail r{run.build}") }
  }

  var rng = random.new(seed)
  rng.shuffle(edit one_by_one)
  with_tool(() => {
    expect advice_after(one_by_one.join("\n")) == advice_after(entered)
  })
}

test "the advice is the same wherever the other lines stand among the builds" (seed: u64)
    with scenarios, Libm = StdMath {} {
  var rng = random.new(seed)
  hunts = Kind.all.map(kind => random_hunts.draw(edit rng, kind))
  with_tool(() => {
    for small in hunts {
      outcome = run_command(small.options(), input: small.file(edit rng))
      expect outcome.exit_code == 0
      expect run_command(small.options(), input: small.file(edit rng)) == outcome
    }
  })
}

test "a background rate of 0% gives the same advice as none" (seed: u64)
    with scenarios, Libm = StdMath {} {
  var rng = random.new(seed)
  small = random_hunts.draw(edit rng, :plain)
  input = small.file(edit rng)
  with_tool(() => {
    expect run_command(small.options(), input: "background 0%\n{input}")
      == run_command(small.options(), input: input)
  })
}

// Runs the command on a random hunt, and returns the kind of answer that it gave.
fn try_random_hunt(seed: u64, kind: Kind) -> Answer {
  var rng = random.new(seed)
  small = random_hunts.draw(edit rng, kind)
  outcome = run_command(small.options(), input: small.file(edit rng))
  expect outcome.exit_code == 0 and outcome.stderr == ""
  printed.expect_as_modeled(small, outcome.stdout)
}

// A thorough run has 200 inputs, which makes 600 hunts of each kind.
test "every name and figure that's printed is the model's" (seeds: [u64; 3])
    with scenarios, Libm = StdMath {} {
  set_time_limit(120s)
  with_tool(() => {
    for seed in seeds {
      for kind in Kind.all { _ = try_random_hunt(seed, kind) }
    }
  })
}

// Tries a fixed set of hunts, and expects at least so many of each kind of answer among them.
fn try_fixed_hunts(kind: Kind, count: Size, least_of_each: Size) {
  with_tool(() => {
    answers = List.filled_by(count, seed => try_random_hunt(u64(seed), kind))
    for answer in Answer.all { expect answers.count(it => it == answer) >= least_of_each }
  })
}

// These are slow, and as separate tests they run side by side.
test "300 plain hunts print what the model says" with scenarios, Libm = StdMath {} {
  set_time_limit(120s)
  try_fixed_hunts(:plain, 300, least_of_each: 30)
}

test "400 flaky hunts print what the model says" with scenarios, Libm = StdMath {} {
  set_time_limit(480s)
  try_fixed_hunts(:flaky, 400, least_of_each: 30)
}

test "400 hunts with sightings print what the model says" with scenarios, Libm = StdMath {} {
  set_time_limit(480s)
  try_fixed_hunts(:sighted, 400, least_of_each: 20)
}
