// These tests run the real main on a simulated machine, to try its options, its messages and its
// exit codes. The tests in outputs/ and random_runs.tests use these helpers to try its advice.
import server/scenarios { CommandResult, run_command, start_command }
import ./samples { hunt_file }

// This is README.md's example.
const builds = """
  run 30s
  switch 5m
  build r101 Release 2.4
  build r102 Cache the config
  build r103 Update the docs
  build r104 Start a pool of workers
  build r105 Fix the pool's build
  build r106 Retry on timeouts
  build r107 Rename the flags
  build r108 Release 2.5
  untestable r104

  """

pub const first_results = "pass r108 8\nfail r108 2\npass r101 10\n"

// Runs a scene on a machine that has the example in hunt.txt.
pub fn with_tool(scene: fn()) {
  scenarios.run(main, autostart: false, files: [("hunt.txt", builds + first_results)], scene)
}

// The advice for the example's builds and these results, read from standard input.
pub fn advice_after(results: Str, options: Str = "") -> Text {
  outcome = run_command(options, input: builds + results)
  expect outcome.exit_code == 0 and outcome.stderr == ""
  outcome.stdout
}

// Expects the whole output for a file that has this input.
pub fn expect_advice(input: Str, options: Str, expected: Str) {
  scenarios.run(main, autostart: false, files: [("hunt.txt", input)], () => {
    expect run_command("hunt.txt {options}") == CommandResult { stdout: expected }
  })
}

test "the options and the switching times change the advice" with scenarios {
  with_tool(() => {
    expect advice_after(first_results, "--current r102").starts_with("Next: test r102")
    expect advice_after(first_results + "switch r105 2h").starts_with("Next: test r106")
    expect advice_after("fail r102\npass r101 2").starts_with("Next:")
    expect advice_after("fail r102\npass r101 2", "--confidence 80").starts_with("Likely culprit")
  })
}

test "control characters in the file don't reach the terminal" with scenarios {
  input = "run 1s\nswitch 1s\nbuild a\u{1b} b\u{1b}\n"
  cleared = "background 1%\nseen a\u{1b}\npass a\u{1b} 100000"
  warned = "build c\npass c 1000\nfail a\u{1b} 9"
  with_tool(() => {
    for results in ["", "fail a\u{1b}", "fail c\u{1b}", cleared, warned] {
      outcome = run_command("", input: input + results)
      expect not (outcome.stdout + outcome.stderr).contains("\u{1b}")
    }
  })
}

fn refusal(exit_code: u8, message: Str) -> CommandResult {
  CommandResult { exit_code, stderr: "flakehunt: {message}\n" }
}

test "mistakes are reported with their exit codes" with scenarios {
  with_tool(() => {
    expect run_command("", input: builds + "pass r9")
      == refusal(1, "line 12: there's no build named r9")
    expect run_command("", input: hunt_file(2, "background 0.02\nfail b1")) == refusal(
      1,
      "line 5: 0.02 isn't a rate from 0% to 50% with up to four decimals, such as 2.5%",
    )
    expect run_command("", input: hunt_file(2, "seen b1 3"))
      == refusal(1, "line 5: expected seen BUILD")
    expect run_command("", input: "") == refusal(1, "there has to be a line of the form build NAME")
    scenarios.write_file("latin1", [0xe9])
    expect run_command("latin1") == refusal(1, "the input isn't UTF-8")
    expect run_command("x") == refusal(2, "\"x\": no such file or folder")
    expect run_command("hunt.txt --current r9")
      == refusal(2, "--current: there's no build named r9")
    scenarios.write_file("two.txt", hunt_file(2, "fail b1"))
    expect run_command("two.txt --current b2") == refusal(2, "--current: there's no build named b2")
    expect run_command("hunt.txt --confidence 100")
      == refusal(2, "--confidence: has to be above 50 and at most 99.9999 (see --help)")
  })
}

test "the confidence is 95 unless it's given, and has to be within its limits" with scenarios {
  with_tool(() => {
    // These leave r102 with chances of 94.7% and 95.5%.
    expect advice_after("fail r102\npass r101 7").starts_with("Next:")
    expect advice_after("fail r102\npass r101 8").starts_with("Likely culprit")

    for allowed in ["50.001", "99.9999"] {
      _ = advice_after(first_results, "--confidence {allowed}")
    }

    for refused in ["50", "99.99991", "nan"] {
      expect run_command("hunt.txt --confidence {refused}").exit_code == 2
    }
  })
}

test "a reader that goes away ends the tool with 141" with scenarios {
  with_tool(() => {
    process = start_command("hunt.txt")
    process.close_output()
    expect process.wait_for_exit(1m) == 141
  })
}
