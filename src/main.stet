// flakehunt [FILE] [--current BUILD] [--confidence PERCENT]
//
// Reads a hunt's builds, costs and results, and prints the next trials or the likely culprit.
import cli
import io
import system
import ./advice
import ./belief
import ./hunt { Hunt }
import ./report

// Above 50, only one answer can qualify. Much nearer to 100, what the last trials would teach is
// lost in rounding, and the advice would go in circles.
type Confidence = F64 where 50.0 < it <= 99.9999, "has to be above 50 and at most 99.9999"

// Says which build to test next for a bug that only appears sometimes, or names the likely culprit.
// FILE, or standard input, has lines like these:
//   run TIME                  how long one test takes, such as 30s
//   switch [[FROM] TO] TIME   how long it takes to change builds
//   background PERCENT%       how often the test failed before the bug, such as 2%
//   build NAME [DESCRIPTION]  one line for each build, oldest first
//   untestable BUILD...
//   pass BUILD [COUNT]
//   fail BUILD [COUNT]        a failure among runs whose passes you also record
//   seen BUILD                a reported failure, when nobody counted the runs around it
data Options {
  file: cli.FileOrDash?,
  current: Text?,                 // the build that's in place, which costs nothing to switch to
  confidence: Confidence = 95.0,  // how likely a culprit has to be before it's named
}

Options is cli.Cli {
  file as "FILE", current as "--current BUILD", confidence as "--confidence PERCENT"
}

data Failure { exit_code: u8, message: Text }

fn read_hunt(file: cli.FileOrDash?) -> Hunt {
  // All that was read is parsed.
  claim before hunt.parse(parsed) {
    last io.Reader.read_all returned contents and parsed.bytes == contents
  }

  bytes = io.reader_or_stdin(file?.path()).read_all() catch e {
    fail Failure { exit_code: 2, message: "{e}" }
  }

  text = bytes.utf8() else fail Failure { exit_code: 1, message: "the input isn't UTF-8" }
  hunt.parse(text) catch e {
    place = if e.line_number is some(number) { "line {number}: " } else { "" }
    fail Failure { exit_code: 1, message: place + e.message }
  }
}

fn find_current(input: Hunt, current: Text?) -> Size? {
  name = try current
  input.find_build(name)
    else fail Failure { exit_code: 2, message: "--current: there's no build named {name}" }
}

fn run(options: Options) {
  // The advice is worked out from the file and the options, and from nothing else.
  claim before advice.advise(builds, chances, costs, in_place, confidence) {
    last hunt.parse returned parsed
      and identical(builds, parsed.builds)
      and identical(costs, parsed.costs)
      and last belief.weigh(weighed, background) returned weights
      and identical(weighed, builds)
      and background == parsed.background
      and identical(weights, chances)
      and identical(confidence, options.confidence / 100.0)
      and if options.current is some(name) {
        in_place is some(build) and parsed.labels[build].name == name
      } else {
        in_place is none
      }
  }

  // What's printed is that advice, with that file's names.
  claim before report.render(shown, chances, given) {
    last hunt.parse returned parsed
      and identical(parsed, shown)
      and last belief.weigh returned weights
      and identical(weights, chances)
      and last advice.advise returned chosen
      and identical(chosen, given)
  }

  claim if succeeds {
    last report.render returned words and io.printed() == words.bytes
  }

  input = read_hunt(options.file)
  current = find_current(input, options.current)
  odds = belief.weigh(input.builds, input.background)
  answer = advice.advise(input.builds, odds, input.costs, current, options.confidence / 100.0)
  io.with_stdout(print => print(report.render(input, odds, answer))) catch e {
    fail Failure { exit_code: 3, message: "the output is incomplete: {e.text()}" }
  }
}

fn main() -> u8 {
  // The options are the command line's.
  claim before run(used) {
    last cli.read<Options> returned given and identical(given, used)
  }

  options = cli.read<Options>("flakehunt") catch e { return cli.report(e) }
  run(options) catch e {
    return io.report(e.exit_code, "flakehunt: {system.unquoted_line(e.message)}")
  }

  0
}
