// The artloss command. This is the only module that reads or writes anything.
import cli
import io
import system
import ./input { Mistake }
import ./outcome
import ./reinsurance { Cover }
import ./report
import ./sweep

// Applies each fire or flood scenario to every insured artwork, and divides the loss among the
// owners, the insurer and its reinsurers. All of the files are CSV.
data Options {
  works: cli.File,      // the insured works and their policy terms
  scenarios: cli.File,  // the water, smoke and heat of each bad night
  treaties: cli.File?,  // the reinsurance; without it, the insurer keeps every claim
  top: Size = 10,       // how many of each scenario's largest claims to show
  plain: Bool,          // use the slower plain code in place of SIMD, as a cross-check
}

Options is cli.Cli {
  works as "WORKS", scenarios as "SCENARIOS", treaties as "--treaties FILE", top as "--top N"
}

// Each case holds the message for the user.
type Failure = bad_input(Text) | unreadable(Text) | unwritable(Text)

fn load<T: Owned>(file: cli.File, parse: fn(Str) -> T fails Mistake) -> T {
  text = io.read_text(file.path()) catch e { fail Failure.unreadable("{e.unquoted()}") }
  parse(text) catch mistake { fail Failure.bad_input("{file.text()}: {mistake.message}") }
}

fn run(options: Options) {
  scenarios = load(options.scenarios, input.read_scenarios)
  cover = if options.treaties is some(file) { load(file, input.read_cover) } else { Cover() }
  works = load(options.works, text => input.read_works(text))

  outcomes = if options.plain {
    outcome.plain_outcomes(works, scenarios, options.top)
  } else {
    sweep.outcomes(works, scenarios, options.top)
  }

  io.with_stdout(add => add(report.render(works, scenarios, outcomes, cover))) catch e {
    fail Failure.unwritable("the report is incomplete: {e.text()}")
  }
}

fn report_error(exit_code: u8, message: Str) -> u8 {
  io.report(exit_code, "artloss: {system.unquoted_line(message)}")
}

fn main() -> u8 {
  options = cli.read<Options>("artloss") catch e { return cli.report(e) }
  run(options) catch failure {
    return match failure {
      :bad_input(message) => report_error(1, message)
      :unreadable(message) => report_error(2, message)
      :unwritable(message) => report_error(3, message)
    }
  }

  0
}
