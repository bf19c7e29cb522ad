// The artloss command. Only this module, loading.stet and ledger.stet use files.
import cli
import file_details
import io
import system
import ./assessment { Assessment, schedule_of }
import ./banded
import ./collections/policies { Policies }
import ./collections/pooled
import ./damage { Scenario }
import ./input
import ./inventory { Inventory, settle_packed, settled_as_listed }
import ./ledger
import ./loading
import ./outcome { Outcome }
import ./records { Mistake }
import ./reinsurance { Cover }
import ./report
import ./scan { GaveUp }
import ./settling { settle_all }
import ./sweep

// Applies each fire or flood scenario to every insured artwork, and divides the loss among the
// owners, the insurer and its reinsurers. All of the files are CSV.
data Options {
  works: cli.File,      // the insured works and their policy terms
  scenarios: cli.File,  // the water, smoke and heat of each bad night
  policies: cli.File?,  // the policies that cover whole collections
  treaties: cli.File?,  // the reinsurance; without it, the insurer keeps every claim
  transport: Text?,     // the cost in francs of taking one work to the restorer and back
  ledger: cli.File?,    // also save every loss and its shares in this file
  top: Size = 10,       // how many of each scenario's largest claims to show
  plain: Bool,          // use the slower plain code in place of SIMD, as a cross-check
}

Options is cli.Cli {
  works as "WORKS",
  scenarios as "SCENARIOS",
  policies as "--policies FILE",
  treaties as "--treaties FILE",
  transport as "--transport AMOUNT",
  ledger as "--ledger FILE",
  top as "--top N"
}

// A Text is the message for the user.
type Failure =
  | bad_input(Text)
  | unreadable(Text)
  | unwritable(Text)
  | bad_transport
  | ledger_is_input
  | ledger_is_report

fn load<T: Owned>(file: cli.File, parse: fn(Str) -> T fails Mistake) -> T {
  text = io.read_text(file.path()) catch e { fail Failure.unreadable("{e.unquoted()}") }
  parse(text) catch mistake { fail Failure.bad_input("{file.text()}: {mistake.message}") }
}

fn Options.is_input(self, file: cli.File) -> Bool {
  io.is_same_file(file.path(), @works.path())
    or io.is_same_file(file.path(), @scenarios.path())
    or (@policies is some(policies) and io.is_same_file(file.path(), policies.path()))
    or (@treaties is some(treaties) and io.is_same_file(file.path(), treaties.path()))
}

fn save_ledger(options: Options, file: cli.File, assessment: Assessment) {
  {
    if options.is_input(file) { fail Failure.ledger_is_input }
    if file_details.metadata(file.path(), follow: false)?.kind is none | some(:file) {
      // Only this way replaces the report's file. A link to it, such as /dev/stdout, gets both.
      if io.is_same_file(file.path(), "/dev/stdout") { fail Failure.ledger_is_report }
      ledger.save(assessment, file.path())
    } else {
      io.save_or_print(file.path(), add => ledger.write(assessment, add))
    }
  } catch io.Error(e) {
    fail Failure.unwritable("the ledger wasn't saved: {e.unquoted()}")
  }
}

fn load_scenarios(options: Options) -> List<Scenario> {
  rate = input.read_transport_rate(options.transport else "0") else fail Failure.bad_transport
  var scenarios = load(options.scenarios, input.read_scenarios)
  for edit scenario in scenarios { scenario.transport_rate = rate }
  scenarios
}

// Tries three readers, from the quickest to the plain one, which alone can say what's wrong with a
// file. The last two need its whole text.
fn load_works(file: cli.File, policies: Policies?) -> Inventory {
  loading.from_file(file.path(), policies: policies) catch reason {
    load(file, text => read_works_again(text, policies, reason))
  }
}

fn read_works_again(text: Str, policies: Policies?, reason: GaveUp) -> Inventory {
  // Finding a repeated id a second time would only delay its refusal.
  if reason is :not_scanned {
    { return loading.from_text(text, policies: policies) } catch GaveUp(_) {}
  }

  Inventory.of(input.read_works(text, policies: policies))
}

fn work_out(
  options: Options,
  policies: Policies?,
  scenarios: [Scenario],
) -> (Inventory, List<Outcome>) {
  claim if succeeds and schedule_of(result.0, policies) is some(schedule) {
    pooled.are_right(result.1, result.0.works, schedule, scenarios, options.top)
  }

  claim if succeeds and policies is none {
    banded.each_lists_the_largest(result.1, result.0.works, scenarios, options.top)
  }

  claim if succeeds
      and policies is none
      and (options.plain
        or scenarios.size < banded.fewest_scenarios
        or scenarios.any(scenario => scenario.transport_rate > 0)) {
    sweep.are_right(result.1, result.0.works, scenarios, options.top)
  }

  if not options.plain {
    loaded = load_works(options.works, policies)
    found = match schedule_of(loaded, policies) {
      some(schedule) => pooled.outcomes(loaded.works, schedule, scenarios, options.top)
      none => banded.outcomes(loaded, scenarios, options.top)
    }

    return (loaded, found)
  }

  listing = load(options.works, text => input.read_works(text, policies: policies))
  packed = Inventory.of(listing)
  prove every scenario in scenarios {
    settle_packed(packed.works, scenario) == settle_all(listing.works, scenario)
  } by {
    settled_as_listed(listing, scenario)
  }

  outcomes = match schedule_of(packed, policies) {
    some(schedule) => pooled.plain_outcomes(listing.works, schedule, scenarios, options.top)
    none => outcome.plain_outcomes(listing.works, scenarios, options.top)
  }

  (packed, outcomes)
}

fn run(options: Options) {
  scenarios = load_scenarios(options)
  cover = if options.treaties is some(file) { load(file, input.read_cover) } else { Cover() }
  policies = options.policies.map(file => load(file, input.read_policies))
  (inventory, outcomes) = work_out(options, policies, scenarios)
  assessment = Assessment { inventory, policies, cover, scenarios, outcomes }
  if options.ledger is some(file) { save_ledger(options, file, assessment) }

  shows_transport = options.transport is not none
  io.with_stdout(add => report.write(assessment, shows_transport, add)) catch e {
    fail Failure.unwritable("the report is incomplete: {e.text()}")
  }
}

fn report_error(exit_code: u8, message: Str) -> u8 {
  io.report(exit_code, "artloss: {system.unquoted_line(message)}")
}

fn main() -> u8 {
  options = cli.read<Options>("artloss", reject_repeats: true) catch e { return cli.report(e) }
  run(options) catch failure {
    return match failure {
      :bad_input(message) => report_error(1, message)
      :unreadable(message) => report_error(2, message)
      :bad_transport =>
        report_error(2, "--transport has to be from 0 to 1000000, written as 1500 or 1500.50")
      :ledger_is_input => report_error(2, "--ledger would overwrite an input")
      :ledger_is_report =>
        report_error(2, "--ledger would replace the file that the report is going to")
      :unwritable(message) => report_error(3, message)
    }
  }

  0
}
