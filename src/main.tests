// Runs the real main on a simulated machine. These are the helpers and the sample's reports, and
// the other cases are in cases/, by subject.
import server/scenarios as machine { CommandResult, read_file, run_command, write_file }
import ./fixtures { scenarios_header, treaties_header }

pub const sample_works: [u8] = embed "../sample/works.csv"
const sample_scenarios: [u8] = embed "../sample/scenarios.csv"
const sample_treaties: [u8] = embed "../sample/treaties.csv"
pub const sample_policies: [u8] = embed "../sample/policies.csv"
const sample_report: [u8] = embed "../sample/report.txt"
const policies_report: [u8] = embed "../sample/policies_report.txt"

// What a run reads. It has no treaties or policies unless they're given.
pub data Files {
  works: Text = sample_works.utf8_lossy(),
  scenarios: Text = "{scenarios_header}\nflood,140,,\n",
  treaties: Text? = none,
  policies: Text? = none,
}

pub const no_treaties = "{treaties_header}\n"

pub fn with_files(files: Files, scene: fn()) {
  machine.run(main, autostart: false, () => {
    write_file("works.csv", files.works)
    write_file("scenarios.csv", files.scenarios)
    if files.treaties is some(text) { write_file("treaties.csv", text) }
    if files.policies is some(text) { write_file("policies.csv", text) }
    scene()
  })
}

pub fn with_sample(scene: fn()) {
  sample = Files {
    scenarios: sample_scenarios.utf8_lossy(),
    treaties: sample_treaties.utf8_lossy(),
    policies: sample_policies.utf8_lossy(),
  }

  with_files(sample, scene)
}

// The command lines that read these files, with SIMD and without.
pub fn Files.commands(self, options: Str) -> List<Text> {
  var command = "works.csv scenarios.csv"
  if @treaties is not none { command += " --treaties treaties.csv" }
  if @policies is not none { command += " --policies policies.csv" }
  ["{command} {options}", "{command} {options} --plain"]
}

pub fn expect_report(files: Files, report: Str, options: Str = "") {
  with_files(files, () => {
    for command in files.commands(options) {
      expect run_command(command) == CommandResult { stdout: report }
    }
  })
}

// Expects no report and no new ledger.
pub fn expect_refusal(files: Files, message: Str) {
  with_files(files, () => {
    write_file("out.csv", "last year's")
    for command in files.commands("") + files.commands("--ledger out.csv") {
      expect run_command(command) == CommandResult { exit_code: 1, stderr: "artloss: {message}\n" }
      expect read_file("out.csv") == "last year's"
    }
  })
}

test "the sample's report" with machine {
  with_sample(() => {
    expect run_command("works.csv scenarios.csv --treaties treaties.csv --top 3")
      == CommandResult { stdout: sample_report.utf8_lossy() }
    expect run_command("works.csv scenarios.csv --treaties treaties.csv --top 3 --plain")
      == CommandResult { stdout: sample_report.utf8_lossy() }
  })
}

test "the sample's report with policies" with machine {
  with_sample(() => {
    command = "works.csv scenarios.csv --policies policies.csv --treaties treaties.csv --top 3"
    expect run_command(command + each("", " --plain"))
      == CommandResult { stdout: policies_report.utf8_lossy() }
  })
}
