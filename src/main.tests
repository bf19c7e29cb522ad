// These tests run the real main on a simulated machine.
import server/scenarios as machine {
  CommandResult, check_all_or_nothing, read_file, run_command, start_command, write_file,
}
import ./fixtures { policies_header, scenarios_header, treaties_header, works_header }

const sample_works: [u8] = embed "../sample/works.csv"
const sample_scenarios: [u8] = embed "../sample/scenarios.csv"
const sample_treaties: [u8] = embed "../sample/treaties.csv"
const sample_policies: [u8] = embed "../sample/policies.csv"
const sample_report: [u8] = embed "../sample/report.txt"
const policies_report: [u8] = embed "../sample/policies_report.txt"

// What a run reads. It has no treaties or policies unless they're given.
data Files {
  works: Text = sample_works.utf8_lossy(),
  scenarios: Text = "{scenarios_header}\nflood,140,,\n",
  treaties: Text? = none,
  policies: Text? = none,
}

const no_treaties = "{treaties_header}\n"

fn with_files(files: Files, scene: fn()) {
  machine.run(main, autostart: false, () => {
    write_file("works.csv", files.works)
    write_file("scenarios.csv", files.scenarios)
    if files.treaties is some(text) { write_file("treaties.csv", text) }
    if files.policies is some(text) { write_file("policies.csv", text) }
    scene()
  })
}

fn with_sample(scene: fn()) {
  sample = Files {
    scenarios: sample_scenarios.utf8_lossy(),
    treaties: sample_treaties.utf8_lossy(),
    policies: sample_policies.utf8_lossy(),
  }

  with_files(sample, scene)
}

// The command lines that read these files, with SIMD and without.
fn Files.commands(self, options: Str) -> List<Text> {
  var command = "works.csv scenarios.csv"
  if @treaties is not none { command += " --treaties treaties.csv" }
  if @policies is not none { command += " --policies policies.csv" }
  ["{command} {options}", "{command} {options} --plain"]
}

fn expect_report(files: Files, report: Str, options: Str = "") {
  with_files(files, () => {
    for command in files.commands(options) {
      expect run_command(command) == CommandResult { stdout: report }
    }
  })
}

// Expects no report and no new ledger.
fn expect_refusal(files: Files, message: Str) {
  with_files(files, () => {
    write_file("out.csv", "last year's")
    for command in files.commands("") + files.commands("--ledger out.csv") {
      expect run_command(command) == CommandResult { exit_code: 1, stderr: "artloss: {message}\n" }
      expect read_file("out.csv") == "last year's"
    }
  })
}

test "the sample's report" with machine {
  with_sample(() => {
    expect run_command("works.csv scenarios.csv --treaties treaties.csv --top 3")
      == CommandResult { stdout: sample_report.utf8_lossy() }
    expect run_command("works.csv scenarios.csv --treaties treaties.csv --top 3 --plain")
      == CommandResult { stdout: sample_report.utf8_lossy() }
  })
}

test "the sample's report with policies" with machine {
  with_sample(() => {
    command = "works.csv scenarios.csv --policies policies.csv --treaties treaties.csv --top 3"
    expect run_command(command + each("", " --plain"))
      == CommandResult { stdout: policies_report.utf8_lossy() }
  })
}

test "without treaties, the insurer keeps every claim" with machine {
  with_sample(() => {
    printed = run_command("works.csv scenarios.csv").stdout
    expect printed.contains("8'081'286.36  2'083'908.21  5'997'378.15        0.00\n")
    expect not printed.contains("Attachment")
  })
}

test "each of many scenarios has its section, in the file's order" with machine {
  with_sample(() => {
    names = List.filled_by(530, i => "night {i}")
    rows = names.map(name => "{name},,,\n").join("")
    write_file("many.csv", "{scenarios_header}\n{rows}")
    printed = run_command("works.csv many.csv").stdout
    expect printed.lines()
        .filter_map(line => line.strip_prefix("== ").map(rest => "{rest.cut(':').0}"))
      == names
  })
}

test "the ledger lists each loss, and can't make a spreadsheet run a name" with machine {
  with_sample(() => {
    write_file("leak.csv", "{scenarios_header}\nleak,6,,\n=1+1,1,,\n")
    expect run_command("works.csv leak.csv --ledger out.csv").exit_code == 0
    expect read_file("out.csv") == """
      \u{feff}scenario,id,agreed_value,restoration,lost_value,written_off,loss,owner,insurer,reinsurers
      leak,Walking Figure,28000000.00,33840.00,14000.00,false,47840.00,47840.00,0.00,0.00
      leak,Madonna of Chur,2300000.00,780.00,0.00,false,780.00,780.00,0.00,0.00
      "'=1+1","Walking Figure","28000000.00","5640.00","0.00","false","5640.00","5640.00","0.00","0.00"

      """
  })
}

test "the ledger can't replace an input" with machine {
  with_sample(() => {
    for name in ["works.csv", "./scenarios.csv", "treaties.csv"] {
      expect run_command("works.csv scenarios.csv --treaties treaties.csv --ledger {name}")
        == CommandResult { exit_code: 2, stderr: "artloss: --ledger would overwrite an input\n" }
    }
  })
}

test "nor can it replace the policies" with machine {
  with_sample(() => {
    expect run_command("works.csv scenarios.csv --policies policies.csv --ledger ./policies.csv")
      == CommandResult { exit_code: 2, stderr: "artloss: --ledger would overwrite an input\n" }
    expect read_file("policies.csv") == sample_policies.utf8_lossy()
  })
}

test "whatever fails, the ledger is the old one or the new one" with machine {
  with_sample(() => {
    write_file("out.csv", "last year's")
    check_all_or_nothing("works.csv scenarios.csv --ledger out.csv")
  })
}

test "a mistake in a file gives no report" with machine {
  with_sample(() => {
    write_file("bad.csv", "{scenarios_header}\nfire,,101,\n")
    expect run_command("works.csv bad.csv") == CommandResult {
      exit_code: 1,
      stderr: "artloss: bad.csv: smoke_percent: must be 0 to 100, on line 2\n",
    }
  })
}

test "a missing file or a wrong option exits with 2" with machine {
  with_sample(() => {
    expect run_command("x scenarios.csv")
      == CommandResult { exit_code: 2, stderr: "artloss: x: no such file or folder\n" }
    expect run_command("works.csv scenarios.csv --top -1").exit_code == 2
    expect run_command("works.csv").exit_code == 2
  })
}

test "a name can't send control codes to the terminal" with machine {
  with_sample(() => {
    write_file("odd.csv", "{scenarios_header}\n\u{1b}[2J,,,\n")
    printed = run_command("works.csv odd.csv").stdout
    expect printed.contains("== \u{fffd}[2J: no water, smoke or heat ==")
    expect not printed.contains("\u{1b}")
  })
}

test "a reader that goes away ends the tool with 141" with machine {
  with_sample(() => {
    process = start_command("works.csv scenarios.csv")
    process.close_output()
    expect process.wait_for_exit(1m) == 141
  })
}

test "a no-break space after its id doesn't let a work count twice" with machine {
  with_sample(() => {
    write_file("twice.csv", concat([
      sample_works,
      "Blue Vase\u{a0},64000.50,ceramic,crate,120,500,0,,75,\n",
    ]))
    expect run_command("twice.csv scenarios.csv" + each("", " --plain")) == CommandResult {
      exit_code: 1,
      stderr: "artloss: twice.csv: the id \"Blue Vase\" is used twice, on line 10\n",
    }
  })
}

test "the ledger keeps a spreadsheet from taking August 2005 for a date" with machine {
  with_sample(() => {
    write_file("past.csv", "{scenarios_header}\nAugust 2005,1,,\n")
    expect run_command("works.csv past.csv --ledger out.csv").exit_code == 0
    expect (read_file("out.csv") else "").contains("\n\"'August 2005\",")
  })
}

test "ditto marks don't lose a work" with machine {
  works = """
    {works_header.replace("id,", "id,artist,")}
    A1,Hodler,100000,paper,unpacked,0,0,0,,50
    A2,",4000000,paper,unpacked,0,0,0,,50
    A3,",200000,paper,unpacked,0,0,0,,50

    """
  expect_refusal(Files { works }, "works.csv: quotes may have joined rows, on line 3")
}

test "stray quotes don't lose a scenario" with machine {
  rows = "pipe,10,,,\"cellar\nflood,140,,,river\nfire,,80,300,rack 19\"\n"
  message = "scenarios.csv: quotes may have joined rows, on line 2"
  expect_refusal(Files { scenarios: "{scenarios_header},note\n{rows}" }, message)
}

test "ditto marks don't lose a treaty" with machine {
  treaties = """
    reinsurer;attachment;limit;share_percent
    Aare Re;0;1000000;40
    ";1000000;4000000;35
    ";5000000;4000000;90

    """
  expect_refusal(Files { treaties }, "treaties.csv: quotes may have joined rows, on line 3")
}

test "provenance notes of several lines are accepted" with machine {
  works = """
    {works_header},provenance
    A1,100000,paper,unpacked,0,0,0,,50,"Geneva, 1921, Basel, 1930, Bern, 1939
    Chur, 1952, Sion, 1960, Zug, 1974, Biel, 1988, Thun"
    A2,200000,paper,unpacked,0,0,0,,50,"framed
    glazed"

    """
  report = """
    2 works, agreed value CHF 300'000.00

    Scenario  Damaged  Written off        Loss  Owners     Insurer  Reinsurers
    flood           2            2  300'000.00    0.00  300'000.00        0.00

    == flood: 140 cm of water ==
    Restoration        0.00
    Lost value         0.00
    Write-offs   300'000.00
    Loss         300'000.00
    Claims       300'000.00

    Largest claims  Verdict          Loss       Claim  Owner     Insurer  Reinsurers
    A2              write off  200'000.00  200'000.00   0.00  200'000.00        0.00
    A1              write off  100'000.00  100'000.00   0.00  100'000.00        0.00

    """
  expect_report(Files { works, treaties: no_treaties }, report)
}

test "a treaty that's pasted twice doesn't pay twice" with machine {
  treaties = """
    {treaties_header}
    Aare Re,1000000,4000000,40
    Rhone Re,1000000,4000000,10
    Aare Re,1000000.00,4000000,40.00

    """
  expect_refusal(Files { treaties }, "treaties.csv: this treaty is listed twice, on line 4")
}

test "treaties that differ in any way all pay" with machine {
  works = "{works_header}\nA1,3000000,paper,unpacked,0,0,0,,50\n"
  treaties = """
    {treaties_header}
    Aare Re,0.00,1000000.00,40.00
    Aare Re,1000000.00,4000000.00,40.00
    Aare Re,1000000.00,4000000.00,10.00
    Rhone Re,1000000.00,4000000.00,40.00

    """
  report = """
    1 work, agreed value CHF 3'000'000.00

    Scenario  Damaged  Written off          Loss  Owners     Insurer    Reinsurers
    flood           1            1  3'000'000.00    0.00  800'000.00  2'200'000.00

    == flood: 140 cm of water ==
    Restoration          0.00
    Lost value           0.00
    Write-offs   3'000'000.00
    Loss         3'000'000.00
    Claims       3'000'000.00

    Largest claims  Verdict            Loss         Claim  Owner     Insurer    Reinsurers
    A1              write off  3'000'000.00  3'000'000.00   0.00  800'000.00  2'200'000.00

    Reinsurer    Attachment         Limit  Share        Pays
    Aare Re            0.00  1'000'000.00    40%  400'000.00
    Aare Re    1'000'000.00  4'000'000.00    40%  800'000.00
    Aare Re    1'000'000.00  4'000'000.00    10%  200'000.00
    Rhone Re   1'000'000.00  4'000'000.00    40%  800'000.00

    """
  expect_report(Files { works, treaties }, report)
}

test "a work doesn't count twice if its accent was typed two ways" with machine {
  rows =
    ["Z\u{fc}rich", "Bern", "Zu\u{308}rich"].map(id => "{id},100000,paper,unpacked,0,0,0,,50\n")
  message = "works.csv: the id \"Zu\u{308}rich\" is used twice, on line 4"
  expect_refusal(Files { works: "{works_header}\n{rows.join("")}" }, message)
}

test "accents and case tell ids apart, and they're printed as written" with machine {
  works = """
    {works_header}
    Zu\u{308}rich,400000.00,paper,unpacked,0,0.00,0.00,,50.00
    Zurich,300000.00,paper,unpacked,0,0.00,0.00,,50.00
    1998.12a,200000.00,paper,unpacked,0,0.00,0.00,,50.00
    1998.12A,100000.00,paper,unpacked,0,0.00,0.00,,50.00

    """
  report = """
    4 works, agreed value CHF 1'000'000.00

    Scenario  Damaged  Written off          Loss  Owners       Insurer  Reinsurers
    flood           4            4  1'000'000.00    0.00  1'000'000.00        0.00

    == flood: 140 cm of water ==
    Restoration          0.00
    Lost value           0.00
    Write-offs   1'000'000.00
    Loss         1'000'000.00
    Claims       1'000'000.00

    Largest claims  Verdict          Loss       Claim  Owner     Insurer  Reinsurers
    Zu\u{308}rich          write off  400'000.00  400'000.00   0.00  400'000.00        0.00
    Zurich          write off  300'000.00  300'000.00   0.00  300'000.00        0.00
    1998.12a        write off  200'000.00  200'000.00   0.00  200'000.00        0.00
    1998.12A        write off  100'000.00  100'000.00   0.00  100'000.00        0.00

    """
  expect_report(Files { works, treaties: no_treaties }, report)
}

test "the ledger keeps a spreadsheet from changing WAHR, CHF 5, €5 or 1'000" with machine {
  with_sample(() => {
    for name in ["WAHR", "CHF 5", "€5", "1'000"] {
      write_file("one.csv", "{works_header}\n{name},100,paper,unpacked,0,0,0,,50\n")
      write_file("night.csv", "{scenarios_header}\n{name},140,,\n")
      expect run_command("one.csv night.csv --ledger out.csv").exit_code == 0
      expect (read_file("out.csv") else "").contains("\n\"'{name}\",\"'{name}\",\"100.00\",")
    }
  })
}

test "a policy's limit caps its whole collection" with machine {
  works = """
    {works_header},policy
    K1,3000000,paper,unpacked,0,0,0,,50,Keller
    K2,2000000,paper,unpacked,0,0,0,,50,Keller
    K3,1000000,paper,unpacked,0,0,0,,50,Keller

    """
  files = Files {
    works,
    treaties: "{treaties_header}\nAare Re,1000000,,100\n",
    policies: "{policies_header}\nKeller,60000,3000000\n",
  }

  report = """
    3 works, agreed value CHF 6'000'000.00

    Scenario  Damaged  Written off          Loss        Owners       Insurer    Reinsurers
    flood           3            3  6'000'000.00  3'000'000.00  1'000'000.00  2'000'000.00

    == flood: 140 cm of water ==
    Restoration                 0.00
    Lost value                  0.00
    Write-offs          6'000'000.00
    Loss                6'000'000.00
    Due                 6'000'000.00
    Policy deductibles     60'000.00
    Over policy limits  2'940'000.00
    Claims              3'000'000.00

    Largest claims  Verdict            Loss         Claim         Owner     Insurer    Reinsurers
    K1              write off  3'000'000.00  1'500'000.00  1'500'000.00  500'000.00  1'000'000.00
    K2              write off  2'000'000.00  1'000'000.00  1'000'000.00  333'333.34    666'666.66
    K3              write off  1'000'000.00    500'000.00    500'000.00  166'666.66    333'333.34

    Largest policies  Damaged          Loss           Due         Claim         Owner
    Keller                  3  6'000'000.00  6'000'000.00  3'000'000.00  3'000'000.00

    Reinsurer    Attachment  Limit  Share          Pays
    Aare Re    1'000'000.00   none   100%  2'000'000.00

    """
  expect_report(files, report)
}

test "a work's own terms apply first, and each scenario starts afresh" with machine {
  works = """
    {works_header},policy
    A1,400000,paper,unpacked,0,10000,10,300000,50,Museum
    B1,50000,paper,unpacked,0,0,0,,50,Dealer
    Alone,120000,paper,unpacked,0,20000,0,,50,
    A2,100000,paper,unpacked,0,0,0,,50,Museum
    A3,900000,paper,unpacked,200,0,0,,50,Museum
    B2,1000000,metal,unpacked,0,0,0,,50,Dealer

    """
  policies = """
    {policies_header}
    Dealer,5000,
    Museum,40000,100000
    Unused,1000,

    """
  files = Files {
    works,
    scenarios: "{scenarios_header}\npipe,10,,\nflood,140,,\ndry,,,\n",
    treaties: "{treaties_header}\nAare Re,100000,400000,50\n",
    policies,
  }

  report = """
    6 works, agreed value CHF 2'570'000.00

    Scenario  Damaged  Written off        Loss      Owners     Insurer  Reinsurers
    pipe            5            0   36'058.00   33'908.00    2'150.00        0.00
    flood           5            4  722'000.00  425'000.00  198'500.00   98'500.00
    dry             0            0        0.00        0.00        0.00        0.00

    == pipe: 10 cm of water ==
    Restoration         12'750.00
    Lost value          23'308.00
    Write-offs               0.00
    Loss                36'058.00
    Due                 19'246.00
    Policy deductibles  17'096.00
    Over policy limits       0.00
    Claims               2'150.00

    Largest claims  Verdict      Loss     Claim     Owner   Insurer  Reinsurers
    B2              restore  4'000.00  1'202.80  2'797.20  1'202.80        0.00
    B1              restore  3'150.00    947.20  2'202.80    947.20        0.00

    Largest policies  Damaged      Loss       Due     Claim     Owner
    Dealer                  2  7'150.00  7'150.00  2'150.00  5'000.00

    Reinsurer  Attachment       Limit  Share  Pays
    Aare Re    100'000.00  400'000.00    50%  0.00

    == flood: 140 cm of water ==
    Restoration          12'000.00
    Lost value           40'000.00
    Write-offs          670'000.00
    Loss                722'000.00
    Due                 602'000.00
    Policy deductibles   45'000.00
    Over policy limits  260'000.00
    Claims              297'000.00

    Largest claims  Verdict          Loss       Claim       Owner    Insurer  Reinsurers
    Alone           write off  120'000.00  100'000.00   20'000.00  66'835.01   33'164.99
    A1              write off  400'000.00   75'000.00  325'000.00  50'126.27   24'873.73
    B2              restore     52'000.00   49'450.99    2'549.01  33'050.57   16'400.42
    B1              write off   50'000.00   47'549.01    2'450.99  31'779.39   15'769.62
    A2              write off  100'000.00   25'000.00   75'000.00  16'708.76    8'291.24

    Largest policies  Damaged        Loss         Due       Claim       Owner
    Museum                  2  500'000.00  400'000.00  100'000.00  400'000.00
    Dealer                  2  102'000.00  102'000.00   97'000.00    5'000.00

    Reinsurer  Attachment       Limit  Share       Pays
    Aare Re    100'000.00  400'000.00    50%  98'500.00

    == dry: no water, smoke or heat ==
    Restoration         0.00
    Lost value          0.00
    Write-offs          0.00
    Loss                0.00
    Due                 0.00
    Policy deductibles  0.00
    Over policy limits  0.00
    Claims              0.00

    Reinsurer  Attachment       Limit  Share  Pays
    Aare Re    100'000.00  400'000.00    50%  0.00

    """
  expect_report(files, report)
}

test "a policy's odd centimes go to its later works" with machine {
  works = """
    {works_header},policy
    C1,100,paper,unpacked,0,0,0,,50,Thirds
    D1,1,paper,unpacked,0,0,0,,50,Crumb
    C2,100,paper,unpacked,0,0,0,,50,Thirds
    D2,1,paper,unpacked,0,0,0,,50,Crumb
    C3,100,paper,unpacked,0,0,0,,50,Thirds
    Alone,20,paper,unpacked,0,0,0,,50,

    """
  files = Files { works, policies: "{policies_header}\nThirds,0,100\nCrumb,1.99,\n" }
  report = """
    6 works, agreed value CHF 322.00

    Scenario  Damaged  Written off    Loss  Owners  Insurer  Reinsurers
    flood           6            6  322.00  201.99   120.01        0.00

    == flood: 140 cm of water ==
    Restoration           0.00
    Lost value            0.00
    Write-offs          322.00
    Loss                322.00
    Due                 322.00
    Policy deductibles    1.99
    Over policy limits  200.00
    Claims              120.01

    Largest claims  Verdict      Loss  Claim  Owner  Insurer  Reinsurers
    C3              write off  100.00  33.34  66.66    33.34        0.00
    C1              write off  100.00  33.33  66.67    33.33        0.00
    C2              write off  100.00  33.33  66.67    33.33        0.00
    Alone           write off   20.00  20.00   0.00    20.00        0.00
    D2              write off    1.00   0.01   0.99     0.01        0.00

    Largest policies  Damaged    Loss     Due   Claim   Owner
    Thirds                  3  300.00  300.00  100.00  200.00
    Crumb                   2    2.00    2.00    0.01    1.99

    """
  expect_report(files, report)
}

test "the largest claims and policies go by what's finally paid" with machine {
  works = """
    {works_header},policy
    Big,9000000,paper,unpacked,0,0,0,,50,Capped
    E1,5000,paper,unpacked,0,0,0,,50,East
    F1,6000,paper,unpacked,0,0,0,,50,West
    Alone,5000,paper,unpacked,0,0,0,,50,
    G1,8000000,paper,unpacked,0,0,0,,50,Nil

    """
  policies = """
    {policies_header}
    Capped,0,4000
    West,1000,
    East,0,5000
    Nil,0,0

    """
  report = """
    5 works, agreed value CHF 17'016'000.00

    Scenario  Damaged  Written off           Loss         Owners    Insurer  Reinsurers
    flood           5            5  17'016'000.00  16'997'000.00  19'000.00        0.00

    == flood: 140 cm of water ==
    Restoration                  0.00
    Lost value                   0.00
    Write-offs          17'016'000.00
    Loss                17'016'000.00
    Due                 17'016'000.00
    Policy deductibles       1'000.00
    Over policy limits  16'996'000.00
    Claims                  19'000.00

    Largest claims  Verdict        Loss     Claim     Owner   Insurer  Reinsurers
    E1              write off  5'000.00  5'000.00      0.00  5'000.00        0.00
    F1              write off  6'000.00  5'000.00  1'000.00  5'000.00        0.00

    Largest policies  Damaged      Loss       Due     Claim     Owner
    West                    1  6'000.00  6'000.00  5'000.00  1'000.00
    East                    1  5'000.00  5'000.00  5'000.00      0.00

    """
  expect_report(Files { works, policies }, report, "--top 2")
}

test "policies' names are compared as ids are, and printed as their file has them" with machine {
  works = """
    {works_header},policy
    M1,3000,paper,unpacked,0,0,0,,50, Mu\u{308}ller 
    M2,1000,paper,unpacked,0,0,0,,50,M\u{fc}ller
    M3,500,paper,unpacked,0,0,0,,50,m\u{fc}ller

    """
  policies = """
    Limit;broker;Policy;Deductible
    ;direct;M\u{fc}ller;1000
    ;direct;m\u{fc}ller;0

    """
  report = """
    3 works, agreed value CHF 4'500.00

    Scenario  Damaged  Written off      Loss    Owners   Insurer  Reinsurers
    flood           3            3  4'500.00  1'000.00  3'500.00        0.00

    == flood: 140 cm of water ==
    Restoration             0.00
    Lost value              0.00
    Write-offs          4'500.00
    Loss                4'500.00
    Due                 4'500.00
    Policy deductibles  1'000.00
    Over policy limits      0.00
    Claims              3'500.00

    Largest claims  Verdict        Loss     Claim   Owner   Insurer  Reinsurers
    M1              write off  3'000.00  2'250.00  750.00  2'250.00        0.00
    M2              write off  1'000.00    750.00  250.00    750.00        0.00
    M3              write off    500.00    500.00    0.00    500.00        0.00

    Largest policies  Damaged      Loss       Due     Claim     Owner
    M\u{fc}ller                  2  4'000.00  4'000.00  3'000.00  1'000.00
    m\u{fc}ller                  1    500.00    500.00    500.00      0.00

    """
  expect_report(Files { works, policies }, report)
}

test "even an undamaged work's policy has to be listed" with machine {
  works = """
    {works_header},policy
    K1,1000,paper,unpacked,0,0,0,,50,Keller
    K2,1000,paper,unpacked,200,0,0,,50,Kellre

    """
  files = Files { works, policies: "{policies_header}\nKeller,0,\n" }
  message = "works.csv: the policy \"Kellre\" isn't listed, on line 3"
  expect_refusal(files, message)
}

test "a policy can't be listed twice" with machine {
  works = """
    {works_header},policy
    K1,1000,paper,unpacked,0,0,0,,50,Keller

    """
  policies = """
    {policies_header}
    M\u{fc}ller,0,
    Keller,0,
    Mu\u{308}ller,500,9000

    """
  message = "policies.csv: the policy \"Mu\u{308}ller\" is used twice, on line 4"
  expect_refusal(Files { works, policies }, message)
}

test "with policies, the works need a column for them" with machine {
  files = Files {
    works: "{works_header}\nK1,1000,paper,unpacked,0,0,0,,50\n",
    policies: "{policies_header}\nKeller,0,\n",
  }

  message = "works.csv: there's no column named policy"
  expect_refusal(files, message)
}

test "transport is in the ledger's losses and shares, up to the agreed value" with machine {
  with_sample(() => {
    works = """
      {works_header}
      Wet,20000,photograph,unpacked,45,1000,0,,60
      Cheap,2000,photograph,unpacked,45,0,0,,60
      Soaked,30000,photograph,unpacked,0,0,0,,60
      Dry,50000,photograph,unpacked,200,0,0,,60

      """
    write_file("works.csv", works)
    write_file("scenarios.csv", "{scenarios_header}\nflood,50,,\n")
    write_file("treaties.csv", "{treaties_header}\nAare Re,0,,50\n")
    options = "--transport 1800 --treaties treaties.csv --ledger out.csv" + each("", " --plain")
    expect run_command("works.csv scenarios.csv {options}").stdout.contains("""
      Restoration     910.00
      Lost value      220.00
      Transport     3'370.00
      Write-offs   30'000.00
      Loss         34'500.00
      """)
    expect read_file("out.csv") == """
      \u{feff}scenario,id,agreed_value,restoration,lost_value,written_off,loss,owner,insurer,reinsurers
      flood,Wet,20000.00,500.00,200.00,false,2500.00,1000.00,750.00,750.00
      flood,Cheap,2000.00,410.00,20.00,false,2000.00,0.00,1000.00,1000.00
      flood,Soaked,30000.00,5500.00,30000.00,true,30000.00,0.00,15000.00,15000.00

      """
  })
}

test "a wrong transport rate exits with 2, and names the option" with machine {
  with_sample(() => {
    for rate in ["1.500", "1000000.01", "-1", "1e3", "free"] {
      expect run_command("works.csv scenarios.csv --transport {rate}") == CommandResult {
        exit_code: 2,
        stderr: "artloss: --transport has to be from 0 to 1000000, written as 1500 or 1500.50\n",
      }
    }
  })
}

test "only a work that's restored has transport" with machine {
  works = """
    {works_header}
    Wet,20000.00,photograph,unpacked,45,1000.00,0.00,,60.00
    Soaked,30000.00,photograph,unpacked,0,0.00,0.00,,60.00
    Dry,50000.00,photograph,unpacked,200,0.00,0.00,,60.00

    """
  files = Files { works, scenarios: "{scenarios_header}\nflood,50,,\nquiet night,,,\n" }
  report = """
    3 works, agreed value CHF 100'000.00

    Scenario     Damaged  Written off       Loss    Owners    Insurer  Reinsurers
    flood              2            1  32'200.00  1'000.00  31'200.00        0.00
    quiet night        0            0       0.00      0.00       0.00        0.00

    == flood: 50 cm of water ==
    Restoration     500.00
    Lost value      200.00
    Transport     1'500.00
    Write-offs   30'000.00
    Loss         32'200.00
    Claims       31'200.00

    Largest claims  Verdict         Loss      Claim     Owner    Insurer  Reinsurers
    Soaked          write off  30'000.00  30'000.00      0.00  30'000.00        0.00
    Wet             restore     2'200.00   1'200.00  1'000.00   1'200.00        0.00

    == quiet night: no water, smoke or heat ==
    Restoration  0.00
    Lost value   0.00
    Transport    0.00
    Write-offs   0.00
    Loss         0.00
    Claims       0.00

    """
  expect_report(files, report, "--transport 1500")
}

test "transport doesn't count toward the write-off threshold" with machine {
  works = """
    {works_header}
    Nearly lost,100000.00,photograph,unpacked,25,0.00,0.00,,30.00
    Just lost,80000.00,photograph,unpacked,25,0.00,0.00,,30.00

    """
  files = Files { works, scenarios: "{scenarios_header}\nflood,50,,\n" }
  report = """
    2 works, agreed value CHF 180'000.00

    Scenario  Damaged  Written off        Loss  Owners     Insurer  Reinsurers
    flood           2            1  111'000.00    0.00  111'000.00        0.00

    == flood: 50 cm of water ==
    Restoration    4'500.00
    Lost value    25'000.00
    Transport      1'500.00
    Write-offs    80'000.00
    Loss         111'000.00
    Claims       111'000.00

    Largest claims  Verdict         Loss      Claim  Owner    Insurer  Reinsurers
    Just lost       write off  80'000.00  80'000.00   0.00  80'000.00        0.00
    Nearly lost     restore    31'000.00  31'000.00   0.00  31'000.00        0.00

    """
  expect_report(files, report, "--transport 1500")
}

test "transport goes through a work's own terms" with machine {
  works = """
    {works_header}
    Capped,100000.00,photograph,unpacked,0,0.00,0.00,2000.00,60.00
    Shared,100000.00,photograph,unpacked,0,100.00,10.00,,60.00
    Under deductible,100000.00,photograph,unpacked,0,5000.00,0.00,,60.00

    """
  files = Files { works, scenarios: "{scenarios_header}\nleak,5,,\n" }
  report = """
    3 works, agreed value CHF 300'000.00

    Scenario  Damaged  Written off      Loss    Owners   Insurer  Reinsurers
    leak            3            0  8'101.65  3'761.15  4'340.50        0.00

    == leak: 5 cm of water ==
    Restoration  2'700.00
    Lost value   3'000.00
    Transport    2'401.65
    Write-offs       0.00
    Loss         8'101.65
    Claims       4'340.50

    Largest claims  Verdict      Loss     Claim   Owner   Insurer  Reinsurers
    Shared          restore  2'700.55  2'340.50  360.05  2'340.50        0.00
    Capped          restore  2'700.55  2'000.00  700.55  2'000.00        0.00

    """
  expect_report(files, report, "--transport 800.55 --top 2")
}

test "transport goes through the policies and the treaties" with machine {
  works = """
    {works_header},policy
    A,100000.00,photograph,unpacked,0,0.00,0.00,,60.00,North
    B,40000.00,photograph,unpacked,0,0.00,0.00,,60.00,North
    C,40000.00,photograph,unpacked,0,0.00,0.00,,60.00,South
    D,200000.00,photograph,unpacked,0,0.00,0.00,,60.00,

    """
  files = Files {
    works,
    scenarios: "{scenarios_header}\nleak,5,,\n",
    treaties: "{treaties_header}\nAare Re,6000.00,,50.00\n",
    policies: "{policies_header}\nNorth,500.00,4000.00\nSouth,1500.00,\n",
  }

  report = """
    4 works, agreed value CHF 380'000.00

    Scenario  Damaged  Written off       Loss    Owners   Insurer  Reinsurers
    leak            4            0  11'300.00  2'400.00  7'450.00    1'450.00

    == leak: 5 cm of water ==
    Restoration          3'500.00
    Lost value           3'800.00
    Transport            4'000.00
    Write-offs               0.00
    Loss                11'300.00
    Due                 11'300.00
    Policy deductibles   2'000.00
    Over policy limits     400.00
    Claims               8'900.00

    Largest claims  Verdict      Loss     Claim     Owner   Insurer  Reinsurers
    D               restore  4'400.00  4'400.00      0.00  3'683.14      716.86
    A               restore  2'900.00  2'367.34    532.66  1'981.65      385.69
    B               restore  2'000.00  1'632.66    367.34  1'366.67      265.99
    C               restore  2'000.00    500.00  1'500.00    418.54       81.46

    Largest policies  Damaged      Loss       Due     Claim     Owner
    North                   2  4'900.00  4'900.00  4'000.00    900.00
    South                   1  2'000.00  2'000.00    500.00  1'500.00

    Reinsurer  Attachment  Limit  Share      Pays
    Aare Re      6'000.00   none    50%  1'450.00

    """
  expect_report(files, report, "--transport 1000")
}

test "a transport rate of 0 still has its line" with machine {
  works = """
    {works_header}
    Wet,20000.00,photograph,unpacked,0,0.00,0.00,,60.00

    """
  files = Files { works, scenarios: "{scenarios_header}\nleak,5,,\n" }
  report = """
    1 work, agreed value CHF 20'000.00

    Scenario  Damaged  Written off    Loss  Owners  Insurer  Reinsurers
    leak            1            0  700.00    0.00   700.00        0.00

    == leak: 5 cm of water ==
    Restoration  500.00
    Lost value   200.00
    Transport      0.00
    Write-offs     0.00
    Loss         700.00
    Claims       700.00

    Largest claims  Verdict    Loss   Claim  Owner  Insurer  Reinsurers
    Wet             restore  700.00  700.00   0.00   700.00        0.00

    """
  expect_report(files, report, "--transport 0")
}

test "a second --treaties doesn't drop the first" with machine {
  with_sample(() => {
    write_file("low.csv", "{treaties_header}\nAare Re,1000000,1000000,100\n")
    write_file("high.csv", "{treaties_header}\nGotthard Re,2000000,,90\n")
    expect_given_twice("--treaties", "--treaties low.csv --treaties high.csv --ledger out.csv")
  })
}

fn expect_given_twice(option: Str, options: Str) {
  result = run_command("works.csv scenarios.csv {options}")
  expect result.exit_code == 2
  expect result.stderr.starts_with("artloss: {option} was given twice")
  expect result.stdout == "" and read_file("out.csv") is none
}

test "no option takes a second value, even the same one, but --plain may repeat" with machine {
  values: List<(Text, Text)> = [
    ("--policies", "policies.csv"),
    ("--treaties", "treaties.csv"),
    ("--transport", "0"),
    ("--ledger", "out.csv"),
    ("--top", "3"),
  ]
  with_sample(() => {
    for (option, value) in values {
      expect_given_twice(option, "{option} {value} {option} {value}")
      expect_given_twice(option, "{option}={value} --plain {option} {value}")
    }

    expect run_command("works.csv scenarios.csv --plain --plain").exit_code == 0
  })
}

test "a treaty doesn't pay twice if its repeat has an invisible difference" with machine {
  repeat = each("Aare\u{a0}Re", "Aare Re\u{200e}")
  treaties = "{treaties_header}\nAare Re,1000000,4000000,40\n{repeat},1000000,4000000,40\n"
  expect_refusal(Files { treaties }, "treaties.csv: this treaty is listed twice, on line 3")
}

test "a work doesn't count twice if its repeat has an invisible difference" with machine {
  repeat = "Zu\u{308}\u{ad}rich\u{2009}1929 \u{200e}"
  rows = ["Z\u{fc}rich 1929", "Bern", repeat].map(id => "{id},100000,paper,unpacked,0,0,0,,50\n")
  message =
    "works.csv: the id \"{repeat.replace("\u{200e}", `\xe2\x80\x8e`)}\" is used twice, on line 4"
  expect_refusal(Files { works: "{works_header}\n{rows.join("")}" }, message)
}

test "a work finds its policy despite an invisible difference" with machine {
  works = """
    {works_header},policy
    K 1,4000000,paper,unpacked,0,0,0,,50,Keller\u{a0}Collection
    K1,2000000,paper,unpacked,0,0,0,,50,Keller Col\u{ad}lection\u{200e}
    K2,500000,paper,unpacked,0,0,0,,50,\u{200e}

    """
  files = Files { works, policies: "{policies_header}\nKeller Collection,60000,3000000\n" }
  report = """
    3 works, agreed value CHF 6'500'000.00

    Scenario  Damaged  Written off          Loss        Owners       Insurer  Reinsurers
    flood           3            3  6'500'000.00  3'000'000.00  3'500'000.00        0.00

    == flood: 140 cm of water ==
    Restoration                 0.00
    Lost value                  0.00
    Write-offs          6'500'000.00
    Loss                6'500'000.00
    Due                 6'500'000.00
    Policy deductibles     60'000.00
    Over policy limits  2'940'000.00
    Claims              3'500'000.00

    Largest claims  Verdict            Loss         Claim         Owner       Insurer  Reinsurers
    K 1             write off  4'000'000.00  2'000'000.00  2'000'000.00  2'000'000.00        0.00
    K1              write off  2'000'000.00  1'000'000.00  1'000'000.00  1'000'000.00        0.00
    K2              write off    500'000.00    500'000.00          0.00    500'000.00        0.00

    Largest policies   Damaged          Loss           Due         Claim         Owner
    Keller Collection        2  6'000'000.00  6'000'000.00  3'000'000.00  3'000'000.00

    """
  expect_report(files, report)
}

test "commas in an unused heading don't get a file with semicolons refused" with machine {
  works = """
    {works_header},policy
    K1,4000000,paper,unpacked,0,0,0,,50,Keller Collection
    M1,200000,paper,unpacked,0,0,0,,50,Galerie Müller

    """
  policies = """
    policy;deductible;limit;Name, Vorname, Strasse, PLZ, Ort
    Keller Collection;60000;3000000;Keller, Anna, Seeweg 1, 3600, Thun
    Galerie Müller;10000;;Müller, Beat, Rain 2, 3011, Bern

    """
  report = """
    2 works, agreed value CHF 4'200'000.00

    Scenario  Damaged  Written off          Loss        Owners       Insurer  Reinsurers
    flood           2            2  4'200'000.00  1'010'000.00  3'190'000.00        0.00

    == flood: 140 cm of water ==
    Restoration                 0.00
    Lost value                  0.00
    Write-offs          4'200'000.00
    Loss                4'200'000.00
    Due                 4'200'000.00
    Policy deductibles     70'000.00
    Over policy limits    940'000.00
    Claims              3'190'000.00

    Largest claims  Verdict            Loss         Claim         Owner       Insurer  Reinsurers
    K1              write off  4'000'000.00  3'000'000.00  1'000'000.00  3'000'000.00        0.00
    M1              write off    200'000.00    190'000.00     10'000.00    190'000.00        0.00

    Largest policies   Damaged          Loss           Due         Claim         Owner
    Keller Collection        1  4'000'000.00  4'000'000.00  3'000'000.00  1'000'000.00
    Galerie Müller           1    200'000.00    200'000.00    190'000.00     10'000.00

    """
  expect_report(Files { works, policies }, report)
}

test "blank rows and two columns of notes don't get a good file refused" with machine {
  rows = "A1,3000000,paper,unpacked,0,0,0,,50,x,y\n \n,,\nA2,1000000,paper,unpacked,0,0,0,,50,,z\n"
  files = Files {
    works: ",,,,,,,,,,\n{works_header},note,note\n{rows}",
    scenarios: "{scenarios_header}\nflood,140,,\n \n",
    treaties: ";;;\nreinsurer;attachment;limit;share_percent\n ;\t\nAare Re;1000000;4000000;40\n",
  }

  report = """
    2 works, agreed value CHF 4'000'000.00

    Scenario  Damaged  Written off          Loss  Owners       Insurer    Reinsurers
    flood           2            2  4'000'000.00    0.00  2'800'000.00  1'200'000.00

    == flood: 140 cm of water ==
    Restoration          0.00
    Lost value           0.00
    Write-offs   4'000'000.00
    Loss         4'000'000.00
    Claims       4'000'000.00

    Largest claims  Verdict            Loss         Claim  Owner       Insurer  Reinsurers
    A1              write off  3'000'000.00  3'000'000.00   0.00  2'100'000.00  900'000.00
    A2              write off  1'000'000.00  1'000'000.00   0.00    700'000.00  300'000.00

    Reinsurer    Attachment         Limit  Share          Pays
    Aare Re    1'000'000.00  4'000'000.00    40%  1'200'000.00

    """
  expect_report(files, report)
}

test "a second column of limits is refused, with the header's line" with machine {
  works = ",,,,,,,,,\n{works_header},limit\nA1,3000000,paper,unpacked,0,0,0,,50,1000\n"
  expect_refusal(Files { works }, "works.csv: two columns have the same name, on line 2")
}
