// When two ids are the same work.
import server/scenarios as machine { CommandResult, run_command, write_file }
import /src/fixtures { works_header }
import /src/main { Files, expect_refusal, expect_report, no_treaties, sample_works, with_sample }

test "accents and case tell ids apart, and they're printed as written" with machine {
  works = """
    {works_header}
    Zu\u{308}rich,400000.00,paper,unpacked,0,0.00,0.00,,50.00
    Zurich,300000.00,paper,unpacked,0,0.00,0.00,,50.00
    1998.12a,200000.00,paper,unpacked,0,0.00,0.00,,50.00
    1998.12A,100000.00,paper,unpacked,0,0.00,0.00,,50.00

    """
  report = """
    4 works, agreed value CHF 1'000'000.00

    Scenario  Damaged  Written off          Loss  Owners       Insurer  Reinsurers
    flood           4            4  1'000'000.00    0.00  1'000'000.00        0.00

    == flood: 140 cm of water ==
    Restoration          0.00
    Lost value           0.00
    Write-offs   1'000'000.00
    Loss         1'000'000.00
    Claims       1'000'000.00

    Largest claims  Verdict          Loss       Claim  Owner     Insurer  Reinsurers
    Zu\u{308}rich          write off  400'000.00  400'000.00   0.00  400'000.00        0.00
    Zurich          write off  300'000.00  300'000.00   0.00  300'000.00        0.00
    1998.12a        write off  200'000.00  200'000.00   0.00  200'000.00        0.00
    1998.12A        write off  100'000.00  100'000.00   0.00  100'000.00        0.00

    """
  expect_report(Files { works, treaties: no_treaties }, report)
}

test "a work doesn't count twice if its accent was typed two ways" with machine {
  rows =
    ["Z\u{fc}rich", "Bern", "Zu\u{308}rich"].map(id => "{id},100000,paper,unpacked,0,0,0,,50\n")
  message = "works.csv: the id \"Zu\u{308}rich\" is used twice, on line 4"
  expect_refusal(Files { works: "{works_header}\n{rows.join("")}" }, message)
}

test "a no-break space after its id doesn't let a work count twice" with machine {
  with_sample(() => {
    write_file("twice.csv", concat([
      sample_works,
      "Blue Vase\u{a0},64000.50,ceramic,crate,120,500,0,,75,\n",
    ]))
    expect run_command("twice.csv scenarios.csv" + each("", " --plain")) == CommandResult {
      exit_code: 1,
      stderr: "artloss: twice.csv: the id \"Blue Vase\" is used twice, on line 10\n",
    }
  })
}

test "a work doesn't count twice if its repeat has an invisible difference" with machine {
  repeat = "Zu\u{308}\u{ad}rich\u{2009}1929 \u{200e}"
  rows = ["Z\u{fc}rich 1929", "Bern", repeat].map(id => "{id},100000,paper,unpacked,0,0,0,,50\n")
  message =
    "works.csv: the id \"{repeat.replace("\u{200e}", `\xe2\x80\x8e`)}\" is used twice, on line 4"
  expect_refusal(Files { works: "{works_header}\n{rows.join("")}" }, message)
}
