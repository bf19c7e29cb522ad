// What the reinsurers pay.
import server/scenarios as machine { run_command }
import /src/fixtures { treaties_header, works_header }
import /src/main { Files, expect_refusal, expect_report, with_sample }

test "without treaties, the insurer keeps every claim" with machine {
  with_sample(() => {
    printed = run_command("works.csv scenarios.csv").stdout
    expect printed.contains("8'081'286.36  2'083'908.21  5'997'378.15        0.00\n")
    expect not printed.contains("Attachment")
  })
}

test "treaties that differ in any way all pay" with machine {
  works = "{works_header}\nA1,3000000,paper,unpacked,0,0,0,,50\n"
  treaties = """
    {treaties_header}
    Aare Re,0.00,1000000.00,40.00
    Aare Re,1000000.00,4000000.00,40.00
    Aare Re,1000000.00,4000000.00,10.00
    Rhone Re,1000000.00,4000000.00,40.00

    """
  report = """
    1 work, agreed value CHF 3'000'000.00

    Scenario  Damaged  Written off          Loss  Owners     Insurer    Reinsurers
    flood           1            1  3'000'000.00    0.00  800'000.00  2'200'000.00

    == flood: 140 cm of water ==
    Restoration          0.00
    Lost value           0.00
    Write-offs   3'000'000.00
    Loss         3'000'000.00
    Claims       3'000'000.00

    Largest claims  Verdict            Loss         Claim  Owner     Insurer    Reinsurers
    A1              write off  3'000'000.00  3'000'000.00   0.00  800'000.00  2'200'000.00

    Reinsurer    Attachment         Limit  Share        Pays
    Aare Re            0.00  1'000'000.00    40%  400'000.00
    Aare Re    1'000'000.00  4'000'000.00    40%  800'000.00
    Aare Re    1'000'000.00  4'000'000.00    10%  200'000.00
    Rhone Re   1'000'000.00  4'000'000.00    40%  800'000.00

    """
  expect_report(Files { works, treaties }, report)
}

test "a treaty that's pasted twice doesn't pay twice" with machine {
  treaties = """
    {treaties_header}
    Aare Re,1000000,4000000,40
    Rhone Re,1000000,4000000,10
    Aare Re,1000000.00,4000000,40.00

    """
  expect_refusal(Files { treaties }, "treaties.csv: this treaty is listed twice, on line 4")
}

test "a treaty doesn't pay twice if its repeat has an invisible difference" with machine {
  repeat = each("Aare\u{a0}Re", "Aare Re\u{200e}")
  treaties = "{treaties_header}\nAare Re,1000000,4000000,40\n{repeat},1000000,4000000,40\n"
  expect_refusal(Files { treaties }, "treaties.csv: this treaty is listed twice, on line 3")
}

test "layers can't overlap" with machine {
  treaties = """
    {treaties_header}
    Aare Re,0.00,50000.00,40.00
    Rhone Re,49999.00,,10.00

    """
  files = Files {
    works: "{works_header}\nA,100000.00,paper,unpacked,0,0.00,0.00,,60.00\n",
    treaties,
  }

  message = "treaties.csv: this layer overlaps another, on line 3"
  expect_refusal(files, message)
}
