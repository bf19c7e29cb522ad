// Which files are accepted, and which are refused.
import server/scenarios as machine { CommandResult, run_command, write_file }
import /src/fixtures { scenarios_header, works_header }
import /src/main { Files, expect_refusal, expect_report, no_treaties, with_sample }

test "a mistake in a file gives no report" with machine {
  with_sample(() => {
    write_file("bad.csv", "{scenarios_header}\nfire,,101,\n")
    expect run_command("works.csv bad.csv") == CommandResult {
      exit_code: 1,
      stderr: "artloss: bad.csv: smoke_percent: must be 0 to 100, on line 2\n",
    }
  })
}

test "a second column of limits is refused, with the header's line" with machine {
  works = ",,,,,,,,,\n{works_header},limit\nA1,3000000,paper,unpacked,0,0,0,,50,1000\n"
  expect_refusal(Files { works }, "works.csv: two columns have the same name, on line 2")
}

test "commas in an unused heading don't get a file with semicolons refused" with machine {
  works = """
    {works_header},policy
    K1,4000000,paper,unpacked,0,0,0,,50,Keller Collection
    M1,200000,paper,unpacked,0,0,0,,50,Galerie Müller

    """
  policies = """
    policy;deductible;limit;Name, Vorname, Strasse, PLZ, Ort
    Keller Collection;60000;3000000;Keller, Anna, Seeweg 1, 3600, Thun
    Galerie Müller;10000;;Müller, Beat, Rain 2, 3011, Bern

    """
  report = """
    2 works, agreed value CHF 4'200'000.00

    Scenario  Damaged  Written off          Loss        Owners       Insurer  Reinsurers
    flood           2            2  4'200'000.00  1'010'000.00  3'190'000.00        0.00

    == flood: 140 cm of water ==
    Restoration                 0.00
    Lost value                  0.00
    Write-offs          4'200'000.00
    Loss                4'200'000.00
    Due                 4'200'000.00
    Policy deductibles     70'000.00
    Over policy limits    940'000.00
    Claims              3'190'000.00

    Largest claims  Verdict            Loss         Claim         Owner       Insurer  Reinsurers
    K1              write off  4'000'000.00  3'000'000.00  1'000'000.00  3'000'000.00        0.00
    M1              write off    200'000.00    190'000.00     10'000.00    190'000.00        0.00

    Largest policies   Damaged          Loss           Due         Claim         Owner
    Keller Collection        1  4'000'000.00  4'000'000.00  3'000'000.00  1'000'000.00
    Galerie Müller           1    200'000.00    200'000.00    190'000.00     10'000.00

    """
  expect_report(Files { works, policies }, report)
}

test "blank rows and two columns of notes don't get a good file refused" with machine {
  rows = "A1,3000000,paper,unpacked,0,0,0,,50,x,y\n \n,,\nA2,1000000,paper,unpacked,0,0,0,,50,,z\n"
  files = Files {
    works: ",,,,,,,,,,\n{works_header},note,note\n{rows}",
    scenarios: "{scenarios_header}\nflood,140,,\n \n",
    treaties: ";;;\nreinsurer;attachment;limit;share_percent\n ;\t\nAare Re;1000000;4000000;40\n",
  }

  report = """
    2 works, agreed value CHF 4'000'000.00

    Scenario  Damaged  Written off          Loss  Owners       Insurer    Reinsurers
    flood           2            2  4'000'000.00    0.00  2'800'000.00  1'200'000.00

    == flood: 140 cm of water ==
    Restoration          0.00
    Lost value           0.00
    Write-offs   4'000'000.00
    Loss         4'000'000.00
    Claims       4'000'000.00

    Largest claims  Verdict            Loss         Claim  Owner       Insurer  Reinsurers
    A1              write off  3'000'000.00  3'000'000.00   0.00  2'100'000.00  900'000.00
    A2              write off  1'000'000.00  1'000'000.00   0.00    700'000.00  300'000.00

    Reinsurer    Attachment         Limit  Share          Pays
    Aare Re    1'000'000.00  4'000'000.00    40%  1'200'000.00

    """
  expect_report(files, report)
}

test "provenance notes of several lines are accepted" with machine {
  works = """
    {works_header},provenance
    A1,100000,paper,unpacked,0,0,0,,50,"Geneva, 1921, Basel, 1930, Bern, 1939
    Chur, 1952, Sion, 1960, Zug, 1974, Biel, 1988, Thun"
    A2,200000,paper,unpacked,0,0,0,,50,"framed
    glazed"

    """
  report = """
    2 works, agreed value CHF 300'000.00

    Scenario  Damaged  Written off        Loss  Owners     Insurer  Reinsurers
    flood           2            2  300'000.00    0.00  300'000.00        0.00

    == flood: 140 cm of water ==
    Restoration        0.00
    Lost value         0.00
    Write-offs   300'000.00
    Loss         300'000.00
    Claims       300'000.00

    Largest claims  Verdict          Loss       Claim  Owner     Insurer  Reinsurers
    A2              write off  200'000.00  200'000.00   0.00  200'000.00        0.00
    A1              write off  100'000.00  100'000.00   0.00  100'000.00        0.00

    """
  expect_report(Files { works, treaties: no_treaties }, report)
}

test "ditto marks don't lose a work" with machine {
  works = """
    {works_header.replace("id,", "id,artist,")}
    A1,Hodler,100000,paper,unpacked,0,0,0,,50
    A2,",4000000,paper,unpacked,0,0,0,,50
    A3,",200000,paper,unpacked,0,0,0,,50

    """
  expect_refusal(Files { works }, "works.csv: quotes may have joined rows, on line 3")
}

test "stray quotes don't lose a scenario" with machine {
  rows = "pipe,10,,,\"cellar\nflood,140,,,river\nfire,,80,300,rack 19\"\n"
  message = "scenarios.csv: quotes may have joined rows, on line 2"
  expect_refusal(Files { scenarios: "{scenarios_header},note\n{rows}" }, message)
}

test "ditto marks don't lose a treaty" with machine {
  treaties = """
    reinsurer;attachment;limit;share_percent
    Aare Re;0;1000000;40
    ";1000000;4000000;35
    ";5000000;4000000;90

    """
  expect_refusal(Files { treaties }, "treaties.csv: quotes may have joined rows, on line 3")
}

test "a value of 250.000 gets its file refused" with machine {
  works = """
    {works_header}
    A,100000.00,paper,unpacked,0,0.00,0.00,,60.00
    B,250.000,paper,unpacked,0,0,0,,60

    """
  message =
    "works.csv: agreed_value: the point in 250.000 could mark thousands or decimals, on line 3"
  expect_refusal(Files { works }, message)
}
