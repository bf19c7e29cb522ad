// Transport to the restorer.
import server/scenarios as machine { read_file, run_command }
import /src/fixtures { policies_header, scenarios_header, treaties_header, works_header }
import /src/main { Files, expect_report, with_files }

test "only a work that's restored has transport" with machine {
  works = """
    {works_header}
    Wet,20000.00,photograph,unpacked,45,1000.00,0.00,,60.00
    Soaked,30000.00,photograph,unpacked,0,0.00,0.00,,60.00
    Dry,50000.00,photograph,unpacked,200,0.00,0.00,,60.00

    """
  files = Files { works, scenarios: "{scenarios_header}\nflood,50,,\nquiet night,,,\n" }
  report = """
    3 works, agreed value CHF 100'000.00

    Scenario     Damaged  Written off       Loss    Owners    Insurer  Reinsurers
    flood              2            1  32'200.00  1'000.00  31'200.00        0.00
    quiet night        0            0       0.00      0.00       0.00        0.00

    == flood: 50 cm of water ==
    Restoration     500.00
    Lost value      200.00
    Transport     1'500.00
    Write-offs   30'000.00
    Loss         32'200.00
    Claims       31'200.00

    Largest claims  Verdict         Loss      Claim     Owner    Insurer  Reinsurers
    Soaked          write off  30'000.00  30'000.00      0.00  30'000.00        0.00
    Wet             restore     2'200.00   1'200.00  1'000.00   1'200.00        0.00

    == quiet night: no water, smoke or heat ==
    Restoration  0.00
    Lost value   0.00
    Transport    0.00
    Write-offs   0.00
    Loss         0.00
    Claims       0.00

    """
  expect_report(files, report, "--transport 1500")
}

test "transport doesn't count toward the write-off threshold" with machine {
  works = """
    {works_header}
    Nearly lost,100000.00,photograph,unpacked,25,0.00,0.00,,30.00
    Just lost,80000.00,photograph,unpacked,25,0.00,0.00,,30.00

    """
  files = Files { works, scenarios: "{scenarios_header}\nflood,50,,\n" }
  report = """
    2 works, agreed value CHF 180'000.00

    Scenario  Damaged  Written off        Loss  Owners     Insurer  Reinsurers
    flood           2            1  111'000.00    0.00  111'000.00        0.00

    == flood: 50 cm of water ==
    Restoration    4'500.00
    Lost value    25'000.00
    Transport      1'500.00
    Write-offs    80'000.00
    Loss         111'000.00
    Claims       111'000.00

    Largest claims  Verdict         Loss      Claim  Owner    Insurer  Reinsurers
    Just lost       write off  80'000.00  80'000.00   0.00  80'000.00        0.00
    Nearly lost     restore    31'000.00  31'000.00   0.00  31'000.00        0.00

    """
  expect_report(files, report, "--transport 1500")
}

test "a transport rate of 0 still has its line" with machine {
  works = """
    {works_header}
    Wet,20000.00,photograph,unpacked,0,0.00,0.00,,60.00

    """
  files = Files { works, scenarios: "{scenarios_header}\nleak,5,,\n" }
  report = """
    1 work, agreed value CHF 20'000.00

    Scenario  Damaged  Written off    Loss  Owners  Insurer  Reinsurers
    leak            1            0  700.00    0.00   700.00        0.00

    == leak: 5 cm of water ==
    Restoration  500.00
    Lost value   200.00
    Transport      0.00
    Write-offs     0.00
    Loss         700.00
    Claims       700.00

    Largest claims  Verdict    Loss   Claim  Owner  Insurer  Reinsurers
    Wet             restore  700.00  700.00   0.00   700.00        0.00

    """
  expect_report(files, report, "--transport 0")
}

test "transport goes through a work's own terms" with machine {
  works = """
    {works_header}
    Capped,100000.00,photograph,unpacked,0,0.00,0.00,2000.00,60.00
    Shared,100000.00,photograph,unpacked,0,100.00,10.00,,60.00
    Under deductible,100000.00,photograph,unpacked,0,5000.00,0.00,,60.00

    """
  files = Files { works, scenarios: "{scenarios_header}\nleak,5,,\n" }
  report = """
    3 works, agreed value CHF 300'000.00

    Scenario  Damaged  Written off      Loss    Owners   Insurer  Reinsurers
    leak            3            0  8'101.65  3'761.15  4'340.50        0.00

    == leak: 5 cm of water ==
    Restoration  2'700.00
    Lost value   3'000.00
    Transport    2'401.65
    Write-offs       0.00
    Loss         8'101.65
    Claims       4'340.50

    Largest claims  Verdict      Loss     Claim   Owner   Insurer  Reinsurers
    Shared          restore  2'700.55  2'340.50  360.05  2'340.50        0.00
    Capped          restore  2'700.55  2'000.00  700.55  2'000.00        0.00

    """
  expect_report(files, report, "--transport 800.55 --top 2")
}

test "transport goes through the policies and the treaties" with machine {
  works = """
    {works_header},policy
    A,100000.00,photograph,unpacked,0,0.00,0.00,,60.00,North
    B,40000.00,photograph,unpacked,0,0.00,0.00,,60.00,North
    C,40000.00,photograph,unpacked,0,0.00,0.00,,60.00,South
    D,200000.00,photograph,unpacked,0,0.00,0.00,,60.00,

    """
  files = Files {
    works,
    scenarios: "{scenarios_header}\nleak,5,,\n",
    treaties: "{treaties_header}\nAare Re,6000.00,,50.00\n",
    policies: "{policies_header}\nNorth,500.00,4000.00\nSouth,1500.00,\n",
  }

  report = """
    4 works, agreed value CHF 380'000.00

    Scenario  Damaged  Written off       Loss    Owners   Insurer  Reinsurers
    leak            4            0  11'300.00  2'400.00  7'450.00    1'450.00

    == leak: 5 cm of water ==
    Restoration          3'500.00
    Lost value           3'800.00
    Transport            4'000.00
    Write-offs               0.00
    Loss                11'300.00
    Due                 11'300.00
    Policy deductibles   2'000.00
    Over policy limits     400.00
    Claims               8'900.00

    Largest claims  Verdict      Loss     Claim     Owner   Insurer  Reinsurers
    D               restore  4'400.00  4'400.00      0.00  3'683.14      716.86
    A               restore  2'900.00  2'367.34    532.66  1'981.65      385.69
    B               restore  2'000.00  1'632.66    367.34  1'366.67      265.99
    C               restore  2'000.00    500.00  1'500.00    418.54       81.46

    Largest policies  Damaged      Loss       Due     Claim     Owner
    North                   2  4'900.00  4'900.00  4'000.00    900.00
    South                   1  2'000.00  2'000.00    500.00  1'500.00

    Reinsurer  Attachment  Limit  Share      Pays
    Aare Re      6'000.00   none    50%  1'450.00

    """
  expect_report(files, report, "--transport 1000")
}

test "transport is in the ledger's losses and shares, up to the agreed value" with machine {
  works = """
    {works_header}
    Wet,20000,photograph,unpacked,45,1000,0,,60
    Cheap,2000,photograph,unpacked,45,0,0,,60
    Soaked,30000,photograph,unpacked,0,0,0,,60
    Dry,50000,photograph,unpacked,200,0,0,,60

    """
  files = Files {
    works,
    scenarios: "{scenarios_header}\nflood,50,,\n",
    treaties: "{treaties_header}\nAare Re,0,,50\n",
  }

  with_files(files, () => {
    command = each(files.commands("--transport 1800 --ledger out.csv"))
    expect run_command(command).stdout.contains("""
      Restoration     910.00
      Lost value      220.00
      Transport     3'370.00
      Write-offs   30'000.00
      Loss         34'500.00
      """)
    expect read_file("out.csv") == """
      \u{feff}scenario,id,agreed_value,restoration,lost_value,written_off,loss,owner,insurer,reinsurers
      flood,Wet,20000.00,500.00,200.00,false,2500.00,1000.00,750.00,750.00
      flood,Cheap,2000.00,410.00,20.00,false,2000.00,0.00,1000.00,1000.00
      flood,Soaked,30000.00,5500.00,30000.00,true,30000.00,0.00,15000.00,15000.00

      """
  })
}

test "transport stops at a cheap work's agreed value" with machine {
  works = """
    {works_header}
    Cheap,2000.00,paper,unpacked,15,0.00,0.00,,50.00
    Dear,200000.00,paper,unpacked,15,0.00,0.00,,50.00

    """
  files = Files { works, scenarios: "{scenarios_header}\npipe,18,,\n" }
  report = """
    2 works, agreed value CHF 202'000.00

    Scenario  Damaged  Written off      Loss  Owners   Insurer  Reinsurers
    pipe            2            0  5'244.00    0.00  5'244.00        0.00

    == pipe: 18 cm of water ==
    Restoration  1'193.40
    Lost value     585.80
    Transport    3'464.80
    Write-offs       0.00
    Loss         5'244.00
    Claims       5'244.00

    Largest claims  Verdict      Loss     Claim  Owner   Insurer  Reinsurers
    Dear            restore  3'244.00  3'244.00   0.00  3'244.00        0.00
    Cheap           restore  2'000.00  2'000.00   0.00  2'000.00        0.00

    """
  expect_report(files, report, "--transport 1800")
}
