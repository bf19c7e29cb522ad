// What the report shows.
import server/scenarios as machine { run_command, start_command, write_file }
import /src/fixtures { policies_header, scenarios_header, treaties_header, works_header }
import /src/main { Files, expect_report, with_sample }

test "each of many scenarios has its section, in the file's order" with machine {
  with_sample(() => {
    names = List.filled_by(530, i => "night {i}")
    rows = names.map(name => "{name},,,\n").join("")
    write_file("many.csv", "{scenarios_header}\n{rows}")
    printed = run_command("works.csv many.csv").stdout
    expect printed.lines()
        .filter_map(line => line.strip_prefix("== ").map(rest => "{rest.cut(':').0}"))
      == names
  })
}

test "a name can't send control codes to the terminal" with machine {
  with_sample(() => {
    write_file("odd.csv", "{scenarios_header}\n\u{1b}[2J,,,\n")
    printed = run_command("works.csv odd.csv").stdout
    expect printed.contains("== \u{fffd}[2J: no water, smoke or heat ==")
    expect not printed.contains("\u{1b}")
  })
}

test "a reader that goes away ends the tool with 141" with machine {
  with_sample(() => {
    process = start_command("works.csv scenarios.csv")
    process.close_output()
    expect process.wait_for_exit(1m) == 141
  })
}

test "smoke, heat and water harm each work by its material, packing and shelf" with machine {
  works = """
    {works_header.replace(",", "|")}
    Lake|1000000.00|painting|unpacked|0|0.00|0.00||60.00
    Tapestry|200000.00|textile|wrapped|124|1000.00|12.50||60.00
    Altar|500000.00|wood|crate|250|0.00|0.00|100000.00|60.00
    Negative|40000.00|photograph|climate_crate|600|0.00|0.00||60.00
    Torso|300000.00|stone|unpacked|5|0.00|0.00||60.00

    """
  scenarios = """
    {scenarios_header.replace(",", "\t")}
    smoke\t\t80\t
    heat\t\t\t120
    fire and hoses\t10\t60\t300

    """
  report = """
    5 works, agreed value CHF 2'040'000.00

    Scenario        Damaged  Written off          Loss      Owners       Insurer  Reinsurers
    smoke                 5            0     76'892.00    2'150.90     74'741.10        0.00
    heat                  4            0     38'505.20    2'025.65     36'479.55        0.00
    fire and hoses        5            3  1'467'243.60  146'815.00  1'320'428.60        0.00

    == smoke: 80% smoke ==
    Restoration  24'560.00
    Lost value   52'332.00
    Write-offs        0.00
    Loss         76'892.00
    Claims       74'741.10

    Largest claims  Verdict       Loss      Claim     Owner    Insurer  Reinsurers
    Lake            restore  55'000.00  55'000.00      0.00  55'000.00        0.00
    Tapestry        restore  10'207.20   8'056.30  2'150.90   8'056.30        0.00
    Torso           restore   7'774.80   7'774.80      0.00   7'774.80        0.00
    Altar           restore   3'790.00   3'790.00      0.00   3'790.00        0.00
    Negative        restore     120.00     120.00      0.00     120.00        0.00

    == heat: 120 °C ==
    Restoration  16'165.20
    Lost value   22'340.00
    Write-offs        0.00
    Loss         38'505.20
    Claims       36'479.55

    Largest claims  Verdict       Loss      Claim     Owner    Insurer  Reinsurers
    Lake            restore  17'500.00  17'500.00      0.00  17'500.00        0.00
    Tapestry        restore   9'205.20   7'179.55  2'025.65   7'179.55        0.00
    Altar           restore   6'400.00   6'400.00      0.00   6'400.00        0.00
    Negative        restore   5'400.00   5'400.00      0.00   5'400.00        0.00

    == fire and hoses: 10 cm of water, 60% smoke, 300 °C ==
    Restoration     27'923.60
    Lost value     199'320.00
    Write-offs   1'240'000.00
    Loss         1'467'243.60
    Claims       1'320'428.60

    Largest claims  Verdict            Loss         Claim       Owner       Insurer  Reinsurers
    Lake            write off  1'000'000.00  1'000'000.00        0.00  1'000'000.00        0.00
    Tapestry        write off    200'000.00    174'125.00   25'875.00    174'125.00        0.00
    Altar           restore      220'940.00    100'000.00  120'940.00    100'000.00        0.00
    Negative        write off     40'000.00     40'000.00        0.00     40'000.00        0.00
    Torso           restore        6'303.60      6'303.60        0.00      6'303.60        0.00

    """
  expect_report(Files { works, scenarios }, report)
}

test "a file of no works gives a report of zeros" with machine {
  files = Files { works: "{works_header}\n", scenarios: "{scenarios_header}\nfire,,80,300\n" }
  report = """
    0 works, agreed value CHF 0.00

    Scenario  Damaged  Written off  Loss  Owners  Insurer  Reinsurers
    fire            0            0  0.00    0.00     0.00        0.00

    == fire: 80% smoke, 300 °C ==
    Restoration  0.00
    Lost value   0.00
    Write-offs   0.00
    Loss         0.00
    Claims       0.00

    """
  expect_report(files, report)
}

test "the dearest work and the cheapest are settled to the centime" with machine {
  works = """
    {works_header},policy
    Dearest,2000000000.00,stone,climate_crate,10000,0.00,0.00,,100.00,Museum
    Least,0.01,glass,crate,0,0.00,0.00,,0.01,

    """
  treaties = """
    {treaties_header}
    Top Re,1000000000.00,,33.33
    Low Re,0.00,1000000000.00,12.50

    """
  files = Files {
    works,
    scenarios: "{scenarios_header}\nworst,10000,100,2000\n",
    treaties,
    policies: "{policies_header}\nMuseum,0.01,\n",
  }

  report = """
    2 works, agreed value CHF 2'000'000'000.01

    Scenario  Damaged  Written off              Loss  Owners           Insurer      Reinsurers
    worst           2            2  2'000'000'000.01    0.01  1'541'700'000.00  458'300'000.00

    == worst: 10000 cm of water, 100% smoke, 2000 °C ==
    Restoration                     0.00
    Lost value                      0.00
    Write-offs          2'000'000'000.01
    Loss                2'000'000'000.01
    Due                 2'000'000'000.01
    Policy deductibles              0.01
    Over policy limits              0.00
    Claims              2'000'000'000.00

    Reinsurer        Attachment             Limit   Share            Pays
    Low Re                 0.00  1'000'000'000.00   12.5%  125'000'000.00
    Top Re     1'000'000'000.00              none  33.33%  333'300'000.00

    """
  expect_report(files, report, "--top 0")
}
