// Policies that cover a collection.
import server/scenarios as machine
import /src/fixtures { policies_header, scenarios_header, treaties_header, works_header }
import /src/main { Files, expect_refusal, expect_report }

test "a policy's limit caps its whole collection" with machine {
  works = """
    {works_header},policy
    K1,3000000,paper,unpacked,0,0,0,,50,Keller
    K2,2000000,paper,unpacked,0,0,0,,50,Keller
    K3,1000000,paper,unpacked,0,0,0,,50,Keller

    """
  files = Files {
    works,
    treaties: "{treaties_header}\nAare Re,1000000,,100\n",
    policies: "{policies_header}\nKeller,60000,3000000\n",
  }

  report = """
    3 works, agreed value CHF 6'000'000.00

    Scenario  Damaged  Written off          Loss        Owners       Insurer    Reinsurers
    flood           3            3  6'000'000.00  3'000'000.00  1'000'000.00  2'000'000.00

    == flood: 140 cm of water ==
    Restoration                 0.00
    Lost value                  0.00
    Write-offs          6'000'000.00
    Loss                6'000'000.00
    Due                 6'000'000.00
    Policy deductibles     60'000.00
    Over policy limits  2'940'000.00
    Claims              3'000'000.00

    Largest claims  Verdict            Loss         Claim         Owner     Insurer    Reinsurers
    K1              write off  3'000'000.00  1'500'000.00  1'500'000.00  500'000.00  1'000'000.00
    K2              write off  2'000'000.00  1'000'000.00  1'000'000.00  333'333.34    666'666.66
    K3              write off  1'000'000.00    500'000.00    500'000.00  166'666.66    333'333.34

    Largest policies  Damaged          Loss           Due         Claim         Owner
    Keller                  3  6'000'000.00  6'000'000.00  3'000'000.00  3'000'000.00

    Reinsurer    Attachment  Limit  Share          Pays
    Aare Re    1'000'000.00   none   100%  2'000'000.00

    """
  expect_report(files, report)
}

test "a work's own terms apply first, and each scenario starts afresh" with machine {
  works = """
    {works_header},policy
    A1,400000,paper,unpacked,0,10000,10,300000,50,Museum
    B1,50000,paper,unpacked,0,0,0,,50,Dealer
    Alone,120000,paper,unpacked,0,20000,0,,50,
    A2,100000,paper,unpacked,0,0,0,,50,Museum
    A3,900000,paper,unpacked,200,0,0,,50,Museum
    B2,1000000,metal,unpacked,0,0,0,,50,Dealer

    """
  policies = """
    {policies_header}
    Dealer,5000,
    Museum,40000,100000
    Unused,1000,

    """
  files = Files {
    works,
    scenarios: "{scenarios_header}\npipe,10,,\nflood,140,,\ndry,,,\n",
    treaties: "{treaties_header}\nAare Re,100000,400000,50\n",
    policies,
  }

  report = """
    6 works, agreed value CHF 2'570'000.00

    Scenario  Damaged  Written off        Loss      Owners     Insurer  Reinsurers
    pipe            5            0   36'058.00   33'908.00    2'150.00        0.00
    flood           5            4  722'000.00  425'000.00  198'500.00   98'500.00
    dry             0            0        0.00        0.00        0.00        0.00

    == pipe: 10 cm of water ==
    Restoration         12'750.00
    Lost value          23'308.00
    Write-offs               0.00
    Loss                36'058.00
    Due                 19'246.00
    Policy deductibles  17'096.00
    Over policy limits       0.00
    Claims               2'150.00

    Largest claims  Verdict      Loss     Claim     Owner   Insurer  Reinsurers
    B2              restore  4'000.00  1'202.80  2'797.20  1'202.80        0.00
    B1              restore  3'150.00    947.20  2'202.80    947.20        0.00

    Largest policies  Damaged      Loss       Due     Claim     Owner
    Dealer                  2  7'150.00  7'150.00  2'150.00  5'000.00

    Reinsurer  Attachment       Limit  Share  Pays
    Aare Re    100'000.00  400'000.00    50%  0.00

    == flood: 140 cm of water ==
    Restoration          12'000.00
    Lost value           40'000.00
    Write-offs          670'000.00
    Loss                722'000.00
    Due                 602'000.00
    Policy deductibles   45'000.00
    Over policy limits  260'000.00
    Claims              297'000.00

    Largest claims  Verdict          Loss       Claim       Owner    Insurer  Reinsurers
    Alone           write off  120'000.00  100'000.00   20'000.00  66'835.01   33'164.99
    A1              write off  400'000.00   75'000.00  325'000.00  50'126.27   24'873.73
    B2              restore     52'000.00   49'450.99    2'549.01  33'050.57   16'400.42
    B1              write off   50'000.00   47'549.01    2'450.99  31'779.39   15'769.62
    A2              write off  100'000.00   25'000.00   75'000.00  16'708.76    8'291.24

    Largest policies  Damaged        Loss         Due       Claim       Owner
    Museum                  2  500'000.00  400'000.00  100'000.00  400'000.00
    Dealer                  2  102'000.00  102'000.00   97'000.00    5'000.00

    Reinsurer  Attachment       Limit  Share       Pays
    Aare Re    100'000.00  400'000.00    50%  98'500.00

    == dry: no water, smoke or heat ==
    Restoration         0.00
    Lost value          0.00
    Write-offs          0.00
    Loss                0.00
    Due                 0.00
    Policy deductibles  0.00
    Over policy limits  0.00
    Claims              0.00

    Reinsurer  Attachment       Limit  Share  Pays
    Aare Re    100'000.00  400'000.00    50%  0.00

    """
  expect_report(files, report)
}

test "a policy's odd centimes go to its later works" with machine {
  works = """
    {works_header},policy
    C1,100,paper,unpacked,0,0,0,,50,Thirds
    D1,1,paper,unpacked,0,0,0,,50,Crumb
    C2,100,paper,unpacked,0,0,0,,50,Thirds
    D2,1,paper,unpacked,0,0,0,,50,Crumb
    C3,100,paper,unpacked,0,0,0,,50,Thirds
    Alone,20,paper,unpacked,0,0,0,,50,

    """
  files = Files { works, policies: "{policies_header}\nThirds,0,100\nCrumb,1.99,\n" }
  report = """
    6 works, agreed value CHF 322.00

    Scenario  Damaged  Written off    Loss  Owners  Insurer  Reinsurers
    flood           6            6  322.00  201.99   120.01        0.00

    == flood: 140 cm of water ==
    Restoration           0.00
    Lost value            0.00
    Write-offs          322.00
    Loss                322.00
    Due                 322.00
    Policy deductibles    1.99
    Over policy limits  200.00
    Claims              120.01

    Largest claims  Verdict      Loss  Claim  Owner  Insurer  Reinsurers
    C3              write off  100.00  33.34  66.66    33.34        0.00
    C1              write off  100.00  33.33  66.67    33.33        0.00
    C2              write off  100.00  33.33  66.67    33.33        0.00
    Alone           write off   20.00  20.00   0.00    20.00        0.00
    D2              write off    1.00   0.01   0.99     0.01        0.00

    Largest policies  Damaged    Loss     Due   Claim   Owner
    Thirds                  3  300.00  300.00  100.00  200.00
    Crumb                   2    2.00    2.00    0.01    1.99

    """
  expect_report(files, report)
}

test "the largest claims and policies go by what's finally paid" with machine {
  works = """
    {works_header},policy
    Big,9000000,paper,unpacked,0,0,0,,50,Capped
    E1,5000,paper,unpacked,0,0,0,,50,East
    F1,6000,paper,unpacked,0,0,0,,50,West
    Alone,5000,paper,unpacked,0,0,0,,50,
    G1,8000000,paper,unpacked,0,0,0,,50,Nil

    """
  policies = """
    {policies_header}
    Capped,0,4000
    West,1000,
    East,0,5000
    Nil,0,0

    """
  report = """
    5 works, agreed value CHF 17'016'000.00

    Scenario  Damaged  Written off           Loss         Owners    Insurer  Reinsurers
    flood           5            5  17'016'000.00  16'997'000.00  19'000.00        0.00

    == flood: 140 cm of water ==
    Restoration                  0.00
    Lost value                   0.00
    Write-offs          17'016'000.00
    Loss                17'016'000.00
    Due                 17'016'000.00
    Policy deductibles       1'000.00
    Over policy limits  16'996'000.00
    Claims                  19'000.00

    Largest claims  Verdict        Loss     Claim     Owner   Insurer  Reinsurers
    E1              write off  5'000.00  5'000.00      0.00  5'000.00        0.00
    F1              write off  6'000.00  5'000.00  1'000.00  5'000.00        0.00

    Largest policies  Damaged      Loss       Due     Claim     Owner
    West                    1  6'000.00  6'000.00  5'000.00  1'000.00
    East                    1  5'000.00  5'000.00  5'000.00      0.00

    """
  expect_report(Files { works, policies }, report, "--top 2")
}

test "policies' names are compared as ids are, and printed as their file has them" with machine {
  works = """
    {works_header},policy
    M1,3000,paper,unpacked,0,0,0,,50, Mu\u{308}ller 
    M2,1000,paper,unpacked,0,0,0,,50,M\u{fc}ller
    M3,500,paper,unpacked,0,0,0,,50,m\u{fc}ller

    """
  policies = """
    Limit;broker;Policy;Deductible
    ;direct;M\u{fc}ller;1000
    ;direct;m\u{fc}ller;0

    """
  report = """
    3 works, agreed value CHF 4'500.00

    Scenario  Damaged  Written off      Loss    Owners   Insurer  Reinsurers
    flood           3            3  4'500.00  1'000.00  3'500.00        0.00

    == flood: 140 cm of water ==
    Restoration             0.00
    Lost value              0.00
    Write-offs          4'500.00
    Loss                4'500.00
    Due                 4'500.00
    Policy deductibles  1'000.00
    Over policy limits      0.00
    Claims              3'500.00

    Largest claims  Verdict        Loss     Claim   Owner   Insurer  Reinsurers
    M1              write off  3'000.00  2'250.00  750.00  2'250.00        0.00
    M2              write off  1'000.00    750.00  250.00    750.00        0.00
    M3              write off    500.00    500.00    0.00    500.00        0.00

    Largest policies  Damaged      Loss       Due     Claim     Owner
    M\u{fc}ller                  2  4'000.00  4'000.00  3'000.00  1'000.00
    m\u{fc}ller                  1    500.00    500.00    500.00      0.00

    """
  expect_report(Files { works, policies }, report)
}

test "a work finds its policy despite an invisible difference" with machine {
  works = """
    {works_header},policy
    K 1,4000000,paper,unpacked,0,0,0,,50,Keller\u{a0}Collection
    K1,2000000,paper,unpacked,0,0,0,,50,Keller Col\u{ad}lection\u{200e}
    K2,500000,paper,unpacked,0,0,0,,50,\u{200e}

    """
  files = Files { works, policies: "{policies_header}\nKeller Collection,60000,3000000\n" }
  report = """
    3 works, agreed value CHF 6'500'000.00

    Scenario  Damaged  Written off          Loss        Owners       Insurer  Reinsurers
    flood           3            3  6'500'000.00  3'000'000.00  3'500'000.00        0.00

    == flood: 140 cm of water ==
    Restoration                 0.00
    Lost value                  0.00
    Write-offs          6'500'000.00
    Loss                6'500'000.00
    Due                 6'500'000.00
    Policy deductibles     60'000.00
    Over policy limits  2'940'000.00
    Claims              3'500'000.00

    Largest claims  Verdict            Loss         Claim         Owner       Insurer  Reinsurers
    K 1             write off  4'000'000.00  2'000'000.00  2'000'000.00  2'000'000.00        0.00
    K1              write off  2'000'000.00  1'000'000.00  1'000'000.00  1'000'000.00        0.00
    K2              write off    500'000.00    500'000.00          0.00    500'000.00        0.00

    Largest policies   Damaged          Loss           Due         Claim         Owner
    Keller Collection        2  6'000'000.00  6'000'000.00  3'000'000.00  3'000'000.00

    """
  expect_report(files, report)
}

test "even an undamaged work's policy has to be listed" with machine {
  works = """
    {works_header},policy
    K1,1000,paper,unpacked,0,0,0,,50,Keller
    K2,1000,paper,unpacked,200,0,0,,50,Kellre

    """
  files = Files { works, policies: "{policies_header}\nKeller,0,\n" }
  message = "works.csv: the policy \"Kellre\" isn't listed, on line 3"
  expect_refusal(files, message)
}

test "a policy can't be listed twice" with machine {
  works = """
    {works_header},policy
    K1,1000,paper,unpacked,0,0,0,,50,Keller

    """
  policies = """
    {policies_header}
    M\u{fc}ller,0,
    Keller,0,
    Mu\u{308}ller,500,9000

    """
  message = "policies.csv: the policy \"Mu\u{308}ller\" is used twice, on line 4"
  expect_refusal(Files { works, policies }, message)
}

test "with policies, the works need a column for them" with machine {
  files = Files {
    works: "{works_header}\nK1,1000,paper,unpacked,0,0,0,,50\n",
    policies: "{policies_header}\nKeller,0,\n",
  }

  message = "works.csv: there's no column named policy"
  expect_refusal(files, message)
}
