// What --ledger saves, and what it never replaces.
import server/scenarios as machine {
  CommandResult, check_all_or_nothing, read_file, run_command, write_file,
}
import /src/fixtures { policies_header, scenarios_header, treaties_header, works_header }
import /src/main { Files, sample_policies, with_files, with_sample }

test "the ledger lists each loss, and can't make a spreadsheet run a name" with machine {
  with_sample(() => {
    write_file("leak.csv", "{scenarios_header}\nleak,6,,\n=1+1,1,,\n")
    expect run_command("works.csv leak.csv --ledger out.csv").exit_code == 0
    expect read_file("out.csv") == """
      \u{feff}scenario,id,agreed_value,restoration,lost_value,written_off,loss,owner,insurer,reinsurers
      leak,Walking Figure,28000000.00,33840.00,14000.00,false,47840.00,47840.00,0.00,0.00
      leak,Madonna of Chur,2300000.00,780.00,0.00,false,780.00,780.00,0.00,0.00
      "'=1+1","Walking Figure","28000000.00","5640.00","0.00","false","5640.00","5640.00","0.00","0.00"

      """
  })
}

test "the ledger keeps a spreadsheet from taking August 2005 for a date" with machine {
  with_sample(() => {
    write_file("past.csv", "{scenarios_header}\nAugust 2005,1,,\n")
    expect run_command("works.csv past.csv --ledger out.csv").exit_code == 0
    expect (read_file("out.csv") else "").contains("\n\"'August 2005\",")
  })
}

test "the ledger keeps a spreadsheet from changing WAHR, CHF 5, €5 or 1'000" with machine {
  name = each("WAHR", "CHF 5", "€5", "1'000")
  works = "{works_header}\n{name},100,paper,unpacked,0,0,0,,50\n"
  with_files(Files { works, scenarios: "{scenarios_header}\n{name},140,,\n" }, () => {
    expect run_command("works.csv scenarios.csv --ledger out.csv").exit_code == 0
    expect (read_file("out.csv") else "").contains("\n\"'{name}\",\"'{name}\",\"100.00\",")
  })
}

test "the ledger can't replace an input" with machine {
  with_sample(() => {
    for name in ["works.csv", "./scenarios.csv", "treaties.csv"] {
      expect run_command("works.csv scenarios.csv --treaties treaties.csv --ledger {name}")
        == CommandResult { exit_code: 2, stderr: "artloss: --ledger would overwrite an input\n" }
    }
  })
}

test "nor can it replace the policies" with machine {
  with_sample(() => {
    expect run_command("works.csv scenarios.csv --policies policies.csv --ledger ./policies.csv")
      == CommandResult { exit_code: 2, stderr: "artloss: --ledger would overwrite an input\n" }
    expect read_file("policies.csv") == sample_policies.utf8_lossy()
  })
}

test "whatever fails, the ledger is the old one or the new one" with machine {
  with_sample(() => {
    write_file("out.csv", "last year's")
    check_all_or_nothing("works.csv scenarios.csv --ledger out.csv")
  })
}

test "a name that's marked puts its whole row in quotes, even if it's the policy's" with machine {
  works = """
    {works_header},policy
    INV-0012,300000.00,paper,unpacked,0,0.00,0.00,,60.00,Keller
    007,100000.00,paper,unpacked,0,0.00,0.00,,60.00,Keller
    Vero Beach,50000.00,metal,unpacked,0,0.00,0.00,,60.00,CHF 5
    WAHR,20000.00,paper,unpacked,0,0.00,0.00,,60.00,
    Dry,9000.00,paper,unpacked,200,0.00,0.00,,60.00,

    """
  policies = """
    {policies_header}
    Keller,0.00,100000.00
    CHF 5,1000.00,

    """
  files = Files { works, treaties: "{treaties_header}\nAare Re,0.00,,50.00\n", policies }
  ledger = """
    \u{feff}scenario,id,agreed_value,restoration,lost_value,written_off,loss,owner,insurer,reinsurers,policy
    flood,INV-0012,300000.00,18900.00,243000.00,true,300000.00,225000.00,37500.00,37500.00,Keller
    "flood","'007","100000.00","9900.00","81000.00","true","100000.00","75000.00","12500.00","12500.00","Keller"
    "flood","Vero Beach","50000.00","2500.00","2000.00","false","4500.00","1000.00","1750.00","1750.00","'CHF 5"
    "flood","'WAHR","20000.00","6300.00","16200.00","true","20000.00","0.00","10000.00","10000.00",""

    """
  report = """
    5 works, agreed value CHF 479'000.00

    Scenario  Damaged  Written off        Loss      Owners    Insurer  Reinsurers
    flood           4            3  424'500.00  301'000.00  61'750.00   61'750.00

    == flood: 140 cm of water ==
    Restoration           2'500.00
    Lost value            2'000.00
    Write-offs          420'000.00
    Loss                424'500.00
    Due                 424'500.00
    Policy deductibles    1'000.00
    Over policy limits  300'000.00
    Claims              123'500.00

    Largest claims  Verdict          Loss      Claim       Owner    Insurer  Reinsurers
    INV-0012        write off  300'000.00  75'000.00  225'000.00  37'500.00   37'500.00
    007             write off  100'000.00  25'000.00   75'000.00  12'500.00   12'500.00
    WAHR            write off   20'000.00  20'000.00        0.00  10'000.00   10'000.00
    Vero Beach      restore      4'500.00   3'500.00    1'000.00   1'750.00    1'750.00

    Largest policies  Damaged        Loss         Due       Claim       Owner
    Keller                  2  400'000.00  400'000.00  100'000.00  300'000.00
    CHF 5                   1    4'500.00    4'500.00    3'500.00    1'000.00

    Reinsurer  Attachment  Limit  Share       Pays
    Aare Re          0.00   none    50%  61'750.00

    """
  with_files(files, () => {
    expect run_command(each(files.commands("--ledger out.csv"))) == CommandResult { stdout: report }
    expect read_file("out.csv") == ledger
  })
}
