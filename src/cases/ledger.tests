// What --ledger saves, and what it never replaces.
import server/scenarios as machine {
  CommandResult, check_all_or_nothing, read_file, run_command, write_file,
}
import /src/fixtures { scenarios_header, works_header }
import /src/main { Files, sample_policies, with_files, with_sample }

test "the ledger lists each loss, and can't make a spreadsheet run a name" with machine {
  with_sample(() => {
    write_file("leak.csv", "{scenarios_header}\nleak,6,,\n=1+1,1,,\n")
    expect run_command("works.csv leak.csv --ledger out.csv").exit_code == 0
    expect read_file("out.csv") == """
      \u{feff}scenario,id,agreed_value,restoration,lost_value,written_off,loss,owner,insurer,reinsurers
      leak,Walking Figure,28000000.00,33840.00,14000.00,false,47840.00,47840.00,0.00,0.00
      leak,Madonna of Chur,2300000.00,780.00,0.00,false,780.00,780.00,0.00,0.00
      "'=1+1","Walking Figure","28000000.00","5640.00","0.00","false","5640.00","5640.00","0.00","0.00"

      """
  })
}

test "the ledger keeps a spreadsheet from taking August 2005 for a date" with machine {
  with_sample(() => {
    write_file("past.csv", "{scenarios_header}\nAugust 2005,1,,\n")
    expect run_command("works.csv past.csv --ledger out.csv").exit_code == 0
    expect (read_file("out.csv") else "").contains("\n\"'August 2005\",")
  })
}

test "the ledger keeps a spreadsheet from changing WAHR, CHF 5, €5 or 1'000" with machine {
  name = each("WAHR", "CHF 5", "€5", "1'000")
  works = "{works_header}\n{name},100,paper,unpacked,0,0,0,,50\n"
  with_files(Files { works, scenarios: "{scenarios_header}\n{name},140,,\n" }, () => {
    expect run_command("works.csv scenarios.csv --ledger out.csv").exit_code == 0
    expect (read_file("out.csv") else "").contains("\n\"'{name}\",\"'{name}\",\"100.00\",")
  })
}

test "the ledger can't replace an input" with machine {
  with_sample(() => {
    for name in ["works.csv", "./scenarios.csv", "treaties.csv"] {
      expect run_command("works.csv scenarios.csv --treaties treaties.csv --ledger {name}")
        == CommandResult { exit_code: 2, stderr: "artloss: --ledger would overwrite an input\n" }
    }
  })
}

test "nor can it replace the policies" with machine {
  with_sample(() => {
    expect run_command("works.csv scenarios.csv --policies policies.csv --ledger ./policies.csv")
      == CommandResult { exit_code: 2, stderr: "artloss: --ledger would overwrite an input\n" }
    expect read_file("policies.csv") == sample_policies.utf8_lossy()
  })
}

test "whatever fails, the ledger is the old one or the new one" with machine {
  with_sample(() => {
    write_file("out.csv", "last year's")
    check_all_or_nothing("works.csv scenarios.csv --ledger out.csv")
  })
}
