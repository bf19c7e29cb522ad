// Command lines that are refused.
import server/scenarios as machine { CommandResult, read_file, run_command, write_file }
import /src/fixtures { treaties_header }
import /src/main { with_sample }

fn expect_given_twice(option: Str, options: Str) {
  result = run_command("works.csv scenarios.csv {options}")
  expect result.exit_code == 2
  expect result.stderr.starts_with("artloss: {option} was given twice")
  expect result.stdout == "" and read_file("out.csv") is none
}

test "a missing file or a wrong option exits with 2" with machine {
  with_sample(() => {
    expect run_command("x scenarios.csv")
      == CommandResult { exit_code: 2, stderr: "artloss: x: no such file or folder\n" }
    expect run_command("works.csv scenarios.csv --top -1").exit_code == 2
    expect run_command("works.csv").exit_code == 2
  })
}

test "a wrong transport rate exits with 2, and names the option" with machine {
  with_sample(() => {
    for rate in ["1.500", "1000000.01", "-1", "1e3", "free"] {
      expect run_command("works.csv scenarios.csv --transport {rate}") == CommandResult {
        exit_code: 2,
        stderr: "artloss: --transport has to be from 0 to 1000000, written as 1500 or 1500.50\n",
      }
    }
  })
}

test "a second --treaties doesn't drop the first" with machine {
  with_sample(() => {
    write_file("low.csv", "{treaties_header}\nAare Re,1000000,1000000,100\n")
    write_file("high.csv", "{treaties_header}\nGotthard Re,2000000,,90\n")
    expect_given_twice("--treaties", "--treaties low.csv --treaties high.csv --ledger out.csv")
  })
}

test "no option takes a second value, even the same one, but --plain may repeat" with machine {
  values: List<(Text, Text)> = [
    ("--policies", "policies.csv"),
    ("--treaties", "treaties.csv"),
    ("--transport", "0"),
    ("--ledger", "out.csv"),
    ("--top", "3"),
  ]
  with_sample(() => {
    for (option, value) in values {
      expect_given_twice(option, "{option} {value} {option} {value}")
      expect_given_twice(option, "{option}={value} --plain {option} {value}")
    }

    expect run_command("works.csv scenarios.csv --plain --plain").exit_code == 0
  })
}
