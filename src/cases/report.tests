// What the report shows.
import server/scenarios as machine { run_command, start_command, write_file }
import /src/fixtures { scenarios_header }
import /src/main { with_sample }

test "each of many scenarios has its section, in the file's order" with machine {
  with_sample(() => {
    names = List.filled_by(530, i => "night {i}")
    rows = names.map(name => "{name},,,\n").join("")
    write_file("many.csv", "{scenarios_header}\n{rows}")
    printed = run_command("works.csv many.csv").stdout
    expect printed.lines()
        .filter_map(line => line.strip_prefix("== ").map(rest => "{rest.cut(':').0}"))
      == names
  })
}

test "a name can't send control codes to the terminal" with machine {
  with_sample(() => {
    write_file("odd.csv", "{scenarios_header}\n\u{1b}[2J,,,\n")
    printed = run_command("works.csv odd.csv").stdout
    expect printed.contains("== \u{fffd}[2J: no water, smoke or heat ==")
    expect not printed.contains("\u{1b}")
  })
}

test "a reader that goes away ends the tool with 141" with machine {
  with_sample(() => {
    process = start_command("works.csv scenarios.csv")
    process.close_output()
    expect process.wait_for_exit(1m) == 141
  })
}
