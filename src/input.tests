import random
import ./fixtures {
  are_two_names, blanks, cluttered, compared_form, file_with_stray_quotes, odd_cells, painting,
  pairs_of_spellings, pasted_name, policies_header, scenarios_header, treaties_header, works_header,
}

const good_row = "painting,1000000,painting,unpacked,0,0,0,,60"

fn message_of<T: Owned>(read: fn() -> T fails Mistake) -> Text {
  _ = read() catch mistake { return mistake.message }
  "accepted"
}

fn policies_message(text: Str) -> Text { message_of(() => read_policies(text)) }

// The message for a file whose only work has `cell` in the given column.
fn cell_message(column: Size, cell: Str) -> Text {
  var cells = good_row.split(',').list()
  cells[column] = cell
  message_of(() => read_works("{works_header}\n{cells.join(",")}\n"))
}

test "a work is read" {
  expect read_works("{works_header}\n{good_row}\n")
    == Listing { ids: ["painting"], works: [painting()] }
  expect read_works(works_header) == Listing {}
}

test "a spreadsheet's semicolons, headings, extra columns and blank rows are accepted" {
  text = "\u{feff}Artist;{works_header.replace(",", ";").upper_ascii()}\r\n;;;;;;;;;\r\n"
    + "Hodler;\"Lake; dawn\"; 1200.50 ;paper;crate;80;100;2.5;900;75\r\n"
  expect read_works(text).ids == ["Lake; dawn"]
  expect read_works(text).works == [
    Work {
      agreed_value: 1200.50,
      material: :paper,
      packing: :crate,
      shelf_cm: 80,
      deductible: 100,
      owner_percent: 2.5,
      limit: 900,
      write_off_percent: 75,
    },
  ]
}

test "a cell that's out of range is refused, with its column and line" {
  expect cell_message(0, " ") == "the id is empty, on line 2"
  expect cell_message(1, "0") == "agreed_value: must be more than 0, on line 2"
  expect cell_message(1, "2000000000") == "accepted"
  expect cell_message(1, "2000000000.01") == "agreed_value: must be 0 to 2000000000, on line 2"
  expect cell_message(1, "1.005")
    .starts_with("agreed_value: must be a number with at most 2 decimal")
  expect cell_message(2, "cheese")
    .starts_with("material: must be one of the allowed values (painting,")
  expect cell_message(3, "").starts_with("packing: is empty")
  expect cell_message(4, "-1") == "shelf_cm: must be 0 to 10000, on line 2"
  expect cell_message(5, "-1") == "deductible: must be 0 to 10000000000000000, on line 2"
  expect cell_message(6, "100.01") == "owner_percent: must be 0 to 100, on line 2"
  expect cell_message(7, "-1") == "limit: must be 0 to 10000000000000000, on line 2"
  expect cell_message(8, "0") == "write_off_percent: must be more than 0, on line 2"
  expect cell_message(8, "60,5")
    == "a row has a different number of cells than the header, on line 2"
}

test "a misspelled column isn't taken for an empty one" {
  expect read_works(works_header.replace("limit", "limt")) fails Mistake {
    message: "there's no column named limit",
  }

  expect read_works("") fails Mistake { message: "there's no column named id" }
}

test "a work can't be counted twice" {
  expect read_works("{works_header}\n{good_row}\n {good_row}\n") fails Mistake {
    message: "the id \"painting\" is used twice, on line 3",
  }
}

test "the agreed values can't add up to more than the totals hold" {
  text = "{works_header}\n{good_row}\nanother {good_row}\n"
  expect read_works(text, 2_000_000).works.size == 2
  expect read_works(text, 1_999_999.99) fails Mistake {
    message: "the agreed values add up to more than 1999999.99, on line 3",
  }
}

test "a scenario's empty cells leave those perils out" {
  columns = "{scenarios_header}\n"
  expect read_scenarios(columns + "flood,80,,\nfire,,70,300\n") == [
    Scenario { name: "flood", water_cm: 80 },
    Scenario { name: "fire", smoke_percent: 70, heat_celsius: 300 },
  ]
  expect read_scenarios(columns) fails Mistake { message: "there are no scenarios" }
  expect read_scenarios(columns + "a,1,,\na,2,,\n") fails Mistake {
    message: "the name \"a\" is used twice, on line 3",
  }
}

test "treaties are read, and a conflict names its line" {
  text = "{treaties_header}\nA,100,,60\n"
  expect read_cover(text).recoveries(200).map(recovery => recovery.amount) == [60]
  expect read_cover(text + "B,100,,50\n") fails Mistake {
    message: "the shares of this layer add up to more than 100%, on line 3",
  }

  expect read_cover(text + ",100,,10\n") fails Mistake {
    message: "the reinsurer is empty, on line 3",
  }
}

test "a damaged file is read or refused, and never panics" (position: u8, new_byte: u8?) {
  var bytes = copy "{works_header}\n{good_row}\n".bytes
  at = Int(position) % bytes.size
  if new_byte is some(byte) { bytes[at] = byte } else { bytes.truncate(at) }
  listing = read_works(bytes.utf8_lossy()) catch _ { return }
  expect listing.works.size <= 1
}

test "a value of 250.000 isn't taken for 250 francs" {
  expect cell_message(1, "250.000")
    == "agreed_value: the point in 250.000 could mark thousands or decimals, on line 2"
}

test "an id may look like that, and so may a number whose point can't mark thousands" {
  expect cell_message(0, "250.000") == "accepted"
  expect cell_message(1, each("0.500", "1250.000")) == "accepted"
}

// What each column of amounts makes of this cell, which is none if it's refused.
fn amounts_read(cell: Str, separator: Str) -> List<Francs?> {
  works = List.filled_by(3, i => {
    var cells = good_row.split(',').list()
    cells[[1, 5, 7][i]] = "#"
    text = with_cell("{works_header}\n{cells.join(",")}\n", separator, cell)
    some(read_works(text).works[0]) catch _ { none }
  })

  treaties = ["Re,#,,50", "Re,0,#,50"].map(row => {
    text = with_cell("{treaties_header}\n{row}\n", separator, cell)
    some(read_cover(text).recoveries(0)[0].treaty) catch _ { none }
  })

  [
    works[0]?.agreed_value,
    works[1]?.deductible,
    works[2].map(work => work.limit else 0),
    treaties[0]?.attachment,
    treaties[1].map(treaty => treaty.limit else 0),
  ]
}

fn with_cell(file: Str, separator: Str, cell: Str) -> Text {
  file.replace(",", separator).replace("#", "\"{cell}\"")
}

type WholeFrancs = Int where 1 <= it <= 999

test "however its thousands are marked, an amount is read rightly or refused" (start: WholeFrancs) {
  francs = start * 10.pow(each(0..=6))
  amount = Francs.units(100 * francs)
  separator = each(",", ";", "\t", "|")
  for cell in ["{francs}", "{francs}.00", " +{francs}.0000 "] {
    expect amounts_read(cell, separator).all(found => found == amount)
  }

  for mark in [".", ",", "'", " "] {
    marked = francs.with_commas().replace(",", mark)
    for cell in [marked, " +{marked} ", "{marked},00"] {
      expect amounts_read(cell, separator).all(found => found is none or found == amount)
    }
  }
}

test "no kind of space around a scenario's or a reinsurer's name is part of it" {
  for blank in blanks {
    cell = "\"{blank}a{blank}\""
    expect read_scenarios("{scenarios_header}\n{cell},,,")[0].name == "a"
    cover = read_cover("{treaties_header}\n{cell},0,,50")
    expect cover.recoveries(0)[0].treaty.reinsurer == "a"
  }
}

fn expect_joined_rows(edit rng: random.Rng, columns: Str, row: Str, read: fn(Str) fails Mistake) {
  (text, line) = file_with_stray_quotes(edit rng, columns, row, 1 + rng.below(6))
  expect message_of(() => read(text)) == "quotes may have joined rows, on line {line}"
}

test "no row of any file is lost to stray quotes, in any column or in the header" (seed: u32) {
  var rng = random.new(seed)
  expect_joined_rows(edit rng, works_header, "#{good_row}", text => { _ = read_works(text) })
  expect_joined_rows(edit rng, scenarios_header, "scenario #,5,,", text => {
    _ = read_scenarios(text)
  })

  expect_joined_rows(edit rng, treaties_header, "Re #,0,,5", text => { _ = read_cover(text) })

  expect_joined_rows(edit rng, policies_header, "P#,0,", text => { _ = read_policies(text) })
}

test "a header that has swallowed a row is named by its own line" {
  expect read_works("\n\n{works_header},\"\n{good_row},\"\n") fails Mistake {
    message: "quotes may have joined rows, on line 3",
  }
}

test "treaties are refused at the first that repeats another, and otherwise all pay" (seed: u32) {
  var rng = random.new(seed)
  var text = "{treaties_header}\n", listed = List<(Int, Int, Int)>()
  loop {
    (reinsurer, layer, share) = (rng.below(2), rng.below(3), 1 + rng.below(2))
    limit = if layer == 2 { "" } else { in_any_form(edit rng, 100) }
    figures = [in_any_form(edit rng, 100 * layer), limit, in_any_form(edit rng, share)]
    text.add("{" ".repeat(rng.below(2))}Re {reinsurer},{figures.join(",")}\n")
    if listed.has((reinsurer, layer, share)) { break }

    listed.push((reinsurer, layer, share))
    expect read_cover(text).recoveries(0).size == listed.size
  }

  expect message_of(() => read_cover(text))
    == "this treaty is listed twice, on line {listed.size + 2}"
}

fn in_any_form(edit rng: random.Rng, number: Int) -> Text {
  forms: List<Text> = ["#", "#.0", "#.00", "#.0000", "0#", " +# ", "\"#\""]
  forms[rng.below(forms.size)].replace("#", "{number}")
}

test "two scenarios or reinsurers are one exactly when their names are equivalent" {
  for (first, second, are_same) in pairs_of_spellings() {
    scenarios = "{scenarios_header}\n{first},1,,\n{second},2,,\n"
    treaties = "{treaties_header}\n{first},0,,5\n{second},0,,5\n"
    if are_same {
      expect message_of(() => read_scenarios(scenarios))
        == "the name \"{second}\" is used twice, on line 3"
      expect message_of(() => read_cover(treaties)) == "this treaty is listed twice, on line 3"
    } else {
      expect read_scenarios(scenarios).map(scenario => scenario.name) == [first, second]
      expect read_cover(treaties).recoveries(0).map(paid => paid.treaty.reinsurer)
        == [first, second]
    }
  }
}

test "policies are read, and there may be none" {
  expect read_policies("Limit;broker;Policy;Deductible\n;direct;250.000;10.50\n;;;\n0;;Nil;0").list
    == [Policy { name: "250.000", deductible: 10.50 }, Policy { name: "Nil", limit: 0 }]
  expect read_policies(policies_header).list.is_empty()
}

test "a mistake in the policies is refused, with its line" {
  start = "{policies_header}\nKeller,0,\n"
  expect policies_message("{start}\u{a0},0,") == "the policy is empty, on line 3"
  expect policies_message("{start}Keller ,5,") == "the policy \"Keller\" is used twice, on line 3"
  expect policies_message("{start}Meier,,").starts_with("deductible: is empty")
  expect policies_message("{start}Meier,0,-1") == "limit: must be 0 to 10000000000000000, on line 3"
  expect policies_message("{start}Meier,0,250.000")
    == "limit: the point in 250.000 could mark thousands or decimals, on line 3"
  expect policies_message("policy,deductible\n") == "there's no column named limit"
}

test "two policies are one exactly when their names are equivalent" {
  for (first, second, are_same) in pairs_of_spellings() {
    one = "{policies_header}\n{first},0,\n"
    expect read_policies(one).number_of(second) == if are_same { some(0) } else { none }
    both = "{one}{second},0,\n"
    if are_same {
      expect policies_message(both) == "the policy \"{second}\" is used twice, on line 3"
    } else {
      expect read_policies(both).list.map(policy => policy.name) == [first, second]
    }
  }
}

// A file with a work for each of these cells in its policy column.
fn works_under(cells: [Str]) -> Text {
  "{works_header}, Policy\n"
    + List.filled_by(cells.size, i => "{i}{good_row},{cells[i]}\n").join("")
}

test "a work has the policy that it names, or none if its cell is empty" {
  policies = read_policies("{policies_header}\nMu\u{308}ller,0,\nm\u{fc}ller,0,\n250.000,0,\n")
  text = works_under(["m\u{fc}ller", "", "\u{a0}M\u{fc}ller ", "250.000", "\u{a0}"])
  expect read_works(text, policies: policies).policy_numbers == [1, none, 0, 2, none]
}

test "with policies, the works need that column, and can only name those that are listed" {
  policies = read_policies("{policies_header}\nKeller,0,\n")
  expect read_works(works_under(["Keller", "keller"]), policies: policies) fails Mistake {
    message: "the policy \"keller\" isn't listed, on line 3",
  }

  expect read_works(works_header, policies: policies) fails Mistake {
    message: "there's no column named policy",
  }
}

test "without policies, that column is ignored" {
  expect read_works(works_under(["250.000"])) == read_works("{works_header}\n0{good_row}\n")
}

test "a transport rate is from 0 to a million francs, to the centime" {
  expect read_transport_rate("0") == 0
  expect read_transport_rate("800.55") == 800.55
  expect read_transport_rate("1000000.00") == 1_000_000
  expect read_transport_rate(each("-0.01", "1000000.01", "0.001", "1.500", "1'500", "")) is none
}

fn expect_read_as_in_a_file(figure: Str) {
  file = "{policies_header}\nKeller,\"{figure.replace("\"", "\"\"")}\",\n"
  policies = read_policies(file) catch _ {
    expect read_transport_rate(figure) is none
    return
  }

  expect read_transport_rate(figure) == TransportRate.of(policies.list[0].deductible)
}

test "a transport rate is written as amounts are in the files" {
  for figure in odd_cells { expect_read_as_in_a_file(figure) }
  for figure in ["1E2", "1,50", "250.0000", "1000.000", "0.500", "+1.500", " 1.500 ", "5\n"] {
    expect_read_as_in_a_file(figure)
  }
}

test "every file takes two pasted names exactly when README.md calls them two" (seed: u32) {
  var rng = random.new(seed)
  for _ in 0..10 {
    (first, second) = (pasted_name(edit rng), pasted_name(edit rng))
    rows = "\n\"{first}\",0,,5\n\"{second}\",0,,5\n"
    messages = [
      message_of(() => read_scenarios("{scenarios_header}{rows}")),
      message_of(() => read_cover("{treaties_header}{rows}")),
      message_of(() => read_policies("{policies_header},note{rows}")),
    ]
    expect messages.all(message => (message == "accepted") == are_two_names(first, second))
  }
}

test "a pasted policy is the listed one, none or unlisted, as README.md says" (seed: u32) {
  var rng = random.new(seed)
  for _ in 0..10 {
    (listed, named) = (pasted_name(edit rng), pasted_name(edit rng))
    if compared_form(listed) == "" { continue }
    policies = read_policies("{policies_header}\n\"{listed}\",0,\n")
    text = works_under(["\"{named}\""])
    if are_two_names(listed, named) {
      expect read_works(text, policies: policies) fails Mistake { .. }
    } else {
      expect read_works(text, policies: policies).policy_numbers
        == [if compared_form(named) == "" { none } else { some(0) }]
    }
  }
}

test "clutter changes nothing that's read from any file" (seed: u32) {
  var rng = random.new(seed)
  scenarios = "{scenarios_header}\nflood,80,,\nfire,,70,300\n"
  expect read_scenarios(cluttered(edit rng, scenarios)) == read_scenarios(scenarios)

  treaties = "{treaties_header}\nA,0,100,60\nB,100,,12.5\n"
  expect read_cover(cluttered(edit rng, treaties)).recoveries(500)
    == read_cover(treaties).recoveries(500)

  listed = "{policies_header}\nKeller,60,3000\nMeier,0,\n"
  policies = read_policies(listed)
  expect read_policies(cluttered(edit rng, listed)).list == policies.list

  text = works_under(["Meier", "", "Keller"].first_items(rng.below(4)))
  expect read_works(cluttered(edit rng, text)) == read_works(text)
  expect read_works(cluttered(edit rng, text), policies: policies)
    == read_works(text, policies: policies)
}

test "clutter hides no mistake, and its lines are counted" (seed: u32) {
  var rng = random.new(seed)
  mistakes: List<(Text, Text)> = [
    ("{policies_header}\nA,0,\nX,0,-1", "limit: must be 0 to 10000000000000000, on line #"),
    ("{policies_header},X,Limit\nA,0,,,", "two columns have the same name, on line #"),
  ]
  for (tidy, message) in mistakes {
    text = cluttered(edit rng, tidy)
    expect policies_message(text) == message.replace("#", "{text.cut('X').0.count("\n") + 1}")
  }
}

test "a blank row may have quotes or any kind of space, but no other separator" {
  blank = each("\"\",\" \"\r", "\u{a0}")
  expect read_policies("{blank}\n{policies_header}\n{blank}\nA,0,\n").list.size == 1
  expect policies_message("{policies_header}\n{each(";;", "\"\n\"", "\",\"")}\nA,0,\n")
    == "a row has a different number of cells than the header, on line 2"
}

test "a line inside quotes isn't a blank row" {
  expect read_policies("{policies_header}\n \n\"A\n \n,\"\",\nB\",0,\n,\n").list
    == [Policy { name: "A\n \n,\",\nB" }]
}

test "unused headings of several lines may repeat, and their lines are counted" {
  expect policies_message(" \n{policies_header},\"a\nb\",\"a\nb\"\n,0,,,\n")
    == "the policy is empty, on line 5"
}

test "two columns of policies are refused only if the run uses them" {
  text = "{works_header},policy,policy\n{good_row},,\n"
  expect read_works(text).works.size == 1
  expect read_works(text, policies: Policies([])) fails Mistake {
    message: "two columns have the same name, on line 1",
  }
}

test "a CR with no LF is still a mistake in a blank row" {
  expect policies_message("{policies_header}\n{each("\r", ",\r", " \r,\n")}")
    .starts_with("a CR isn't followed by an LF, on line 2")
}
