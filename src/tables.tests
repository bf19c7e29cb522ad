import ./fixtures { odd_cells }
import ./money { Francs }

fn swiss(number: Str) -> Text { number.with_commas().replace(",", "'") }

fn expect_same_as_library(rows: [(Text, Size, Amount)]) {
  var table = Table.headed(["Name", "Count", "Amount"], 1)
  var cells: List<List<Text>> = [["Name", "Count", "Amount"]]
  for (name, count, amount) in rows {
    table.add_text(name)
    table.add_count(count)
    table.add_francs(amount)
    cells.push([name, swiss("{count}"), swiss(amount.text())])
  }

  var out = copy "before\n".bytes
  table.write_to(edit out)
  expect out.utf8() == "before\n" + unicode.format_table(cells, [:left, :right, :right])
}

test "any table is laid out as the library would" (rows: List<(Text, Size, Amount)>) {
  expect_same_as_library(rows)
}

test "so is one with wide, invisible or unsafe characters" {
  names =
    odd_cells + ["日本", "e\u{301}", "\u{200e}", "a\u{202e}b", "é  ", "👩‍👩‍👧", "\u{1b}[2J", "\u{7f}"]
  expect_same_as_library(names.map(name => (copy name, Size(1), Amount(1))))
}

test "so are figures of every length" {
  units = 10.pow(each(0..=18)) - each(0, 1)
  expect_same_as_library([("", Size(min(units, 1 << 56)), Amount(Francs.units(units)))])
}
