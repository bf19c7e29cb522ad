import csv
import ./money { Francs }

fn after_margin(rows: Str) -> Text { "\n".repeat(margin) + rows }

// The cells as the csv library would give them.
fn found_rows(rows: Str, column_count: Size) -> List<List<Text>>? {
  text = after_margin(rows)
  grid = try Grid.find(text, ',', column_count)
  List.filled_by(grid.row_count, row => {
    var cells = List<Text>()
    for column in 0..column_count { grid.with_text(row, column, cell => cells.push(cell)) }
    cells
  })
}

type Token = letter | comma | quote | newline | carriage_return

table spelling(token: Token) -> Str {
  :letter          => "é"
  :comma           => ","
  :quote           => "\""
  :newline         => "\n"
  :carriage_return => "\r"
}

test "quotes and line endings are read wherever a block ends" {
  filler = "x".repeat(each(40..66))
  expect found_rows("{filler},\"a,\"\"b\"\"\r\n\"\r\n\"\",\r\n", 2)
    == [[filler, "a,\"b\"\r\n"], ["", ""]]
}

test "each cell of several lines is listed once, wherever a block ends" {
  text = after_margin("{"x".repeat(each(40..66))},\"\n,\n\",b\n\"\n\",\"c\",\"d\r\n\"\n")
  expect Grid.find(text, ',', 3)?.multiline_cells == [1, 3, 5]
}

test "a block may be all separators" {
  expect found_rows(",".repeat(199) + "\n", 200) == [List.filled(200, "")]
}

test "every short text gets the csv library's cells, or none if it has no such rows" {
  // The filler puts the end of a block among the tokens.
  filler = "x".repeat(each(0, 58, 60, 62))
  for number in 0..5.pow(5) {
    tokens = List.filled_by(5, i => "{spelling(Token.all[number / 5.pow(i) % 5])}")
    rows = "{filler},{tokens.join("")}\n"
    var reader = csv.reader_with_blank_lines(rows, ',')
    plain = reader.read_all() catch _ { [[]] }
    expect found_rows(rows, 2) == if plain.all(row => row.size == 2) { some(plain) } else { none }
  }
}

fn tails_of(cell: Str) -> Tails {
  text = after_margin("9.9,{cell}\n")
  grid = Grid.find(text, ',', 2) else panic("the row is well formed")
  var tails = Tails()
  tails.load(grid, 0, 1)
  tails
}

fn number_in(cell: Str, rule: NumberRule = NumberRule { low: 0, high: Int.max_value() }) -> Int? {
  var numbers: Numbers = [0; batch_size]
  if tails_of(cell).read_numbers(rule, edit numbers) { numbers[0] } else { none }
}

test "a number of any length is read, with up to two decimals" {
  cell = "9876543210987654"[..each(1..=16)] + each("", ".5", ".05")
  expect number_in(cell) == if cell.size <= 16 { Francs.read(cell)?.units } else { none }
}

test "anything but digits and one point is left to the library" {
  cell =
    each("", ".", ".5", ".55", "5.", "5.555", "5..5", "5.5.5", "-5", " 5", "5e2", "5/", "5:", "é")
  expect number_in(cell) == none
  expect number_in("x1234567890.5") == none
}

test "a number has to keep its column's rule" {
  rule = NumberRule { low: 100, high: 500, if_empty: 300, allows_point: false }
  expect ["0", "1", "5", "6", "", "\"\"", "2.0"].map(cell => number_in(cell, rule))
    == [none, 100, 500, none, 300, 300, none]
}

test "a word has to match in every byte" {
  words = [Word("crate"), Word("climate_crate")]
  found = ["crate", "\"climate_crate\"", "xlimate_crate", "\u{0}crate", "rate", ""].map(cell => {
    var positions: Numbers = [0; batch_size]
    if tails_of(cell).read_words(words, edit positions) { positions[0] } else { -1 }
  })

  expect found == [0, 1, -1, -1, -1, -1]
}
