import random
import ./fixtures { contents, odd_cells, random_works_file, works_file, works_header }

const good_row = "A1,1000000,painting,unpacked,0,0,0,,60"

// Reads the whole file as one piece, and expects the plain reader's works or a refusal like its.
fn expect_same_as_plain(text: Str) {
  layout = Layout(text, sheet.separator_of(text, input.works_columns(none)))
  scanned = some(contents(layout.read(text.bytes[layout.rows_start - margin..]))) catch _ { none }
  plain = some(contents(Inventory.of(input.read_works(text)))) catch _ { none }
  expect scanned == plain
}

test "any cell in any column is read or refused as the plain reader does" {
  var row = good_row.split(',').list()
  column = each(0..row.size)
  for cell in odd_cells {
    row[column] = cell
    for ending in ["\n", "\r\n", "", "\r"] {
      expect_same_as_plain(works_file(row.join(",") + ending))
    }
  }
}

test "generated files are read or refused as the plain reader does" (seed: u32) {
  var rng = random.new(seed)
  expect_same_as_plain(random_works_file(edit rng, rng.below(3 * batch_size)))
}

test "the vector code reads ordinary rows by itself" {
  text = works_file(
    "{good_row}\r\n\"B, 2\",\"2000000000.00\",\"stone\",climate_crate,10000,5,2.5,9,100\n"
  )
  layout = Layout(text, ',')
  grid = Grid.find(text.bytes[layout.rows_start - margin..], ',', 9) else panic("it's well formed")
  var batch = Batch(layout)
  expect batch.read(grid, 0)
}

test "bytes that aren't UTF-8 are refused, even in an unused column" {
  layout = Layout("title,{works_header}\n", ',')
  piece = concat(["\n".repeat(margin), [u8(0xe9)], ",{good_row}\n"])
  expect layout.read(piece) fails :not_scanned
}

test "a header that's wrong, or isn't one whole line, is left to the plain reader" {
  text = each(
    "id\n",
    "x\n{works_header}\n",
    "\"a\nb\",{works_header}\n",
    "ID,{works_header}\n",
    "{works_header}",
  )
  expect Layout(text, ',') fails :not_scanned
}

test "the rows start after the header, even if blank rows come first" {
  text = each("", "\n", "\u{feff},,\r\n \r\n") + works_file("")
  expect Layout(text + good_row, ',').rows_start == text.size
}
