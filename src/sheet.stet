// Finds the table in a CSV file, whatever else a spreadsheet has saved around it.
import csv { Separator }

const separators: List<Separator> = [',', ';', '\t', '|']

pub fn heading(written: Str) -> Text { written.trim().lower_ascii() }

// It's empty for a column that the run doesn't use.
pub fn used_heading(written: Str, needed: [Text]) -> Text {
  name = heading(written)
  if needed.has(name) { name } else { "" }
}

pub inline fn are_blank(cells: [Text]) -> Bool { cells.all(cell => cell.is_blank()) }

// Whether a line that starts outside quotes is a whole row of blank cells.
inline fn is_blank_row(line: Str, separator: Separator) -> Bool {
  // Most lines are settled by their first byte.
  if line.bytes.any(byte => '"' < byte < 0x80 and byte != separator) { return false }
  cells = line.trim_suffix("\r")
  if cells.has('\r') { return false }
  if not cells.has('"') { return cells.split(separator).all(cell => cell.is_blank()) }
  rows = csv.rows(cells, separator) catch _ { return false }
  rows.all(row => are_blank(row))
}

// The text without its first blank rows. The LF after them is kept, so that only the file's own
// start can be taken for a byte-order mark.
pub fn from_header(text: Str, separator: Separator) -> Str {
  var start: Size = 0
  for line in text.split('\n') {
    if not is_blank_row(line, separator) { break }
    start += line.size + 1
  }

  text[max(start - 1, 0)..]
}

fn has_columns(text: Str, separator: Separator, needed: [Text]) -> Bool {
  var header = csv.reader(from_header(text, separator), separator)
  (header.next() catch _ { false })
    and needed.all(name => header.row.any(cell => heading(cell) == name))
}

// The separator that gives the header every column that's needed, if just one does. Nothing after
// the header matters.
pub fn sure_separator(text: Str, needed: [Text]) -> Separator? {
  fitting = separators.filter(separator => has_columns(text, separator, needed))
  if fitting.size == 1 { fitting[0] } else { none }
}

pub fn separator_of(text: Str, needed: [Text]) -> Separator {
  if sure_separator(text, needed) is some(separator) { return separator }

  // Blank rows would sway the guess.
  lines =
    text.split('\n').filter(line => not separators.any(separator => is_blank_row(line, separator)))
  csv.guess_separator(lines.join("\n"))
}

// A file's text without the clutter that the csv library would refuse. Each row stays on its line,
// and the text is only copied if it has to change.
pub type Tidied { written: Str, separator: Separator, changed: Text? = none }

pub fn Tidied.text(self) -> Str {
  if @changed is some(text) { text } else { @written }
}

// Leaves an empty line for each blank row, since the library counts those and skips them.
pub fn Tidied.without_blank_rows(text: Str, separator: Separator) -> Tidied {
  var tidy = "", copied: Size = 0, start: Size = 0, quote_count = 0
  for line in text.split('\n') {
    cells = line.trim_suffix("\r")
    if not cells.is_empty() and is_blank_row(line, separator) {
      passed = text[copied..start]
      tidy.add(passed)
      quote_count += passed.bytes.count(byte => byte == '"')

      // Inside quotes, it's a line of a cell.
      if quote_count % 2 == 1 { tidy.add(cells) }
      copied = start + cells.size
    }

    start += line.size + 1
  }

  if copied == 0 { return Tidied { written: text, separator } }
  tidy.add(text[copied..])
  Tidied { written: text, separator, changed: tidy }
}

// The headings as they were written, and the line that they start on.
pub data Header { cells: List<Text>, line: Size }

// If a heading is repeated, this empties all that aren't needed, since empty ones may repeat.
pub fn Tidied.drop_repeated_headings(edit self, header: Header, needed: [Text]) {
  if Set.of(header.cells).size == header.cells.size { return }
  headings = header.cells.map(cell => used_heading(cell, needed)).join("{Char(@separator)}")
  last_line = header.line + header.cells.sum(cell => cell.count("\n"))
  rows = @text().split_n('\n', last_line + 1).get(last_line) else ""
  @changed = "\n".repeat(last_line - 1) + headings + "\n" + rows
}
