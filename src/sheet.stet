// Finds the table in a CSV file, whatever else a spreadsheet has saved around it.
import csv { Separator }

const separators: List<Separator> = [',', ';', '\t', '|']

pub fn heading(written: Str) -> Text { written.trim().lower_ascii() }

// Whether a line that starts outside quotes is a whole row of blank cells.
inline fn is_blank_row(line: Str, separator: Separator) -> Bool {
  // Most lines are settled by their first byte.
  if line.bytes.any(byte => '"' < byte < 0x80 and byte != separator) { return false }
  cells = line.trim_suffix("\r")
  if cells.has('\r') { return false }
  if not cells.has('"') { return cells.split(separator).all(cell => cell.is_blank()) }
  rows = csv.rows(cells, separator) catch _ { return false }
  rows.all(row => row.all(cell => cell.is_blank()))
}

// The text without its first blank rows. The LF after them is kept, so that only the file's own
// start can be taken for a byte-order mark.
pub fn from_header(text: Str, separator: Separator) -> Str {
  var start: Size = 0
  for line in text.split('\n') {
    if not is_blank_row(line, separator) { break }
    start += line.size + 1
  }

  text[max(start - 1, 0)..]
}

fn has_columns(text: Str, separator: Separator, needed: [Text]) -> Bool {
  var header = csv.reader(from_header(text, separator), separator)
  (header.next() catch _ { false })
    and needed.all(name => header.row.any(cell => heading(cell) == name))
}

// The separator that gives the header every column that's needed, if just one does. Nothing after
// the header matters.
pub fn sure_separator(text: Str, needed: [Text]) -> Separator? {
  fitting = separators.filter(separator => has_columns(text, separator, needed))
  if fitting.size == 1 { fitting[0] } else { none }
}

pub fn separator_of(text: Str, needed: [Text]) -> Separator {
  if sure_separator(text, needed) is some(separator) { return separator }

  // Blank rows would sway the guess.
  lines =
    text.split('\n').filter(line => not separators.any(separator => is_blank_row(line, separator)))
  csv.guess_separator(lines.join("\n"))
}

// The text with an empty line for each blank row, since the csv library counts those and skips
// them. It's none if that changes nothing, which saves a copy.
pub fn with_blank_rows_emptied(text: Str, separator: Separator) -> Text? {
  var tidy = "", copied: Size = 0, start: Size = 0, quote_count = 0
  for line in text.split('\n') {
    cells = line.trim_suffix("\r")
    if not cells.is_empty() and is_blank_row(line, separator) {
      passed = text[copied..start]
      tidy.add(passed)
      quote_count += passed.bytes.count(byte => byte == '"')

      // Inside quotes, it's a line of a cell.
      if quote_count % 2 == 1 { tidy.add(cells) }
      copied = start + cells.size
    }

    start += line.size + 1
  }

  if copied == 0 { return none }
  tidy.add(text[copied..])
  tidy
}

// The text with these headings in place of those that `header` has just read, and each later row on
// the same line.
pub fn with_headings(text: Str, separator: Separator, header: csv.Reader, names: [Text]) -> Text {
  last_line = header.line + header.row.sum(cell => cell.count("\n"))
  rows = text.split_n('\n', last_line + 1).get(last_line) else ""
  "\n".repeat(last_line - 1) + names.join("{Char(separator)}") + "\n" + rows
}
