// Reads any of the CSV files a record at a time, with the checks that all of them share.
import csv
import ./sheet { Header }

pub data Mistake { message: Text }

fn mistake_on(line: Size, what: Str) -> Mistake { Mistake { message: "{what}, on line {line}" } }

// The csv library's errors give their own lines.
fn as_mistake<E: Shown>(error: E) -> Mistake { Mistake { message: "{error}" } }

const record_options = csv.RecordOptions { trim_cells: true, decimal_mark: :point }
const signs_and_spaces = ascii_set_where(c => c is '+' | '-' or c.is_space())
const within_line = ascii_set_where(c => c != '\n')

// The csv library reads 250.000 as 250, though it may mean 250000.
pub inline fn could_mark_thousands(figure: Str) -> Bool {
  digits = figure.bytes.trim_chars(signs_and_spaces)
  point = digits.size - 4
  digits.get(point) == '.'
    and digits[point + 1..].parse_digits(10) is not none
    and digits[..point].parse_digits(10) is some(1..=999)
}

// Whether a cell could be the end of one row and the start of another, which two stray quotes have
// made one. Ditto marks do that.
pub inline fn could_join_rows(
  cell: Str,
  separator: csv.Separator,
  column: Size,
  column_count: Size,
) -> Bool {
  (first_line, some(rest)) = cell.bytes.cut('\n') else return false
  last_line = rest.cut_last('\n').1 else rest
  first_line.count(byte => byte == separator) >= column_count - column - 1
    and last_line.count(byte => byte == separator) >= column
}

fn refuse_joined_rows(reader: csv.Reader, separator: csv.Separator) {
  for column, cell in reader.row {
    // Most cells are too short for a row's separators and an LF, or plainly have no LF.
    if cell.size < reader.row.size or cell.skip(0, within_line) == cell.size { continue }
    if could_join_rows(cell, separator, column, reader.row.size) {
      fail mistake_on(reader.line, "quotes may have joined rows")
    }
  }
}

inline fn refuse_doubtful_points(reader: csv.Reader, columns: [Int]) {
  for column in columns {
    cell = reader.row[column]
    if cell.size >= "1.000".size and could_mark_thousands(cell) {
      doubt = "the point in {cell.trim()} could mark thousands or decimals"
      fail mistake_on(reader.line, "{reader.names[column]}: {doubt}")
    }
  }
}

// Returns false at the end of the text.
inline fn next_row(edit reader: csv.Reader, separator: csv.Separator) -> Bool {
  has_row = reader.next() catch e { fail as_mistake(e) }
  if has_row { refuse_joined_rows(reader, separator) }
  has_row
}

// Quotes can join the header to a row too, and then its names would only mislead.
fn read_header(text: Str, separator: csv.Separator) -> Header {
  var reader = csv.reader(text, separator)
  _ = next_row(edit reader, separator)
  Header { cells: reader.row, line: reader.line }
}

fn check_columns(header: Header, needed: [Text]) {
  names = header.cells.map(sheet.heading)
  if needed.any(name => names.count(other => other == name) > 1) {
    fail mistake_on(header.line, "two columns have the same name")
  }

  if needed.first_where(name => not names.has(name)) is some(missing) {
    fail Mistake { message: "there's no column named {missing}" }
  }
}

fn reader_after_header(text: Str, separator: csv.Separator, needed: [Text]) -> csv.Reader {
  from text

  var reader = csv.named_reader(text, separator) catch e { fail as_mistake(e) }
  reader.rename_columns(cell => sheet.used_heading(cell, needed)) catch e { fail as_mistake(e) }
  reader
}

// Passes each record and its row to `accept`, whose mistakes get the record's line number. A
// record's first field is its name. The file needs the record's columns, and any `extra_column`.
pub fn each_record<T: csv.Csv + Owned>(
  text: Str,
  separator: csv.Separator,
  accept: fn(T, csv.Reader) fails Mistake,
  extra_column: Str? = none,
) {
  var needed = csv.column_names<T>()
  if extra_column is some(name) { needed.push(name) }

  var tidy = sheet.Tidied.without_blank_rows(text, separator)
  header = read_header(tidy.text(), separator)
  check_columns(header, needed)
  tidy.drop_repeated_headings(header, needed)

  var reader = reader_after_header(tidy.text(), separator, needed)
  columns_after_name = csv.column_names<T>()[1..]
    .map(name => { reader.names.find(name) else panic("the header was checked") })

  while next_row(edit reader, separator) {
    // Tidying goes a line at a time, so it leaves a blank row that has a cell of several lines.
    if sheet.are_blank(reader.row) { continue }

    record = reader.decode<T>(record_options) catch e { fail as_mistake(e) }
    refuse_doubtful_points(reader, columns_after_name)
    accept(record, reader) catch mistake { fail mistake_on(reader.line, mistake.message) }
  }
}
