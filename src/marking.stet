// Has the csv library write the ledger's names, so that a spreadsheet won't run or change them.
//
// The library only writes whole rows, and one name can make it put every cell of its row in quotes.
// So it's given the names and one stand-in for the rest of the row. What it does to the stand-in
// shows whether the figures need quotes, and the stand-in is then cut off.
import csv
import ./dates
import ./values

// The library only marks a date such as MAR12, or an amount such as CHF 5, among codes, where it
// marks every name with a digit.
pub fn format_for(name: Str) -> csv.ColumnFormat {
  if dates.could_be_date(name) or values.could_be_amount(name) { :codes } else { :words }
}

// No format of the library's marks WAHR. 'WAHR gets a mark too, to keep the two apart.
pub fn with_own_mark(name: Str) -> Text {
  if values.is_truth_word(name[name.skip(0, "'")..]) { "'{name}" } else { name }
}

// Which cells of a row are in quotes.
pub type Quoting = as_needed | every_cell

// The library leaves a number alone, and puts any row with a formula in quotes.
table stand_in(rest: Quoting) -> Str {
  :as_needed  => "0"
  :every_cell => "="
}

fn quoting_of(written_stand_in: Str) -> Quoting {
  if written_stand_in.starts_with("\"") { :every_cell } else { :as_needed }
}

// One end of a row as it's written, and how that row is quoted.
pub data RowPart { bytes: List<u8>, quoting: Quoting }

pub fn sheet_for_starts(scenario: Str, id_format: csv.ColumnFormat) -> csv.Writer {
  csv.Writer.for_people(',', [format_for(scenario), id_format], :lf)
}

// Gives the scenario's name and the id, each followed by a comma. `rest` is the quoting that the
// row's other cells call for.
pub fn row_start(edit sheet: csv.Writer, scenario: Str, id: Str, rest: Quoting) -> RowPart {
  sheet.write_row([with_own_mark(scenario), with_own_mark(id), stand_in(rest)])
  var row = sheet.take_text()
  comma = row.find_last(',') else panic("the stand-in follows a comma")
  quoting = quoting_of(row[comma + 1..])
  row.truncate(comma + 1)
  RowPart { bytes: row.into_bytes(), quoting }
}

pub fn sheet_for_ends(policy: Str) -> csv.Writer {
  csv.Writer.for_people(',', [:general, format_for(policy)], :lf)
}

// Gives a comma, the policy's name and the line ending.
pub fn row_end(edit sheet: csv.Writer, policy: Str, rest: Quoting) -> RowPart {
  sheet.write_row([stand_in(rest), with_own_mark(policy)])
  row = sheet.take_text()
  comma = row.find(',') else panic("a comma follows the stand-in")
  RowPart { bytes: row.bytes[comma..], quoting: quoting_of(row[..comma]) }
}
