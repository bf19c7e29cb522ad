// A ledger row's label is what comes before its first figure: the scenario's name and the work's
// id, as the csv library writes them for a spreadsheet. It ends with a quote if the figures get
// quotes.
//
// The library is too slow to ask for every row.
import csv
import masks
import ./dates
import ./money { Francs }
import ./values

data RowStart { scenario: Text, id: Text, figure: Francs }

RowStart is csv.Csv

// The library only marks a date such as MAR12, or an amount such as CHF 5, among codes, where it
// marks every name with a digit.
pub fn format_for(name: Str) -> csv.ColumnFormat {
  if dates.could_be_date(name) or values.could_be_amount(name) { :codes } else { :words }
}

// No format of the library's marks WAHR. 'WAHR gets a mark too, to keep the two apart.
pub fn with_own_mark(name: Str) -> Text {
  if values.is_truth_word(name[name.skip(0, "'")..]) { "'{name}" } else { name }
}

// A usual id is shorter than this.
pub const window_size = 32

// Whether the library leaves an id as it is, as it does a whole number or a code such as INV-12.3.
// The id is the first `size` bytes of the window.
pub inline fn is_usual_id(window: [u8], size: Size) -> Bool {
  require window.size == window_size, size > 0

  if size >= window_size { return false }
  id = (u32(1) << size) - 1
  digits = masks.bitmask_x32(k => window[k] -% '0' < 10) & id
  if digits == id { return size <= 11 and window[0] != '0' }
  if dates.may_start_with_month(window) or values.may_start_with_currency(window) { return false }

  letters = masks.bitmask_x32(k => (window[k] | 0x20) -% 'a' < 26)
  marks = masks.bitmask_x32(k => (window[k] -% '.' < 2) | (window[k] == '_'))
  dashes = masks.bitmask_x32(k => window[k] == '-') & ((letters | digits) <<% 1)

  // A spreadsheet could take E5 for a number, and a file that starts with ID for another format.
  starts_well = (letters & 1) != 0 and (window[0] | 0x20) != 'e' and not window.starts_with("ID")
  starts_well and digits != 0 and ((letters | digits | marks | dashes) & id) == id
}

// One scenario's labels. That of a usual id is `usual_start`, the id and a comma, unless the
// scenario's name rules that out. With `in_quotes`, they're for rows that a later cell puts in
// quotes.
pub type Labels {
  pub readonly usual_start: Text? = none,
  scenario: Text,
  in_quotes: Bool,
  for_words: csv.Writer,
  for_codes: csv.Writer,
  by_shape: Map<List<u8>, List<u8>> = Map(),
  shape: List<u8> = [],
}

pub fn Labels.new(scenario: Str, in_quotes: Bool = false) -> Labels {
  var labels = Labels {
    scenario,
    in_quotes,
    for_words: sheet_for(scenario, :words),
    for_codes: sheet_for(scenario, :codes),
  }

  label = ask_library(edit labels.for_words, scenario, "A1", in_quotes)
  labels.usual_start = label.strip_suffix("A1,").map(start => "{start}")
  labels
}

fn sheet_for(scenario: Str, id_format: csv.ColumnFormat) -> csv.Writer {
  var sheet = csv.Writer.for_people(',', [format_for(scenario), id_format], :lf)
  sheet.use_header(csv.column_names<RowStart>())
  sheet
}

// The library puts any row with this cell in quotes.
pub const formula = "="

fn ask_library(edit sheet: csv.Writer, scenario: Str, id: Str, in_quotes: Bool = false) -> Text {
  if in_quotes {
    sheet.write_row([with_own_mark(scenario), with_own_mark(id), formula])
    return sheet.take_text().strip_suffix("'{formula}\"\n") else panic("a formula is quoted")
  }

  row = RowStart { scenario: with_own_mark(scenario), id: with_own_mark(id), figure: 0 }
  sheet.write_record(row) catch _ { panic("every row has the header's columns") }
  var text = sheet.take_text()
  text.truncate(text.size - if text.ends_with("\"\n") { "0.00\"\n".size } else { "0.00\n".size })
  text
}

// The library treats all digits alike, apart from a 0 that starts a number, which needn't start the
// id, as in '007. So ids that differ only in their other digits, such as 1987.15 and 2004.31, have
// labels that differ only in those.
pub fn Labels.for_id(edit self, id: [u8]) -> edit [u8] {
  @shape.clear()
  for i, byte in id {
    is_leading_zero = byte == '0' and (i == 0 or not id[i - 1].is_digit())
    @shape.push(if byte.is_digit() and not is_leading_zero { '1' } else { byte })
  }

  edit label = @by_shape.get_or_insert_by(@shape[..], () => {
    text = id.utf8() else panic("an id is text")
    edit sheet = if format_for(text) is :codes { @for_codes } else { @for_words }
    ask_library(edit sheet, @scenario, text, @in_quotes).into_bytes()
  })

  var at = label.size
  for byte in reverse id {
    if not byte.is_digit() { continue }
    at -= 1
    while not label[at].is_digit() { at -= 1 }
    label[at] = byte
  }

  label
}
