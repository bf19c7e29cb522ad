// A ledger row's label is what comes before its first figure: the scenario's name and the work's
// id. The csv library is too slow to ask for every row, so this gives most labels without it.
import csv
import masks
import ./dates
import ./marking { Quoting, RowPart, format_for, row_start, sheet_for_starts }
import ./values

// A usual id is shorter than this.
pub const window_size = 32

// Whether the library leaves an id as it is, as it does a whole number or a code such as INV-12.3.
// The id is the first `size` bytes of the window.
pub inline fn is_usual_id(window: [u8], size: Size) -> Bool {
  require window.size == window_size, size > 0

  if size >= window_size { return false }
  id = (u32(1) << size) - 1
  digits = masks.bitmask_x32(k => window[k] -% '0' < 10) & id
  if digits == id { return size <= 11 and window[0] != '0' }
  if dates.may_start_with_month(window) or values.may_start_with_currency(window) { return false }

  letters = masks.bitmask_x32(k => (window[k] | 0x20) -% 'a' < 26)
  marks = masks.bitmask_x32(k => (window[k] -% '.' < 2) | (window[k] == '_'))
  dashes = masks.bitmask_x32(k => window[k] == '-') & ((letters | digits) <<% 1)

  // A spreadsheet could take E5 for a number, and a file that starts with ID for another format.
  starts_well = (letters & 1) != 0 and (window[0] | 0x20) != 'e' and not window.starts_with("ID")
  starts_well and digits != 0 and ((letters | digits | marks | dashes) & id) == id
}

// One scenario's labels. That of a usual id is `usual_start`, the id and a comma, unless its row is
// in quotes. `rest` is the quoting that the rows' later cells call for.
pub type Labels {
  pub readonly usual_start: List<u8>? = none,
  scenario: Text,
  rest: Quoting,
  for_words: csv.Writer,
  for_codes: csv.Writer,
  by_shape: Map<List<u8>, RowPart> = Map(),
  shape: List<u8> = [],
}

pub fn Labels.new(scenario: Str, rest: Quoting) -> Labels {
  var labels = Labels {
    scenario,
    rest,
    for_words: sheet_for_starts(scenario, :words),
    for_codes: sheet_for_starts(scenario, :codes),
  }

  // Every usual id is written as A1 is.
  label = row_start(edit labels.for_words, scenario, "A1", rest)
  labels.usual_start = label.bytes.strip_suffix("A1,")
  labels
}

// The library treats all digits alike, apart from a 0 that starts a number, which needn't start the
// id, as in '007. So ids that differ only in their other digits, such as 1987.15 and 2004.31, have
// labels that differ only in those.
pub fn Labels.for_id(edit self, id: [u8]) -> edit RowPart {
  @shape.clear()
  for i, byte in id {
    is_leading_zero = byte == '0' and (i == 0 or not id[i - 1].is_digit())
    @shape.push(if byte.is_digit() and not is_leading_zero { '1' } else { byte })
  }

  edit label = @by_shape.get_or_insert_by(@shape[..], () => {
    text = id.utf8() else panic("an id is text")
    edit sheet = if format_for(text) is :codes { @for_codes } else { @for_words }
    row_start(edit sheet, @scenario, text, @rest)
  })

  var at = label.bytes.size
  for byte in reverse id {
    if not byte.is_digit() { continue }
    at -= 1
    while not label.bytes[at].is_digit() { at -= 1 }
    label.bytes[at] = byte
  }

  label
}
