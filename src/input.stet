// Reads the works, scenarios, treaties and policies from CSV. A file with a mistake is refused
// whole.
import csv
import unicode
import ./damage { Scenario, TransportRate, room_celsius }
import ./money { Amount, Francs, Percent }
import ./naming
import ./policies { Policies, Policy }
import ./reinsurance { Cover, Treaty }
import ./sheet
import ./works {
  AgreedValue, Celsius, Height, Listing, Material, Packing, Threshold, WholePercent, Work,
}

pub data Mistake { message: Text }

data WorkRow {
  id: Text,
  agreed_value: AgreedValue,
  material: Material,
  packing: Packing,
  shelf_cm: Height,
  deductible: Amount,
  owner_percent: Percent,
  limit: Amount?,
  write_off_percent: Threshold,
}

WorkRow is csv.Csv

fn WorkRow.work(self) -> Work {
  Work {
    agreed_value: @agreed_value,
    material: @material,
    packing: @packing,
    shelf_cm: @shelf_cm,
    deductible: @deductible,
    owner_percent: @owner_percent,
    limit: @limit,
    write_off_percent: @write_off_percent,
  }
}

// An empty cell leaves that peril out.
data ScenarioRow {
  name: Text,
  water_cm: Height?,
  smoke_percent: WholePercent?,
  heat_celsius: Celsius?,
}

ScenarioRow is csv.Csv

data PolicyRow { policy: Text, deductible: Amount, limit: Amount? }

PolicyRow is csv.Csv

fn is_blank(char: Char) -> Bool {
  char.is_space() or char is '\u{200b}'..='\u{200d}' | '\u{2060}' | '\u{feff}'
}

// An id or a name as it's printed, without the spaces around it. Pasted text often has no-break or
// zero-width ones. It's empty if its key is.
pub inline fn name_in(cell: Str) -> Str {
  if cell.bytes.first() is some('!'..='~') and cell.bytes.last() is some('!'..='~') { return cell }
  if naming.has_nothing_left(cell) { "" } else { unicode.trim_where(cell, is_blank) }
}

const signs = ascii_set("+-")
const padding = ascii_set(" \t")
const within_line = ascii_set_where(c => c != '\n')

// The csv library reads 250.000 as 250, though it may mean 250000.
inline fn could_mark_thousands(figure: Str) -> Bool {
  digits = figure.bytes.trim_chars(signs)
  point = digits.size - 4
  digits.get(point) == '.'
    and digits[point + 1..].parse_digits(10) is not none
    and digits[..point].parse_digits(10) is some(1..=999)
}

// Whether a cell could be the end of one row and the start of another, which two stray quotes have
// made one. Ditto marks do that.
pub inline fn could_join_rows(
  cell: Str,
  separator: csv.Separator,
  column: Size,
  column_count: Size,
) -> Bool {
  (first_line, some(rest)) = cell.bytes.cut('\n') else return false
  last_line = rest.cut_last('\n').1 else rest
  first_line.count(byte => byte == separator) >= column_count - column - 1
    and last_line.count(byte => byte == separator) >= column
}

fn refuse_joined_rows(reader: csv.Reader, separator: csv.Separator) {
  for column, cell in reader.row {
    // Most cells are too short for a row's separators and an LF, or plainly have no LF.
    if cell.size < reader.row.size or cell.skip(0, within_line) == cell.size { continue }
    if could_join_rows(cell, separator, column, reader.row.size) {
      fail Mistake { message: "quotes may have joined rows, on line {reader.line}" }
    }
  }
}

// It's empty for a column that the run doesn't use.
fn used_heading(cell: Str, needed: [Text]) -> Text {
  name = sheet.heading(cell)
  if needed.has(name) { name } else { "" }
}

// Checks the header, and returns the text without what the csv library would refuse: blank rows,
// and unused headings that are repeated. It's none if the text has neither.
fn tidied(written: Str, separator: csv.Separator, needed: [Text]) -> Text? {
  emptied = sheet.with_blank_rows_emptied(written, separator)
  text: Str = if emptied is some(changed) { changed } else { written }

  // The header can be joined to a row too, and then its names would only mislead.
  var header = csv.reader(text, separator)
  if header.next() { refuse_joined_rows(header, separator) }

  names = header.row.map(cell => used_heading(cell, needed))
  if needed.any(name => names.count(other => other == name) > 1) {
    fail Mistake { message: "two columns have the same name, on line {header.line}" }
  }

  if needed.first_where(name => not names.has(name)) is some(missing) {
    fail Mistake { message: "there's no column named {missing}" }
  }

  if Set.of(header.row).size == names.size { return emptied }
  sheet.with_headings(text, separator, header, names)
}

fn separator_for<T: csv.Csv>(text: Str) -> csv.Separator {
  sheet.separator_of(text, csv.column_names<T>())
}

// Passes each record and its row to `accept`, whose mistakes get the record's line number. A
// record's first field is its name. The file needs the record's columns, and any `extra_column`.
fn each_record<T: csv.Csv + Owned>(
  text: Str,
  separator: csv.Separator,
  accept: fn(T, csv.Reader) fails Mistake,
  extra_column: Str? = none,
) {
  var needed = csv.column_names<T>()
  field_count = needed.size
  if extra_column is some(name) { needed.push(name) }

  {
    tidy = tidied(text, separator, needed)
    var reader = csv.named_reader(if tidy is some(changed) { changed } else { text }, separator)
    reader.rename_columns(cell => used_heading(cell, needed))
    columns = needed.map(name => reader.names.find(name) else panic("the header was checked"))

    while reader.next() {
      refuse_joined_rows(reader, separator)

      // A blank row is still here if it has a cell of several lines.
      if reader.row.all(cell => cell.is_blank()) { continue }

      record = reader.decode<T>(csv.RecordOptions { trim_cells: true, decimal_mark: :point })
      for column in columns[1..field_count] {
        if reader.row[column].size < "1.000".size { continue }
        cell = reader.row[column].trim()
        if could_mark_thousands(cell) {
          doubt = "the point in {cell} could mark thousands or decimals"
          fail Mistake { message: "{reader.names[column]}: {doubt}, on line {reader.line}" }
        }
      }

      accept(record, reader) catch mistake {
        fail Mistake { message: "{mistake.message}, on line {reader.line}" }
      }
    }
  } catch e {
    fail match e {
      Mistake(mistake) => mistake
      csv.ParseError(error) => Mistake { message: "{error}" }
      csv.RecordError(error) => Mistake { message: "{error}" }
    }
  }
}

// `seen` has the names' keys, so it doesn't matter how a name was typed.
fn add_name(edit seen: Set<List<u8>>, name: Str, column: Str) {
  claim if succeeds {
    not (old seen).has(naming.key_spec(name)) and seen.has(naming.key_spec(name))
  }

  claim every key in old seen { seen.has(key) }

  if name.is_empty() { fail Mistake { message: "the {column} is empty" } }
  if not seen.add(naming.key_of(name).bytes) {
    fail Mistake { message: "the {column} \"{name}\" is used twice" }
  }
}

pub const policy_column = "policy"

pub fn works_columns(policies: Policies?) -> List<Text> {
  var names = csv.column_names<WorkRow>()
  if policies is not none { names.push(policy_column) }
  names
}

// The number of the policy that a work's cell names, or none if the work is insured alone.
pub fn policy_in(cell: Str, policies: Policies) -> Size? {
  name = name_in(cell)
  if name.is_empty() { return none }
  number = policies.number_of(name)
    else fail Mistake { message: "the policy \"{name}\" isn't listed" }
  number
}

pub fn read_works(
  text: Str,
  max_total: Amount = money.max_amount,
  policies: Policies? = none,
) -> Listing {
  claim if succeeds { result.has_distinct_ids() }

  separator = sheet.separator_of(text, works_columns(policies))
  read_works_separated_by(text, separator, max_total, policies)
}

// Limiting the total of the agreed values limits every other total too.
pub fn read_works_separated_by(
  text: Str,
  separator: csv.Separator,
  max_total: Amount = money.max_amount,
  policies: Policies? = none,
) -> Listing {
  claim if succeeds { result.has_distinct_ids() }

  var listing = Listing {}, ids = Set<List<u8>>(), total: Francs = 0
  each_record<WorkRow>(
    text,
    separator,
    (row, reader) => {
      // The ids stay distinct because a new one has to be missing from `ids`, which has them all.
      invariant listing.has_distinct_ids()
      invariant every known in listing.ids { ids.has(naming.key_spec(known)) }

      id = name_in(row.id)
      add_name(edit ids, id, "id")
      total += row.agreed_value
      if total > max_total {
        fail Mistake { message: "the agreed values add up to more than {max_total}" }
      }

      listing.works.push(row.work())
      listing.ids.push(id)
      if policies is some(listed) {
        cell = reader.get(policy_column) else panic("the header was checked")
        listing.policy_numbers.push(policy_in(cell, listed))
      }
    },
    if policies is none { none } else { policy_column },
  )

  listing
}

pub fn read_scenarios(text: Str) -> List<Scenario> {
  var scenarios = List<Scenario>(), names = Set<List<u8>>()
  each_record<ScenarioRow>(text, separator_for<ScenarioRow>(text), (row, _) => {
    name = name_in(row.name)
    add_name(edit names, name, "name")
    scenarios.push(Scenario {
      name,
      water_cm: row.water_cm else 0,
      smoke_percent: row.smoke_percent else 0,
      heat_celsius: row.heat_celsius else room_celsius,
    })
  })

  if scenarios.is_empty() { fail Mistake { message: "there are no scenarios" } }
  scenarios
}

pub fn read_cover(text: Str) -> Cover {
  var cover = Cover()
  each_record<Treaty>(text, separator_for<Treaty>(text), (treaty, _) => {
    reinsurer = name_in(treaty.reinsurer)
    if reinsurer.is_empty() { fail Mistake { message: "the reinsurer is empty" } }
    cover.add(Treaty { ..treaty, reinsurer }) catch conflict {
      fail Mistake { message: conflict.message }
    }
  })

  cover
}

pub fn read_policies(text: Str) -> Policies {
  var list = List<Policy>(), names = Set<List<u8>>()
  each_record<PolicyRow>(text, separator_for<PolicyRow>(text), (row, _) => {
    name = name_in(row.policy)
    add_name(edit names, name, "policy")
    list.push(Policy { name, deductible: row.deductible, limit: row.limit })
  })

  Policies(list)
}

// It's written like an amount in a file, so it has no exponent, though `Francs.read` allows one.
pub fn read_transport_rate(written: Str) -> TransportRate? {
  figure = written.trim_chars(padding)
  if figure.lower_ascii().has('e') or could_mark_thousands(figure) { return none }
  TransportRate.of(try Francs.read(figure))
}
