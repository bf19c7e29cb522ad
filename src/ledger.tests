import csv
import random
import sim
import system { FakeDisk }
import tasks
import ./collections/policies { Policies, Policy }
import ./collections/pooled
import ./collections/schedule { Schedule }
import ./damage { Scenario }
import ./fixtures { odd_cells, painting, random_policies, random_scenario, random_works }
import ./marking { format_for, with_own_mark }
import ./money { Amount, Francs }
import ./outcome
import ./reinsurance { Cover, Treaty }
import ./shares { Cession }
import ./sweep
import ./works { Listing }

with Fs, Disk, FileInfo, FileControl = FakeDisk.new()

data Row {
  scenario: Text,
  id: Text,
  agreed_value: Francs,
  restoration: Francs,
  lost_value: Francs,
  written_off: Bool,
  loss: Francs,
  owner: Francs,
  insurer: Francs,
  reinsurers: Francs,
}

Row is csv.Csv

fn row_with_policy(row: Row, name_formats: [csv.ColumnFormat], name: Str) -> Text {
  cells: List<Text> = [
    row.scenario,
    row.id,
    "{row.agreed_value}",
    "{row.restoration}",
    "{row.lost_value}",
    "{row.written_off}",
    "{row.loss}",
    "{row.owner}",
    "{row.insurer}",
    "{row.reinsurers}",
  ]
  var formats = copy name_formats
  formats.grow_to(cells.size, :general)
  var sheet = csv.Writer.for_people(',', formats + [format_for(name)], :lf)
  sheet.write_row(cells + [with_own_mark(name)])
  sheet.take_text()
}

// The plain version divides one loss at a time, and has the csv library write every cell.
fn plain_ledger(
  listing: Listing,
  scenarios: [Scenario],
  cover: Cover,
  schedule: Schedule?,
) -> Text {
  columns = csv.column_names<Row>()
  var text = "\u{feff}{columns.join(",")}{if schedule is none { "" } else { ",policy" }}\n"
  for scenario in scenarios {
    alone = listing.works.map(work => settling.settle(work, scenario))
    settlements = schedule?.apply(alone) else alone
    cession = Cession(cover, settlements.sum(settled => settled.claim_amount))
    var claims_before: Amount = 0
    for i, settled in settlements {
      divided = cession.divide(settled.loss, settled.claim_amount, claims_before)
      claims_before += settled.claim_amount
      if settled.loss == 0 { continue }

      formats = [format_for(scenario.name), format_for(listing.ids[i])]
      row = Row {
        scenario: with_own_mark(scenario.name),
        id: with_own_mark(listing.ids[i]),
        agreed_value: listing.works[i].agreed_value,
        restoration: settled.damage.restoration,
        lost_value: settled.damage.lost_value,
        written_off: settled.is_written_off,
        loss: settled.loss,
        owner: divided.owner,
        insurer: divided.insurer,
        reinsurers: divided.reinsurers,
      }

      if schedule is some(scheduled) {
        name = if scheduled.numbers[i] is some(number) {
          scheduled.policies[number].name
        } else {
          ""
        }

        text.add(row_with_policy(row, formats, name))
        continue
      }

      var sheet = csv.Writer.for_people(',', formats, :lf)
      sheet.use_header(columns)
      sheet.write_record(row)
      text.add(sheet.take_text())
    }
  }

  text
}

fn assessed(
  listing: Listing,
  scenarios: [Scenario],
  cover: Cover,
  schedule: Schedule?,
) -> Assessment {
  var inventory = Inventory.of(listing)
  if schedule is some(scheduled) { inventory.policy_numbers = scheduled.numbers }
  outcomes = match schedule {
    some(scheduled) => pooled.outcomes(inventory.works, scheduled, scenarios, 0)
    none => outcome.plain_outcomes(listing.works, scenarios, 0)
  }

  policies = schedule.map(scheduled => Policies(scheduled.policies))
  Assessment { inventory, policies, cover, scenarios, outcomes }
}

fn expect_same_as_plain(
  listing: Listing,
  scenarios: [Scenario],
  batch_size: Size,
  schedule: Schedule? = none,
) {
  var cover = Cover()
  cover.add(Treaty { reinsurer: "Re", attachment: 1000, limit: none, share_percent: 33.33 })
  plain = plain_ledger(listing, scenarios, cover, schedule)
  assessment = assessed(listing, scenarios, cover, schedule)

  var written = List<u8>()
  write(assessment, bytes => written.extend(bytes), batch_size)
  expect written.utf8() == plain
  save(assessment, "ledger.csv", batch_size)
  expect io.read_text("ledger.csv") == plain
}

fn expect_names_as_plain(scenario: Str, take ids: List<Text>) {
  ids.retain(id => not id.is_empty())
  works = List.filled(ids.size, painting())
  expect_same_as_plain(Listing { ids, works }, [Scenario { name: scenario, water_cm: 25 }], 100)
}

test "lifelike works get the plain ledger, in batches of any size" (seed: u32) {
  var rng = random.new(seed)
  works = random_works(edit rng, rng.below(60))
  ids = List.filled_by(works.size, i => if rng.below(4) == 0 { "00{i}" } else { "INV-{i}" })
  scenarios = List.filled_by(rng.below(3), _ => random_scenario(edit rng))
  expect_same_as_plain(Listing { ids, works }, scenarios, 1 + rng.below(20))
}

test "so do works under policies, which reach across the batches" (seed: u32) {
  var rng = random.new(seed)
  works = random_works(edit rng, rng.below(60))
  (policies, numbers) = random_policies(edit rng, works.size)
  ids = List.filled_by(works.size, i => if rng.below(4) == 0 { "00{i}" } else { "INV-{i}" })
  scenarios = List.filled_by(rng.below(3), _ => random_scenario(edit rng))
  schedule = Schedule { policies, numbers }
  expect_same_as_plain(Listing { ids, works }, scenarios, 1 + rng.below(20), schedule)
}

test "each scenario has its own totals, in a later pass too" {
  floods =
    List.filled_by(sweep.scenarios_per_pass + 2, i => Scenario { name: "flood", water_cm: i })
  expect_same_as_plain(
    Listing { ids: ["a", "b", "c"], works: List.filled(3, painting()) },
    floods,
    2,
  )
}

test "no ledger is written that disagrees with the report by a centime" {
  listing = Listing { ids: ["a"], works: [painting()] }
  flood = [Scenario { name: "flood", water_cm: 25 }]
  var assessment = assessed(listing, flood, Cover(), none)
  assessment.outcomes[0].totals.lost_value += 0.01
  sim.allow_panics(1)
  expect tasks.isolated(() => write(assessment, _ => {})) fails tasks.StopReport { .. }
}

test "any names are protected as the library would" (scenario: Text, ids: List<Text>) {
  expect_names_as_plain(scenario, ids)
}

test "so are names that a spreadsheet would change, and long ones" {
  ids = odd_cells + ["12345678901", "123456789012", "TRUE", "ID", "2019.45.3", "A1".repeat(5000)]
  expect_names_as_plain(each("flood", "=1+1", "wet, then hot", "007", "ID", "a\"A1,"), ids)
}

// Each id has a work under each policy, and one that's insured alone.
fn expect_policies_as_plain(scenario: Str, ids: [Text], names: [Text]) {
  policies = names.map(name => Policy { name })
  numbers = List.filled_by(ids.size * (names.size + 1), i => Size.of(i / ids.size - 1))
  listing = Listing {
    ids: List.filled_by(numbers.size, i => copy ids[i % ids.size]),
    works: List.filled(numbers.size, painting()),
  }

  flood = Scenario { name: scenario, water_cm: 25 }
  expect_same_as_plain(listing, [flood], 100, Schedule { policies, numbers })
}

test "any policy's name is protected as the library would" (id: Text, name: Text) {
  expect_policies_as_plain("flood", ["INV-1", "{id}1"], [name])
}

test "a policy's name is marked and quoted, whether or not its row's other names are" {
  names = odd_cells + ["=1+1", "WAHR", "'WAHR", "CHF 5", "August 2005", "ID", "A1".repeat(5000)]
  expect_policies_as_plain(
    each("flood", "=1+1", "wet, hot"),
    ["INV-1", "007", "a, \"b\"", "1987.3", "2004.5"],
    names,
  )
}

fn ledger_rows(scenario: Str, ids: [Text]) -> List<List<Text>> {
  listing = Listing { ids, works: List.filled(ids.size, painting()) }
  flood = [Scenario { name: scenario, water_cm: 25 }]
  var written = List<u8>()
  write(assessed(listing, flood, Cover(), none), bytes => written.extend(bytes))
  var reader = csv.named_reader(written.utf8() else panic("the ledger is text"), ',')
  reader.read_all()
}

// The library takes off its own marks, and doesn't know these words.
fn without_mark(cell: Str) -> Text {
  word = cell[cell.skip(0, "'")..].lower_ascii()
  if word is "wahr" | "falsch" | "vrai" | "faux" | "vero" | "falso" { return cell[1..] }
  csv.unescape_formula(cell)
}

fn expect_ids_read_back(ids: [Text]) {
  expect ledger_rows("flood", ids).map(row => without_mark(row[1])) == ids
}

test "two works never get the same id in the ledger" {
  expect_ids_read_back(["007", "'123", "'007", "''007", "123", "=1", "'=1", "'", "''"])
  expect_ids_read_back(["faux", "'faux", "''faux"])
}

test "any id can be read back from the ledger" (ids: List<Text>) {
  expect_ids_read_back(ids.filter(id => not id.is_empty()))
}

// The cells that the ledger has for this name as a scenario, and as an id.
fn cells_for(name: Str) -> List<Text> {
  // The first id may take the short way, but the last has too few bytes after it.
  ids: List<Text> = [name, "x".repeat(window_size), name]
  rows = ledger_rows(name, ids)
  [rows[0][0], rows[0][1], rows[2][1]]
}

test "a name that reads as a date or a time is marked, in any of four languages" {
  months = """
    January Feb MAR april May June Jul August Sept October Nov Dec
    Januar März MÄR Mrz Mai Juni Juli Okt Dezember
    janv Févr mars avr juin juil août octobre déc
    gen febbraio marzo aprile mag giu lug ago set ott dic
    """
  for month in months.words() {
    for form in ["#12", "#-01", "# 2005", "1. # 2020", "3/#/99", "#. 5, 2020", "5 # 3:15 pm"] {
      name = form.replace("#", month)
      expect cells_for(name) == List.filled(3, "'{name}")
      expect_ids_read_back([name, "'{name}", "''{name}"])
    }
  }

  for name in ["3 am", "3PM", "3:15 pm"] { expect cells_for(name) == List.filled(3, "'{name}") }
}

test "a name that only resembles one is left as it is" {
  name = each("INV-0012", "flood 1", "May", "Marina 3", "flood of May 1999", "AM-1987.3", "3 dam")
  expect cells_for(name) == List.filled(3, "{name}")
}

// The name is marked, and isn't confused with the same name after any number of marks.
fn expect_marked(name: Str) {
  expect cells_for(name) == List.filled(3, "'{name}")
  ids = List.filled_by(4, count => "'".repeat(count) + name)
  expect ledger_rows("flood", ids).map(row => row[1]) == ids.map(id => "'{id}")
}

test "a word for true or false is marked, in any of four languages and in any case" {
  word = each("true", "false", "wahr", "falsch", "vrai", "faux", "vero", "falso")
  for capitals in 0..1 << word.size {
    letters = List.filled_by(word.size, i => {
      if (capitals >> i) % 2 == 1 { word[i..i + 1].upper_ascii() } else { "{word[i..i + 1]}" }
    })

    expect_marked(letters.join(""))
  }
}

test "a number with apostrophes between its thousands is marked" {
  grouped = (987_654_321_000 / 10.pow(each(0..=8))).with_commas().replace(",", each("'", "’"))
  for form in ["#", "#.50", "#,5", "#.-", "-#", "+#.05"] {
    expect_marked(form.replace("#", grouped))
  }
}

test "a number with a currency on either side is marked, with or without a space" {
  (currency, gap) = (each("CHF", "Fr.", "EUR", "€"), each("", " ", "\u{a0}", "\u{202f}"))
  numbers = [
    "5",
    "0",
    "007",
    "1250000",
    "12.50",
    "12,50",
    ".5",
    "5.",
    "5.-",
    "5.–",
    "-5",
    "+5",
    "1'000",
    "1’250’000.50",
    "1,000.50",
    "1.000,50",
    "1 000",
    "1\u{202f}000,50",
    "9".repeat(40),
  ]
  for number in numbers {
    expect_marked("{currency}{gap}{number}")
    expect_marked("{number}{gap}{currency}")
  }

  expect_marked("-{currency}{gap}5")
}

test "the marking goes no further" {
  names: List<Text> = [
    "Vero Beach", "Wahrheit", "faux 1", "unwahr", "'Vero Beach", "WAHR'", "CHF", "Fr.", "€",
    "CHF .", "CHF -", "CHF 5 note", "CHF5a", "Fr 5", "Fr. Meier 5", "chf 5", "USD 5", "£5",
    "EURO 5", "EUR-2020-01", "CHF 1.2.3", "CHF 5 €", "CHF-INV-5", "1'2", "12'34", "1'0000",
    "1''000", "5'", "1'000 Years", "l'000",
  ]
  for name in names { expect cells_for(name) == List.filled(3, name) }
}

test "two ids never come out the same, whatever they're made of" {
  parts = ["", "'", "-", " ", "1", "000", "’", "€", "CHF", "Wahr", "true"]
  var ids = Set<Text>()
  for number in 1..parts.size.pow(3) {
    ids.add(List.filled_by(3, i => "{parts[number / parts.size.pow(i) % parts.size]}").join(""))
  }

  for id in ids.keys() { ids.extend(["'{id}", "''{id}"]) }
  expect Set.of(ledger_rows("flood", ids.keys()).map(row => row[1])).size == ids.size
}
