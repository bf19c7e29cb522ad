// Works, scenarios and files for the other tests to share.
import random
import unicode
import ./collections/policies { Policy }
import ./damage { Damage, Scenario }
import ./inventory { Inventory }
import ./money { Francs, Percent, WorkAmount }
import ./settling { Settlement }
import ./works { Material, Packing, Work }

pub const works_header =
  "id,agreed_value,material,packing,shelf_cm,deductible,owner_percent,limit,write_off_percent"

pub const scenarios_header = "name,water_cm,smoke_percent,heat_celsius"
pub const treaties_header = "reinsurer,attachment,limit,share_percent"
pub const policies_header = "policy,deductible,limit"

pub fn works_file(rows: Str) -> Text { "{works_header}\n{rows}" }

// An unpacked painting on the floor, insured in full.
pub fn painting() -> Work {
  Work {
    agreed_value: 1_000_000,
    material: :painting,
    packing: :unpacked,
    shelf_cm: 0,
    deductible: 0,
    owner_percent: 0,
    limit: none,
    write_off_percent: 60,
  }
}

pub fn paid_in_full(loss: WorkAmount) -> Settlement {
  damage = Damage { restoration: loss, lost_value: 0 }
  Settlement { damage, is_written_off: false, loss, claim_amount: loss }
}

// Amounts of every size are equally likely, from a centime to the largest value.
fn random_amount(edit rng: random.Rng) -> Francs {
  Francs.units(1 + rng.below(2 * 10.pow(rng.below(12))))
}

// Generated values lean to the ends of their ranges, where a work is untouched or destroyed. These
// are mostly in between, and the round limits make equal claims.
pub fn random_works(edit rng: random.Rng, count: Size) -> List<Work> {
  List.filled_by(count, _ => Work {
    agreed_value: random_amount(edit rng),
    material: Material.all[rng.below(Material.all.size)],
    packing: Packing.all[rng.below(Packing.all.size)],
    shelf_cm: rng.below(300),
    deductible: if rng.below(2) == 0 { 0 } else { random_amount(edit rng) },
    owner_percent: Percent.units(rng.below(10_001)),
    limit: match rng.below(3) {
      0 => none
      1 => 5000
      else => random_amount(edit rng)
    },
    write_off_percent: Percent.units(1 + rng.below(10_000)),
  })
}

// A few policies, and the number of each work's. Some works are insured alone.
pub fn random_policies(edit rng: random.Rng, work_count: Size) -> (List<Policy>, List<Size?>) {
  policies = List.filled_by(rng.below(8), number => Policy {
    name: "P{number}",
    deductible: if rng.below(2) == 0 { 0 } else { random_amount(edit rng) },
    limit: match rng.below(4) {
      0 => none
      1 => Francs(5000 * rng.below(2))
      else => random_amount(edit rng)
    },
  })

  numbers = List.filled_by(work_count, _ => Size.of(rng.below(policies.size + 1) - 1))
  (policies, numbers)
}

// A scenario without transport, as the bands need.
pub fn random_perils(edit rng: random.Rng) -> Scenario {
  Scenario {
    name: "scenario",
    water_cm: rng.below(2) * rng.below(300),
    smoke_percent: rng.below(2) * rng.below(101),
    heat_celsius: rng.below(2) * rng.below(700),
  }
}

// Half of these have transport, at rates of every size.
pub fn random_scenario(edit rng: random.Rng) -> Scenario {
  transport_rate = Francs.units(rng.below(2) * (1 + rng.below(10.pow(rng.below(9)))))
  Scenario { ..random_perils(edit rng), transport_rate }
}

// Cells as they're written in a file: valid, wrong, and at the edge of each column's range.
pub const odd_cells: List<Text> = [
  "",
  " ",
  "0",
  "00",
  "007",
  "0.00",
  "0.01",
  "00.5",
  "5.0",
  "5.00",
  "5.000",
  "1.500",
  ".5",
  "5.",
  "+5",
  "-0",
  "-1",
  "1e2",
  " 5",
  "5 ",
  "\t5",
  "100",
  "100.01",
  "10000",
  "10001",
  "2000000000",
  "2000000000.01",
  "9999999999999999",
  "10000000000000000",
  "10000000000000001",
  "\"5\"",
  "\" 5\"",
  "\"\"",
  "\" \"",
  "\"\"\"\"",
  "\"a\"\"b\"",
  "\"a,b\"",
  "\"a\nb\"",
  "\"a\r\"",
  "\"\na\"",
  "a\"b",
  "\"a\"b",
  "\"a",
  " \"a\"",
  "a\rb",
  "\u{feff}a",
  "\u{a0}a",
  "\u{c}",
  "\u{0}",
  "é",
  "paper",
  "Paper",
  " paper",
  "\"paper\"",
  "papers",
  "crate",
  "climate_crate",
  "climate crate",
]

// A file in any of the accepted styles. Some have a few odd cells or rows, which may be mistakes.
pub fn random_works_file(edit rng: random.Rng, count: Size) -> Text {
  var rows: List<List<Text>> = [
    [
      "ID", "title", "agreed_value", "material", "packing", "shelf_cm", "deductible",
      "owner_percent",
      " limit", "write_off_percent",
    ],
  ]
  titles: List<Text> = ["", "Zürich", "\"Lake, \"\"dawn\"\"; 1|2\"", "\"two\nlines\""]
  title_count = 1 + rng.below(titles.size)
  for i, work in random_works(edit rng, count) {
    rows.push([
      "INV-{i}",
      titles[rng.below(title_count)],
      work.agreed_value.text(),
      work.material.name,
      work.packing.name,
      "{work.shelf_cm}",
      work.deductible.text().without_trailing_zeros(),
      work.owner_percent.text().without_trailing_zeros(),
      work.limit?.text() else "",
      work.write_off_percent.text(),
    ])
  }

  for _ in 0..min(count, rng.below(2) * rng.below(3)) {
    edit row = rows[1 + rng.below(count)]
    if rng.below(4) == 0 {
      row.fill("")
    } else {
      row[rng.below(row.size)] = odd_cells[rng.below(odd_cells.size)]
    }
  }

  in_any_style(edit rng, rows)
}

fn in_any_style(edit rng: random.Rng, rows: [List<Text>]) -> Text {
  var order = List.filled_by(rows[0].size, column => column)
  rng.shuffle(edit order)
  separator = ",;\t|"[rng.below(4)..].first_bytes(1)
  ending = if rng.below(2) == 0 { "\n" } else { "\r\n" }
  lines = rows.map(row => order.map(column => row[column]).join(separator))
  "\u{feff}".repeat(rng.below(2))
    + lines.join(ending)
    + ending.repeat(1 + rng.below(2) * rng.below(2))
}

// A file with a column of notes, and a row like `row` for each number up to `count`, which takes
// the place of its #. Two of its lines have a stray quote in the same column, and the first one's
// number is returned too.
pub fn file_with_stray_quotes(
  edit rng: random.Rng,
  header: Str,
  row: Str,
  count: Size,
) -> (Text, Int) {
  var rows = List.filled_by(count + 1, i => {
    line = if i == 0 { "{header},note" } else { "{row.replace("#", "{i}")},Zürich" }
    line.split(',').map(cell => "{cell}")
  })

  opening = rng.below(count)
  (closing, column) = (opening + 1 + rng.below(min(count - opening, 3)), rng.below(rows[0].size))
  are_dittos = rng.below(2) == 0
  rows[opening][column] = if are_dittos { "\"" } else { "\"{rows[opening][column]}" }
  rows[closing][column] = if are_dittos { "\"" } else { "{rows[closing][column]}\"" }
  (in_any_style(edit rng, rows), opening + 1)
}

pub fn contents(inventory: Inventory) -> (List<Text>, List<Work>, Francs) {
  ids = List.filled_by(inventory.ids.size, position => "{inventory.ids.at(position)}")
  (ids, inventory.works.map(packed => packed.work()), inventory.total_value)
}

// Every kind of space, including line breaks and those with no width.
pub const blanks: List<Text> = List
  .filled_by(0x10000, code => u32(code))
  .filter_map(code => Char.of(code).map(char => "{char}"))
  .filter(text => text.is_blank())

// The texts in each list are canonically equivalent, and those in different lists aren't, though
// some differ only in case, in the order of two accents, or as a ligature or a superscript.
const spellings: List<List<Text>> = [
  ["\u{fc}", "u\u{308}"],
  ["\u{dc}", "U\u{308}"],
  ["u"],
  ["\u{e0}", "a\u{300}", "a\u{340}"],
  ["\u{c5}", "A\u{30a}", "\u{212b}"],
  ["K", "\u{212a}"],
  [";", "\u{37e}"],
  ["\u{1ec7}", "\u{ea}\u{323}", "e\u{323}\u{302}", "e\u{302}\u{323}"],
  ["\u{1d8}", "u\u{308}\u{301}", "\u{fc}\u{301}"],
  ["\u{fa}\u{308}", "u\u{301}\u{308}"],
  ["\u{d55c}", "\u{1112}\u{1161}\u{11ab}"],
  ["\u{4e3d}", "\u{2f800}"],
  ["\u{fb01}"],
  ["fi"],
  ["\u{b2}"],
  ["2"],
]

// Every pair of those, and whether they're the same name.
pub fn pairs_of_spellings() -> List<(Text, Text, Bool)> {
  all = spellings.flat_map(group => group)
  all.flat_map(first => all.map(second => {
    (copy first, copy second, spellings.any(group => group.has(first) and group.has(second)))
  }))
}

// The characters that README.md says are left out of a name when it's compared.
pub const invisibles = "\u{ad}\u{61c}\u{200b}\u{200c}\u{200d}\u{200e}\u{200f}\u{202a}\u{202b}"
  + "\u{202c}\u{202d}\u{202e}\u{2060}\u{2066}\u{2067}\u{2068}\u{2069}\u{feff}"

// README.md's rule for comparing names, step by step. It shares no code with the program.
pub fn compared_form(name: Str) -> Text {
  visible = name.char_list().filter(char => not invisibles.contains("{char}"))
  spaced = visible.map(char => if unicode.category(char).label == "Zs" { ' ' } else { char })
  unicode.nfd(unicode.trim(Text.from_chars(spaced)))
}

// Only some of these make a name a different one.
const strays: List<Char> =
  (invisibles + blanks.join("") + "\u{34f}\u{180e}\u{2061}\u{fe0f}°–").char_list()

// One of a few names, as it may be after pasting.
pub fn pasted_name(edit rng: random.Rng) -> Text {
  stems: List<Text> = ["\u{fc} 1", "u\u{308} 1", "\u{fc}\u{a0}1", "u\u{308}1", ""]
  var chars = stems[rng.below(stems.size)].char_list()
  for _ in 0..rng.below(3) {
    chars.insert(rng.below(chars.size + 1), strays[rng.below(strays.size)])
  }

  Text.from_chars(chars)
}

// Whether a file may list both of these names.
pub fn are_two_names(first: Str, second: Str) -> Bool {
  Set.of(["", first, second].map(compared_form)).size == 3
}

// The same file with any separator, and with clutter that should be ignored. `tidy` has commas, and
// no quotes.
pub fn cluttered(edit rng: random.Rng, tidy: Str) -> Text {
  var separators: List<Text> = [",", ";", "\t", "|"]
  rng.shuffle(edit separators)
  var rows = tidy.lines().map(line => line.split(',').map(cell => "{cell}"))
  for _ in 0..rng.below(4) {
    column = rng.below(rows[0].size + 1)
    note = ["note", " Note", ""][rng.below(3)]
      + "{separators[1 + rng.below(3)]}x".repeat(rng.below(2) * rng.below(20))
    for edit row in rows { row.insert(column, note) }
  }

  var lines = rows.map(row => row.join(separators[0]))
  fillers: List<Text> = [" ", "\t", separators[0]]
  for _ in 0..rng.below(3) * rng.below(30) {
    blank = List.filled_by(rng.below(30), _ => copy fillers[rng.below(3)]).join("")
    lines.insert(rng.below(2) * rng.below(lines.size + 1), blank)
  }

  ending = if rng.below(2) == 0 { "\n" } else { "\r\n" }
  "\u{feff}".repeat(rng.below(2)) + lines.join(ending) + ending.repeat(rng.below(2))
}
