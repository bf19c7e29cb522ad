// Reads works from a piece of the file with vector code. input.stet is the plain version. It reads
// any rows that are written unusually, and it alone says what's wrong with a file.
import csv
import ./cells { Grid, NumberRule, Numbers, Tails, Word, batch_size, margin }
import ./collections/policies { Policies }
import ./input
import ./inventory { Inventory }
import ./money { Francs, Percent, max_amount, max_work_amount, whole }
import ./naming
import ./records
import ./sheet
import ./works { Material, Packing, Work, max_height_cm }

// Why a quick reader has no works to give.
pub type GaveUp =
  | not_scanned  // The file has a mistake, or it couldn't be read or cut into rows this way.
  | repeated_id  // Every row was read, so another quick reader would only find the same.

// `header` is the line of headings, and `names` are those as sheet.stet spells them. The next line
// starts at `rows_start` in the file.
pub type Layout {
  header: Text,
  pub readonly rows_start: Size,
  separator: csv.Separator,
  names: List<Text>,
  policies: read Policies?,
}

pub fn Layout.new(text: Str, separator: csv.Separator, policies: Policies? = none) -> Layout {
  from policies

  rest = sheet.from_header(text, separator)
  rows = rest.trim_prefix("\n").cut('\n').1 else fail GaveUp.not_scanned
  header = rest[..rest.size - rows.size]
  _ = input.read_works_separated_by(header, separator, policies: policies) catch _ {
    fail GaveUp.not_scanned
  }

  names = (csv.rows(header, separator) catch _ { fail GaveUp.not_scanned })[0].map(sheet.heading)
  Layout { header, rows_start: text.size - rows.size, separator, names, policies }
}

fn Layout.column(self, name: Str) -> Size {
  @names.find_where(heading => heading == name) else panic("the header was checked")
}

table Figure        | rule: NumberRule {
  agreed_value      | NumberRule { low: 1, high: max_work_amount.units }
  shelf_cm          | NumberRule { low: 0, high: 100 * max_height_cm, allows_point: false }
  deductible        | NumberRule { low: 0, high: max_amount.units }
  owner_percent     | NumberRule { low: 0, high: whole }
  limit             | NumberRule { low: 0, high: max_amount.units, if_empty: max_amount.units }
  write_off_percent | NumberRule { low: 1, high: whole }
}

const figure_count = Figure.all.size
const material_words: List<Word> = Material.all.map(material => Word(material.name))
const packing_words: List<Word> = Packing.all.map(packing => Word(packing.name))

// Where each column is, and its values in the current batch of rows.
type Batch {
  id_column: Size,
  material_column: Size,
  packing_column: Size,
  figure_columns: List<Size>,
  tails: Tails = Tails(),
  materials: Numbers = [0; batch_size],
  packings: Numbers = [0; batch_size],
  figures: [Numbers; figure_count] = [[0; batch_size]; figure_count],
}

fn Batch.new(layout: Layout) -> Batch {
  Batch {
    id_column: layout.column("id"),
    material_column: layout.column("material"),
    packing_column: layout.column("packing"),
    figure_columns: Figure.all.map(figure => layout.column(figure.name)),
  }
}

// Returns false if any cell but an id is unusual or wrong.
fn Batch.read(edit self, grid: Grid, first_row: Size) -> Bool {
  for i, figure in Figure.all {
    @tails.load(grid, first_row, @figure_columns[i])
    if not @tails.read_numbers(figure.rule, edit @figures[i]) { return false }
  }

  @tails.load(grid, first_row, @material_column)
  if not @tails.read_words(material_words, edit @materials) { return false }
  @tails.load(grid, first_row, @packing_column)
  @tails.read_words(packing_words, edit @packings)
}

inline fn Batch.hundredths(self, figure: Figure, row: Size) -> Int { @figures[Int(figure)][row] }

inline fn Batch.work(self, row: Size) -> Work {
  Work {
    agreed_value: Francs.units(@hundredths(:agreed_value, row)),
    material: Material.all[@materials[row]],
    packing: Packing.all[@packings[row]],
    shelf_cm: @hundredths(:shelf_cm, row) / 100,
    deductible: Francs.units(@hundredths(:deductible, row)),
    owner_percent: Percent.units(@hundredths(:owner_percent, row)),
    limit: Francs.units(@hundredths(:limit, row)),
    write_off_percent: Percent.units(@hundredths(:write_off_percent, row)),
  }
}

fn Batch.add_to(self, edit inventory: Inventory, grid: Grid, first_row: Size, end_row: Size) {
  inventory.extend(
    end_row - first_row,
    (row, edit ids) => grid.with_text(first_row + row, @id_column, cell => {
      id = naming.as_printed(cell)
      if id.is_empty() { fail GaveUp.not_scanned }
      ids.push(id)
    }),
    row => @work(row),
  )
}

fn Layout.add_policies(
  self,
  edit numbers: List<Size?>,
  grid: Grid,
  first_row: Size,
  end_row: Size,
) {
  policies = @policies else return
  column = @column(input.policy_column)
  for row in first_row..end_row {
    grid.with_text(row, column, cell => {
      numbers.push(input.policy_in(cell, policies) catch _ { fail GaveUp.not_scanned })
    })
  }
}

fn Layout.read_plainly(self, rows: Str) -> Inventory {
  listing = input.read_works_separated_by(@header + rows, @separator, policies: @policies) catch _ {
    fail GaveUp.not_scanned
  }

  Inventory.of(listing)
}

fn Layout.refuse_joined_rows(self, grid: Grid) {
  for number in grid.multiline_cells {
    (row, column) = (number / @names.size, number % @names.size)
    grid.with_text(row, column, cell => {
      if records.could_join_rows(cell, @separator, column, @names.size) { fail GaveUp.not_scanned }
    })
  }
}

// Adds a later piece's works.
pub fn join(edit inventory: Inventory, later: Inventory) {
  if later.total_value > max_amount - inventory.total_value { fail GaveUp.not_scanned }
  inventory.append(later)
}

// Reads the rows that follow the margin, which ends with an LF. Ids may be repeated.
pub fn Layout.read(self, piece: [u8]) -> Inventory {
  require piece.size >= margin, piece[margin - 1] == '\n'

  // A file's last row may lack its LF. After a CR, adding one would hide a mistake.
  if not piece.ends_with("\n") and not piece.ends_with("\r") { return @read(concat([piece, "\n"])) }
  grid = Grid.find(piece, @separator, @names.size)
    else return @read_plainly(piece[margin..].utf8() else fail GaveUp.not_scanned)

  @refuse_joined_rows(grid)
  var inventory = Inventory(), batch = Batch(self)
  inventory.reserve(grid.row_count, 16 * grid.row_count)
  for first_row in 0..grid.row_count by batch_size {
    end_row = min(first_row + batch_size, grid.row_count)
    if batch.read(grid, first_row) {
      batch.add_to(edit inventory, grid, first_row, end_row)
      @add_policies(edit inventory.policy_numbers, grid, first_row, end_row)
    } else {
      join(edit inventory, @read_plainly(grid.rows(first_row, end_row)))
    }
  }

  inventory
}
