// Lists every loss and its shares as CSV, for a spreadsheet. The amounts come from the plain code.
import file_changes
import io
import parallel
import ./damage { Scenario }
import ./digits
import ./inventory { Inventory, Packed }
import ./labels { Labels, is_usual_id, window_size }
import ./money { Amount, WorkAmount }
import ./policy { Settlement }
import ./reinsurance { Cover }
import ./shares { Cession, Shares }
import ./sweep

// One core writes the rows of this many works at a time.
const usual_batch_size = 2048

const batches_per_round = 12

// Without a byte-order mark, Excel garbles names such as Zürich.
const header: Text = "\u{feff}scenario,id,agreed_value,restoration,lost_value,written_off,"
  + "loss,owner,insurer,reinsurers\n"

// The most that the cells after the id can take, with room to write the last.
const figures_size = 8 * digits.room

// Only the first `size` bytes are in use.
type Rows { bytes: List<u8> = [], size: Size = 0 }

inline fn Rows.make_room(edit self, more: Size) {
  if @bytes.size < @size + more { @bytes.grow_to(@size + more + 4096, 0) }
}

inline fn Rows.put(edit self, text: [u8]) {
  @bytes[@size..@size + text.size].copy_from(text)
  @size += text.size
}

// Copying the whole window is quicker than copying just the id.
inline fn Rows.put_id(edit self, window: [u8], size: Size) {
  @bytes[@size..@size + window_size].copy_from(window[..window_size])
  @bytes[@size + size] = ','
  @size += size + 1
}

inline fn Rows.put_figures(
  edit self,
  value: WorkAmount,
  settled: Settlement,
  divided: Shares,
  between: Literal,
  end: Literal,
) {
  edit out = @bytes[@size..@size + figures_size]
  var at = 0
  for amount in [value, settled.damage.restoration, settled.damage.lost_value] {
    at += digits.put_francs(edit out[at..at + digits.room], amount)
    out[at..at + between.size].copy_from(between)
    at += between.size
  }

  out.store_le64(
    at,
    if settled.is_written_off { "true".load_le64_padded() } else { "false".load_le64_padded() },
  )
  at += 5 - Int(settled.is_written_off)
  for amount in [settled.loss, divided.owner, divided.insurer, divided.reinsurers] {
    out[at..at + between.size].copy_from(between)
    at += between.size
    at += digits.put_francs(edit out[at..at + digits.room], amount)
  }

  out[at..at + end.size].copy_from(end)
  @size += at + end.size
}

// The works from position `start` up to `end`, their claims' total, and the earlier works'.
data Batch { start: Size, end: Size, claims_before: Amount, claims: Amount }

// One scenario's part of the ledger.
type Chapter { scenario: Scenario, cession: Cession, batches: List<Batch> }

// The vector code adds up the batches' claims beforehand, so that they can be written in any order.
fn each_chapter(
  works: [Packed],
  scenarios: [Scenario],
  cover: Cover,
  batch_size: Size,
  visit: fn(Chapter) fails io.Error,
) {
  for pass in scenarios.chunks(sweep.scenarios_per_pass) {
    totals = parallel.map(works.chunks(batch_size).list(), batch => sweep.total_claims(batch, pass))
    for i, scenario in pass {
      var claims: Amount = 0, batches = List<Batch>()
      for number, total in totals {
        (start, end) = (number * batch_size, min((number + 1) * batch_size, works.size))
        batches.push(Batch { start, end, claims_before: claims, claims: total[i] })
        claims += total[i]
      }

      visit(Chapter { scenario, cession: Cession(cover, claims), batches })
    }
  }
}

simd fn Chapter.write_batch(self, edit rows: Rows, inventory: Inventory, batch: Batch) {
  works = inventory.works[batch.start..batch.end]
  settlements = works.map(work => policy.settle(work.work(), @scenario))
  if settlements.sum(settled => settled.claim_amount) != batch.claims {
    panic("the vector code's totals are the plain code's")
  }

  var ids = inventory.ids.starting_at(batch.start), labels = Labels(@scenario.name)
  for i, divided in @cession.divide_all(settlements, batch.claims_before) {
    window = ids.rest.first_items(window_size)
    (id, settled) = (ids.next(), settlements[i])
    if settled.loss == 0 { continue }

    if labels.usual_start is some(start)
        and window.size == window_size
        and is_usual_id(window, id.size) {
      rows.make_room(start.size + window_size + figures_size)
      rows.put(start)
      rows.put_id(window, id.size)
    } else {
      label = labels.for_id(id)
      rows.make_room(label.size + figures_size)
      rows.put(label)
      if label.ends_with("\"") {
        rows.put_figures(works[i].agreed_value(), settled, divided, "\",\"", "\"\n")
        continue
      }
    }

    rows.put_figures(works[i].agreed_value(), settled, divided, ",", "\n")
  }
}

// The rows of the batches that the cores write side by side.
type Round = List<Rows>

fn Chapter.write_round(self, edit round: Round, inventory: Inventory, number: Size) {
  round.parallel_each((k, edit slot) => {
    // The slots share cache lines, so a core doesn't count its bytes in one.
    var rows = Rows { bytes: slot.bytes.take() }
    if @batches.get(number * batches_per_round + k) is some(batch) {
      @write_batch(edit rows, inventory, batch)
    }

    slot = rows
  })
}

fn Chapter.round_count(self) -> Size { @batches.size.ceil_div(batches_per_round) }

// For a pipe or a device, where `add` may have to wait.
pub fn write(
  inventory: Inventory,
  scenarios: [Scenario],
  cover: Cover,
  add: fn([u8]) fails io.Error,
  batch_size: Size = usual_batch_size,
) {
  add(header)
  var round: Round = List.filled(batches_per_round, Rows {})
  each_chapter(inventory.works, scenarios, cover, batch_size, chapter => {
    for number in 0..chapter.round_count() {
      chapter.write_round(edit round, inventory, number)
      for rows in round { add(rows.bytes[..rows.size]) }
    }
  })
}

// For a file. This core saves one round while the others write the next.
//
// With `cores.fold` in place of the pipeline, nothing went to the disk until the final sync.
pub fn save(
  inventory: Inventory,
  scenarios: [Scenario],
  cover: Cover,
  path: Path,
  batch_size: Size = usual_batch_size,
) {
  var rounds: List<Round> = List.filled(2, List.filled(batches_per_round, Rows {}))
  file_changes.save_by_writer(path, (edit file) => {
    file.add(header)
    each_chapter(inventory.works, scenarios, cover, batch_size, chapter => {
      _ = rounds.pipeline(
        chapter.round_count(),
        (number, edit round) => {
          chapter.write_round(edit round, inventory, number)
          true
        },
        (_, edit round) => for rows in round { file.add(rows.bytes[..rows.size]) },
      )
    })
  })
}
