// Lists every loss and its shares as CSV, for a spreadsheet. The amounts come from the plain code.
import file_changes
import io
import ./assessment { Assessment }
import ./chapters { BatchSize, Chapter, Entries, each_chapter }
import ./digits
import ./endings { Endings }
import ./inventory { Inventory }
import ./labels { Labels, is_usual_id, window_size }
import ./marking { Quoting }
import ./money { WorkAmount }
import ./settling { Settlement }
import ./shares { Shares }

// One core writes the rows of this many works at a time.
const usual_batch_size = 2048

const batches_per_round = 12

// Without a byte-order mark, Excel garbles names such as Zürich.
const headings: Text = "\u{feff}scenario,id,agreed_value,restoration,lost_value,written_off,"
  + "loss,owner,insurer,reinsurers"

fn header(assessment: Assessment) -> Text {
  headings + if assessment.policies is none { "\n" } else { ",policy\n" }
}

// The most that the figures and a line ending can take, with room to write the last figure.
const figures_size = 8 * digits.room

// Only the first `size` bytes are in use.
type Rows { bytes: List<u8> = [], size: Size = 0 }

inline fn Rows.make_room(edit self, more: Size) {
  if @bytes.size < @size + more { @bytes.grow_to(@size + more + 4096, 0) }
}

inline fn Rows.put(edit self, text: [u8]) {
  @bytes[@size..@size + text.size].copy_from(text)
  @size += text.size
}

// Copying the whole window is quicker than copying just the id.
inline fn Rows.put_id(edit self, window: [u8], size: Size) {
  @bytes[@size..@size + window_size].copy_from(window[..window_size])
  @bytes[@size + size] = ','
  @size += size + 1
}

inline fn Rows.put_figures(
  edit self,
  value: WorkAmount,
  settled: Settlement,
  divided: Shares,
  quote: Literal,
  between: Literal,
) {
  edit out = @bytes[@size..@size + figures_size]
  out[..quote.size].copy_from(quote)
  var at = quote.size
  for amount in [value, settled.damage.restoration, settled.damage.lost_value] {
    at += digits.put_francs(edit out[at..at + digits.room], amount)
    out[at..at + between.size].copy_from(between)
    at += between.size
  }

  out.store_le64(
    at,
    if settled.is_written_off { "true".load_le64_padded() } else { "false".load_le64_padded() },
  )
  at += 5 - Int(settled.is_written_off)
  for amount in [settled.loss, divided.owner, divided.insurer, divided.reinsurers] {
    out[at..at + between.size].copy_from(between)
    at += between.size
    at += digits.put_francs(edit out[at..at + digits.room], amount)
  }

  out[at..at + quote.size].copy_from(quote)
  @size += at + quote.size
}

// Puts a row's label and figures, and returns how they're quoted. The window starts with the id.
inline fn Rows.put_cells(
  edit self,
  edit labels: Labels,
  id: [u8],
  window: [u8],
  value: WorkAmount,
  settled: Settlement,
  divided: Shares,
) -> Quoting {
  if labels.usual_start is some(start)
      and window.size == window_size
      and is_usual_id(window, id.size) {
    @make_room(start.size + window_size + figures_size)
    @put(start)
    @put_id(window, id.size)
  } else {
    label = labels.for_id(id)
    @make_room(label.bytes.size + figures_size)
    @put(label.bytes)
    if label.quoting is :every_cell {
      @put_figures(value, settled, divided, quote: "\"", between: "\",\"")
      return :every_cell
    }
  }

  @put_figures(value, settled, divided, quote: "", between: ",")
  :as_needed
}

fn Rows.put_ending(edit self, ending: [u8]) {
  @make_room(ending.size)
  @put(ending)
}

// Passes on the position, id, window, settlement and shares of each work in a batch that has a
// loss.
inline fn each_loss(
  inventory: Inventory,
  entries: Entries,
  visit: fn(Size, [u8], [u8], Settlement, Shares),
) {
  var ids = inventory.ids.starting_at(entries.start)
  for i, divided in entries.divided {
    window = ids.rest.first_items(window_size)
    (id, settled) = (ids.next(), entries.settlements[i])
    if settled.loss > 0 { visit(entries.start + i, id, window, settled, divided) }
  }
}

simd fn write_batch(edit rows: Rows, inventory: Inventory, chapter: Chapter, number: Size) {
  var labels = Labels(chapter.scenario.name, :as_needed)
  each_loss(inventory, chapter.entries(number), (position, id, window, settled, divided) => {
    value = inventory.works[position].agreed_value()
    _ = rows.put_cells(edit labels, id, window, value, settled, divided)
    rows.put("\n")
  })
}

// As one function, these two took a few percent longer without policies.
simd fn write_batch_with_policies(
  edit rows: Rows,
  inventory: Inventory,
  endings: Endings,
  chapter: Chapter,
  number: Size,
) {
  var labels = Labels(chapter.scenario.name, :as_needed)
  var quoted_labels = Labels(chapter.scenario.name, :every_cell)
  each_loss(inventory, chapter.entries(number), (position, id, window, settled, divided) => {
    value = inventory.works[position].agreed_value()
    ending = endings.at(position)
    edit chosen = if ending.quoting() is :every_cell { quoted_labels } else { labels }
    quoting = rows.put_cells(edit chosen, id, window, value, settled, divided)
    rows.put_ending(ending.for_row(quoting))
  })
}

// The rows of the batches that the cores write side by side.
type Round = List<Rows>

fn write_round(
  edit round: Round,
  inventory: Inventory,
  endings: Endings?,
  chapter: Chapter,
  number: Size,
) {
  round.parallel_each((k, edit slot) => {
    // The slots share cache lines, so a core doesn't count its bytes in one.
    var rows = Rows { bytes: slot.bytes.take() }
    batch = number * batches_per_round + k
    if batch < chapter.batch_count() {
      match endings {
        some(named) => write_batch_with_policies(edit rows, inventory, named, chapter, batch)
        none => write_batch(edit rows, inventory, chapter, batch)
      }
    }

    slot = rows
  })
}

fn round_count(chapter: Chapter) -> Size { chapter.batch_count().ceil_div(batches_per_round) }

// For a pipe or a device, where `add` may have to wait.
pub fn write(
  assessment: Assessment,
  add: fn([u8]) fails io.Error,
  batch_size: BatchSize = usual_batch_size,
) {
  add(header(assessment))
  endings = assessment.schedule().map(Endings.new)
  var round: Round = List.filled(batches_per_round, Rows {})
  each_chapter(assessment, batch_size, chapter => {
    for number in 0..round_count(chapter) {
      write_round(edit round, assessment.inventory, endings, chapter, number)
      for rows in round { add(rows.bytes[..rows.size]) }
    }
  })
}

// For a file. This core saves one round while the others write the next.
//
// With `cores.fold` in place of the pipeline, nothing went to the disk until the final sync.
pub fn save(assessment: Assessment, path: Path, batch_size: BatchSize = usual_batch_size) {
  endings = assessment.schedule().map(Endings.new)
  var rounds: List<Round> = List.filled(2, List.filled(batches_per_round, Rows {}))
  file_changes.save_by_writer(path, (edit file) => {
    file.add(header(assessment))
    each_chapter(assessment, batch_size, chapter => {
      _ = rounds.pipeline(
        round_count(chapter),
        (number, edit round) => {
          write_round(edit round, assessment.inventory, endings, chapter, number)
          true
        },
        (_, edit round) => for rows in round { file.add(rows.bytes[..rows.size]) },
      )
    })
  })
}
