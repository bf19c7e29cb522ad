// The two quick readers of the works, which read the file in pieces, on all cores. They fail only
// with GaveUp, and leave it to input.stet to say what's wrong with a file.
import cores
import io
import csv/split
import ./cells { margin }
import ./collections/policies { Policies }
import ./input
import ./inventory { Inventory }
import ./repeats
import ./scan { GaveUp, Layout }
import ./sheet

// A piece and what's made of it stay in one core's cache.
const usual_piece_size = 128 * 1024

// This much more is read with a piece, for the row that crosses its end.
const overlap = 4096

// The header nearly always ends within this many bytes.
const head_size = 64 * 1024

fn gather<E: Copy>(
  file_size: Size,
  piece_count: Size,
  read_piece: concurrent fn(Size) -> Inventory fails E,
) -> Inventory {
  claim if succeeds { result.ids.are_distinct() }

  inventory = cores.fold(
    List.filled_by(piece_count, number => Size(number)),
    :in_order,
    Inventory(),
    read_piece,
    (edit inventory, take piece) => {
      // Room that's asked for at once comes in huge pages, and costs nothing until it's used.
      if inventory.works.is_empty() and not piece.works.is_empty() {
        inventory.reserve(piece.works.size * (piece_count + piece_count / 8), file_size)
      }

      scan.join(edit inventory, piece)
    },
  )

  if repeats.has_repeat(inventory.ids) { fail GaveUp.repeated_id }
  inventory
}

fn layout_of(file: io.File, size: Size, policies: Policies?) -> Layout {
  from policies

  bytes = file.read_exact(0, min(size, head_size)) else fail GaveUp.not_scanned
  head = bytes.trim_partial_char().utf8() else fail GaveUp.not_scanned
  separator = sheet.sure_separator(head, input.works_columns(policies)) else fail GaveUp.not_scanned
  Layout(head, separator, policies)
}

// Reads the rows that follow the LFs from `start` up to `end`.
//
// If an LF is inside quotes, the piece before it ends with an open quote, and is refused.
fn read_between(file: io.File, size: Size, layout: Layout, start: Size, end: Size) -> Inventory {
  (from, to) = (max(start - margin, 0), min(end + overlap, size))
  window = file.read_exact(from, to - from) else fail GaveUp.not_scanned
  first = row_start(window, start - from, to == size)
  last = row_start(window, end - from, to == size)
  if first == last { Inventory() } else { layout.read(window[first - margin..last]) }
}

fn row_start(window: [u8], at: Size, is_end_of_file: Bool) -> Size {
  if window[at..].find('\n') is some(distance) { return at + distance + 1 }
  if not is_end_of_file { fail GaveUp.not_scanned }
  window.size
}

// Never holds the whole file. It gives up on a pipe, and often on cells with line breaks.
pub fn from_file(
  path: Path,
  piece_size: Size = usual_piece_size,
  policies: Policies? = none,
) -> Inventory {
  claim if succeeds { result.ids.are_distinct() }

  {
    if io.stat(path)?.kind != :file { fail GaveUp.not_scanned }
    file = io.open(path)
    file.fail_if_changed(() => {
      size = file.size()
      layout = layout_of(file, size, policies)
      header_end = layout.rows_start - 1
      gather(size, (size - header_end).ceil_div(piece_size), number => {
        start = header_end + number * piece_size
        read_between(file, size, layout, start, min(start + piece_size, size))
      })
    })
  } catch io.Error(_) {
    fail GaveUp.not_scanned
  }
}

// Follows the quotes to find where the rows end.
pub fn from_text(
  text: Str,
  piece_size: Size = usual_piece_size,
  policies: Policies? = none,
) -> Inventory {
  claim if succeeds { result.ids.are_distinct() }

  layout = Layout(text, sheet.separator_of(text, input.works_columns(policies)), policies)
  first = layout.rows_start
  var cuts: List<Size> = [first]
  for offset in split.split_offsets(text.bytes[first..], piece_size) { cuts.push(first + offset) }
  cuts.push(text.size)
  gather(
    text.size,
    cuts.size - 1,
    number => layout.read(text.bytes[cuts[number] - margin..cuts[number + 1]]),
  )
}
