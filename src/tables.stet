// Lines up text and figures as `unicode.format_table` does, with no allocation for each cell.
import unicode
import ./digits
import ./money { Amount }

// `width` is in a terminal's columns.
data Cell { end: Size, width: Size }

// The cells' texts are end to end in `bytes`, row by row. The first `text_columns` are aligned
// left, and the figures after them right.
pub type Table {
  column_count: Size,
  text_columns: Size,
  bytes: List<u8> = [],
  cells: List<Cell> = [],
} where text_columns < column_count

pub fn Table.new(column_count: Size, text_columns: Size) -> Table {
  require text_columns < column_count

  var table = Table { column_count, text_columns }
  table.bytes.reserve(1024)
  table.cells.reserve(96)
  table
}

pub fn Table.headed(headings: [Str], text_columns: Size) -> Table {
  var table = Table(headings.size, text_columns)
  for heading in headings { table.add_text(heading) }
  table
}

inline fn Table.add(edit self, text: [u8], width: Size) {
  @bytes.extend(text)
  @cells.push(Cell { end: @bytes.size, width })
}

const printable = ascii_set_where(c => c is ' '..='~')

pub fn Table.add_text(edit self, text: Str) {
  if text.skip(0, printable) == text.size { return @add(text, text.size) }

  // The library makes the text safe to show. The second cell keeps any spaces at its end.
  safe = unicode.format_table([[text, "."]], []).trim_suffix("  .\n")
  @add(safe, unicode.display_width(safe))
}

pub fn Table.add_count(edit self, count: Size) {
  var buffer = [u8(0); digits.grouped_room]
  start = digits.put_grouped(edit buffer, buffer.size, count)
  @add(buffer[start..], buffer.size - start)
}

pub fn Table.add_francs(edit self, amount: Amount) {
  var buffer = [u8(0); digits.grouped_room]
  start = digits.put_grouped_francs(edit buffer, amount)
  @add(buffer[start..], buffer.size - start)
}

const gap = 2

pub fn Table.write_to(self, edit out: List<u8>) {
  require @cells.size % @column_count == 0

  var widths = List<Size>.filled(@column_count, 0), spare_bytes = @bytes.size
  for row in @cells.chunks(@column_count) {
    for column, cell in row {
      widths[column] = max(widths[column], cell.width)
      spare_bytes -= cell.width
    }
  }

  // It starts as all spaces, so only the cells and the line endings have to be written.
  line_size = widths.sum() + gap * (@column_count - 1) + 1
  var at = out.size, start = 0
  out.grow_by(@cells.size / @column_count * line_size + spare_bytes, ' ')
  for row in @cells.chunks(@column_count) {
    for column, cell in row {
      (size, padding) = (cell.end - start, widths[column] - cell.width)
      from = if column < @text_columns { at } else { at + padding }
      out[from..from + size].copy_from(@bytes[start..cell.end])
      (at, start) = (at + size + padding + gap, cell.end)
    }

    out[at - gap] = '\n'
    at += 1 - gap
  }
}
