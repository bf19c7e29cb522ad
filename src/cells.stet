// Finds and reads the cells of CSV rows with vector code. It accepts less than the csv library
// does, and leaves it to that to say what's wrong.
import masks

// A cell is read backward from its end, so this many bytes have to come before the first row.
pub const margin = 16

// The cells of one column are read side by side, for this many rows.
pub const batch_size = 64

pub type Numbers = [Int; batch_size]

// `bytes` is the margin and then `text`. `ends` has the offset in `bytes` of the LF before the
// first row, and then that of the separator or the LF after each cell. `multiline_cells` has the
// number of each cell with an LF in it, counting row by row.
pub type Grid {
  bytes: [u8],
  text: Str,
  column_count: Size,
  pub readonly row_count: Size,
  ends: List<u32>,
  pub readonly multiline_cells: List<Size>,
}

// What a search has to remember from one block of 64 bytes to the next. Each is a mask.
type Search {
  quoted: u64 = 0,         // all ones if the last block ended inside quotes
  may_open: u64 = 1,       // 1 if a quote may come next
  after_closing: u64 = 0,  // 1 after a closing quote
  after_return: u64 = 0,   // 1 after a CR that isn't in quotes
  misplaced: u64 = 0,
}

// Sets each bit that has an odd number of set bits at or below it.
inline fn running_parity(mask: u64) -> u64 {
  var parity = mask
  for step in 0..6 { parity ^= parity <<% (1 << step) }
  parity
}

// Returns masks of the bytes that end a cell, of those that end a row, and of the LFs in quotes.
inline fn Search.next(edit self, block: [u8], separator: u8) -> (u64, u64, u64) {
  require block.size == 64

  quotes = masks.bitmask_x64(k => block[k] == '"')
  quoted = running_parity(quotes) ^ @quoted
  line_ends = masks.bitmask_x64(k => block[k] == '\n')
  row_ends = line_ends & ~quoted
  returns = masks.bitmask_x64(k => block[k] == '\r') & ~quoted
  cell_ends = (masks.bitmask_x64(k => block[k] == separator) & ~quoted) | row_ends

  // A doubled quote counts as one that closes and one that opens.
  closing = quotes & ~quoted
  may_open = cell_ends | closing
  @misplaced |= quotes & quoted & ~((may_open <<% 1) | @may_open)
  @misplaced |= ((closing <<% 1) | @after_closing) & ~(cell_ends | returns | quotes)
  @misplaced |= ((returns <<% 1) | @after_return) & ~row_ends

  @quoted = u64(0) -% (quoted >> 63)
  (@may_open, @after_closing, @after_return) = (may_open >> 63, closing >> 63, returns >> 63)
  (cell_ends, row_ends, line_ends & quoted)
}

// Writes the offsets of the mask's bits in groups, so that no branch depends on their exact number.
inline fn put_offsets(edit offsets: [u32], block_start: u32, mask: u64) {
  require offsets.size == 72

  var rest = mask
  for group in 0..6 {
    for k in 0..12 {
      offsets[12 * group + k] = block_start +% u32(masks.first_set_bit(rest))
      rest = masks.clear_first_set_bit(rest)
    }

    if rest == 0 { break }
  }
}

// Adds the number of each cell that has one of the block's `breaks`, unless it's there already.
fn add_multiline_cells(edit numbers: List<Size>, first_cell: Size, cell_ends: u64, breaks: u64) {
  var rest = breaks
  while rest != 0 {
    number = first_cell + (cell_ends & ((u64(1) << masks.first_set_bit(rest)) - 1)).count_ones()
    if numbers.last() != number { numbers.push(number) }
    rest = masks.clear_first_set_bit(rest)
  }
}

// The rows start at `margin`. Returns none unless they're well formed UTF-8, each ends with a line
// ending, and each has `column_count` cells.
pub simd fn Grid.find(bytes: [u8], separator: u8, column_count: Size) -> Grid? {
  require bytes.size >= margin, bytes[margin - 1] == '\n', column_count > 0

  if bytes.size > u32.max_value() - 64 or not bytes.ends_with("\n") { return none }
  text = try bytes[margin..].utf8()
  var ends: List<u32> = [margin - 1], end_count: Size = 1, row_count: Size = 0
  var search = Search {}, last_block = [u8(0); 64], multiline_cells = List<Size>()
  for at in margin..bytes.size by 64 {
    (cell_ends, row_ends, breaks) = if at + 64 <= bytes.size {
      search.next(bytes[at..at + 64], separator)
    } else {
      last_block[..bytes.size - at].copy_from(bytes[at..])
      search.next(last_block, separator)
    }

    if breaks != 0 {
      add_multiline_cells(edit multiline_cells, end_count - 1, cell_ends, breaks)
    }

    if ends.size < end_count + 72 { ends.grow_by(max(bytes.size / 6, 72), 0) }
    put_offsets(edit ends[end_count..end_count + 72], u32(at), cell_ends)
    end_count += cell_ends.count_ones()
    row_count += row_ends.count_ones()
  }

  if search.misplaced != 0 or search.quoted != 0 { return none }
  if end_count - 1 != row_count * column_count { return none }
  for row in 1..=row_count {
    if bytes[ends[row * column_count]] != '\n' { return none }
  }

  Grid { bytes, text, column_count, row_count, ends, multiline_cells }
}

// The text of the rows from `first` up to `end`.
pub fn Grid.rows(self, first: Size, end: Size) -> Str {
  (from, to) = (Int(@ends[first * @column_count]), Int(@ends[end * @column_count]))
  @text[from + 1 - margin..to + 1 - margin]
}

// Where a cell starts and ends, without the quotes around it or a CR after it.
inline fn Grid.bounds(self, row: Size, column: Size) -> (Int, Int) {
  number = row * @column_count + column
  var start = Int(@ends[number]) + 1, end = Int(@ends[number + 1])
  if @bytes[end - 1] == '\r' { end -= 1 }
  if @bytes[end - 1] == '"' { (start, end) = (start + 1, end - 1) }
  (start, end)
}

// Passes on a cell's text, with any doubled quotes made single.
pub inline fn Grid.with_text<E>(self, row: Size, column: Size, use: fn(Str) fails E) {
  (start, end) = @bounds(row, column)
  cell = @text[start - margin..end - margin]
  if @bytes[start - 1] == '"' and cell.has('"') {
    use(cell.replace("\"\"", "\""))
  } else {
    use(cell)
  }
}

// The size and the last 16 bytes of each cell in a batch. The cell's last byte is the highest of
// `last`, and the bytes before its start may be anything.
pub type Tails {
  size: [u64; batch_size] = [0; batch_size],
  last: [u64; batch_size] = [0; batch_size],
  earlier: [u64; batch_size] = [0; batch_size],
  has_long: Bool = false,  // whether any cell reaches into `earlier`
}

pub fn Tails.new() -> Tails { Tails {} }

// A mask of a word's `count` highest bytes.
inline fn high_bytes(count: u64) -> u64 {
  if count >= 8 { u64.max_value() } else { ~(u64.max_value() >> Int(8 * (count & 7))) }
}

inline fn earlier_size(size: u64) -> u64 { max(size, 8) - 8 }

// Cuts `last_byte` off each cell that ends with it, and `size` off its size. An empty cell ends
// with the separator or the LF before it.
inline fn Tails.strip(edit self, last_byte: u8, size: u64) {
  for k in 0..batch_size {
    (last, earlier, has_it) = (@last[k], @earlier[k], (@last[k] >> 56) == u64(last_byte))
    @last[k] = if has_it { (last <<% 8) | (earlier >> 56) } else { last }
    @earlier[k] = if has_it { (earlier <<% 8) | 0xff } else { earlier }
    @size[k] = if has_it { @size[k] -% size } else { @size[k] }
  }
}

// Past the grid's last row, the batch repeats its first cell. Taking off a CR or a quote leaves
// 0xff for the byte that wasn't read, which is in no number or word.
pub simd fn Tails.load(edit self, grid: Grid, first_row: Size, column: Size) {
  (bytes, stride) = (grid.bytes, grid.column_count)
  count = min(grid.row_count - first_row, batch_size)
  ends = grid.ends[first_row * stride + column..]
  var at = 0
  for k in 0..count {
    (before, end) = (ends[at], ends[at + 1])
    tail = bytes[Int(end) - margin..Int(end)]
    (@size[k], @earlier[k], @last[k]) =
      (u64(end -% before -% 1), tail.load_le64(0), tail.load_le64(8))
    at += stride
  }

  for k in count..batch_size {
    (@size[k], @earlier[k], @last[k]) = (@size[0], @earlier[0], @last[0])
  }

  // These subtractions go below 0 for a size over 8, and for a last byte such as a CR or a quote.
  var room = 0, above_quote = 0
  for k in 0..batch_size {
    room |= 8 -% Int.wrap(@size[k])
    above_quote |= Int(@last[k] >> 56) - Int('#')
  }

  @has_long = room < 0
  if above_quote < 0 {
    @strip('\r', 1)
    @strip('"', 2)
  }
}

const zeros: u64 = 0x3030_3030_3030_3030

// The decimal point, after an xor with '0'.
const point: u64 = 0x1e

// Sets the top bit of some byte, unless all of them are 9 or less.
inline fn non_digits(word: u64) -> u64 {
  ((word +% 0x7676_7676_7676_7676) | word) & 0x8080_8080_8080_8080
}

// The number whose eight digits are the word's bytes, with the lowest byte first.
inline fn value_of(digits: u64) -> u64 {
  pairs = (times_ten(digits) +% (digits >> 8)) & 0x00ff_00ff_00ff_00ff
  fours = times_ten(times_ten(pairs)) +% (pairs >> 16)
  (fours & 0xffff) * 10_000 + ((fours >> 32) & 0xffff)
}

// A multiplication in lanes of 64 bits takes longer.
inline fn times_ten(n: u64) -> u64 { (n +% (n <<% 2)) <<% 1 }

// What a column may hold, in hundredths. `if_empty` is outside the range if it needs a number.
pub data NumberRule { low: Int, high: Int, if_empty: Int = -1, allows_point: Bool = true }

// Reads numbers such as 12, 12.5 and 12.50 as hundredths. Returns false if a cell holds anything
// else, or breaks the rule.
pub simd fn Tails.read_numbers(self, rule: NumberRule, edit numbers: Numbers) -> Bool {
  if not @has_long {
    @convert(rule, false, edit numbers)
  } else {
    @convert(rule, true, edit numbers)
  }
}

inline fn Tails.convert(self, rule: NumberRule, has_long: Bool, edit numbers: Numbers) -> Bool {
  NumberRule { low, high, if_empty, allows_point } = rule
  most_cut: u64 = if allows_point { 3 } else { 0 }
  var faults: u64 = 0, room = 0
  for k in 0..batch_size {
    size = @size[k]
    last = (@last[k] ^ zeros) & high_bytes(size)
    earlier = if has_long { (@earlier[k] ^ zeros) & high_bytes(earlier_size(size)) } else { 0 }

    // This cuts off the point and the fraction, and leaves the whole number at the words' end.
    has_two = ((last >> 40) & 0xff) == point
    has_one = ((last >> 48) & 0xff) == point
    cut: u64 = if has_two { 3 } else if has_one { 2 } else { 0 }
    fraction = if has_two { last >> 48 } else if has_one { last >> 56 } else { 0 }
    shift = Int(8 * cut)
    units = (last <<% shift) | ((earlier >> 1) >> (63 - shift))
    hundred_millions = earlier <<% shift

    whole = u64(u32.wrap(value_of(hundred_millions))) * 100_000_000 +% value_of(units)
    written = Int.wrap(times_ten(times_ten(whole) +% (fraction & 0xff)) +% (fraction >> 8))
    number = if size == 0 { if_empty } else { written }
    numbers[k] = number

    faults |= non_digits(units) | non_digits(hundred_millions) | non_digits(fraction)
    faults |= if size == cut { size } else { 0 }

    // Each of these goes below 0 if a limit is broken.
    room |= (16 -% Int.wrap(size)) | Int.wrap(most_cut -% cut) | (number -% low) | (high -% number)
  }

  faults == 0 and room >= 0
}

// A word as `Tails` would hold it, with zeros before it.
pub type Word { size: u64, last: u64, earlier: u64 }

pub fn Word.new(text: Str) -> Word {
  require text.size <= margin

  var padded = [u8(0); margin]
  padded[margin - text.size..].copy_from(text)
  Word { size: u64(text.size), earlier: padded.load_le64(0), last: padded.load_le64(8) }
}

// Finds each cell's position among the words. Returns false if a cell is none of them.
pub simd fn Tails.read_words(self, words: [Word], edit positions: Numbers) -> Bool {
  positions = [-1; batch_size]
  for position, word in words {
    (last_mask, earlier_mask) = (high_bytes(word.size), high_bytes(earlier_size(word.size)))
    for k in 0..batch_size {
      difference = (@size[k] ^ word.size)
        | ((@last[k] ^ word.last) & last_mask)
        | ((@earlier[k] ^ word.earlier) & earlier_mask)
      positions[k] = if difference == 0 { position } else { positions[k] }
    }
  }

  var least = 0
  for position in positions { least = min(least, position) }
  least == 0
}
