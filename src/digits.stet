// Writes numbers straight into a buffer, several digits at a time.
import ./money { Amount, WorkAmount }

// Writing a number may change this many bytes.
pub const room = 24

const zeros: u64 = 0x3030_3030_3030_3030

type Eight = Int where 0 <= it < 100_000_000

// The text of each number of four digits.
const fours: List<u32> = List.filled_by(10_000, n => n.zero_pad(4).bytes.load_le32(0))

// The text of eight digits, with the first in the lowest byte.
inline fn spread(n: Eight) -> u64 { u64(fours[n / 10_000]) | (u64(fours[n % 10_000]) << 32) }

// Leaves out leading zeros, but keeps `least` digits. Returns how many it wrote.
inline fn put_trimmed(edit out: [u8], digits: u64, least: Int) -> Int {
  skipped = ((digits ^ zeros) | (u64(1) << (64 - 8 * least))).trailing_zeros() / 8
  out.store_le64(0, digits >> (8 * skipped))
  8 - skipped
}

// Writes an amount as 1250000.50, and returns its size.
pub inline fn put_francs(edit out: [u8], amount: WorkAmount) -> Int {
  require out.size == room

  centimes = amount.units
  var low: u64 = 0, size = 0
  if centimes < 100_000_000 {
    low = spread(centimes)
    size = put_trimmed(edit out, low, 3)
  } else {
    low = spread(centimes % 100_000_000)
    size = put_trimmed(edit out, spread(centimes / 100_000_000), 1) + 8
    out.store_le64(size - 8, low)
  }

  out.store_le32(size - 2, (u32(low >> 48) << 8) | '.')
  size + 1
}

// The largest amount takes this many bytes with its marks, or fewer.
pub const grouped_room = 32

// Marks thousands the Swiss way, as in 1'250'000. It writes backward from `end`, and returns the
// start.
pub inline fn put_grouped(edit out: [u8; grouped_room], end: Size, number: Int) -> Size {
  require number >= 0

  var rest = number, at = end
  while rest >= 1000 {
    out.store_le32(at - 4, fours[rest % 1000])
    out[at - 4] = '\''
    (rest, at) = (rest / 1000, at - 4)
  }

  out.store_le32(at - 4, fours[rest])
  at - 1 - Int(rest >= 10) - Int(rest >= 100)
}

// The same for an amount, which ends where `out` does.
pub inline fn put_grouped_francs(edit out: [u8; grouped_room], amount: Amount) -> Size {
  out.store_le32(grouped_room - 4, fours[amount.units % 100])
  out[grouped_room - 3] = '.'
  put_grouped(edit out, grouped_room - 3, amount.units / 100)
}
