// A counting sort, of few enough items that their offsets fit in two bytes.

pub const max_items = 32_768

// The offsets of the items that have this key, in order, leaving out those before `from`.
pub spec fn members(keys: [u32], key: Int, from: Int) -> [Int] {
  require 0 <= from <= keys.size
  decreases keys.size - from

  claim result.size == keys[from..].count(other => other == key)
  claim every offset in result { from <= offset < keys.size and keys[offset] == key }
  claim every offset in from..keys.size {
    if keys[offset] == key { result.has(offset) }
  }

  claim every j in 0..result.size {
    every i in 0..j { result[i] < result[j] }
  }

  if from == keys.size { return [] }
  later = members(keys, key, from + 1)
  if keys[from] == key { [from] + later } else { later }
}

// The items' offsets, in order of their keys.
pub type Groups {
  starts: List<u16>,
  pub readonly offsets: List<u16>,
  pub readonly keys: ProofOnly<List<u32>>,
}
  claim every key in 0..@starts.size - 1 {
    @starts[key] <= @starts[key + 1] <= @offsets.size
      and @offsets[@starts[key]..@starts[key + 1]] == members(@keys, key, 0)
  }

spec fn count_below(keys: [u32], key: Int) -> Int { keys.count(other => other < key) }

proof fn counts_follow(keys: [u32], key: Int) {
  claim count_below(keys, key + 1) == count_below(keys, key) + keys.count(other => other == key)
}

pub fn Groups.new(keys: [u32], key_count: Size) -> Groups {
  require keys.size <= max_items
  proved require every key in keys { key < key_count }

  claim result.keys == keys

  var starts = List.filled(key_count + 1, u16(0))
  for key in keys { starts[key] += 1 }

  for key in 1..key_count + 1 {
    invariant every k in 0..key { starts[k] == count_below(keys, k + 1) }
    invariant every k in key..starts.size { starts[k] == keys.count(other => other == k) }

    proof counts_follow(keys, key)
    starts[key] += starts[key - 1]
  }

  // Each group is filled from its end, which leaves `starts` at its beginning.
  var offsets = List.filled(keys.size, u16(0))
  for offset, key in reverse keys {
    invariant every k in 0..starts.size { is_filled(offsets, starts[k], keys, k, offset) }

    spec (before, offsets_before) = (starts, offsets)
    starts[key] -= 1
    offsets[starts[key]] = u16(offset)
    prove every k in 0..starts.size { is_filled(offsets, starts[k], keys, k, offset) } by {
      stays_filled(offsets_before, offsets, keys, offset, before[key], k, before[k])
    }
  }

  Groups { starts, offsets, keys: proof_only(keys) }
}

// The group's members from offset `from` on are in place, from `start` up to the group's end.
spec fn is_filled(offsets: [u16], start: Int, keys: [u32], key: Int, from: Int) -> Bool {
  end = count_below(keys, key + 1)
  0 <= from <= keys.size
    and 0 <= start <= end <= offsets.size
    and offsets[start..end] == members(keys, key, from)
}

proof fn stays_filled(
  before: [u16],
  after: [u16],
  keys: [u32],
  offset: Int,
  next: Int,
  key: Int,
  start: Int,
) {
  require 0 <= offset < keys.size, is_filled(before, next, keys, keys[offset], offset + 1)
  require is_filled(before, start, keys, key, offset + 1), next > 0, after.size == before.size
  require after[next - 1] == offset,
    every i in 0..after.size { i == next - 1 or after[i] == before[i] }

  claim is_filled(after, if key == keys[offset] { start - 1 } else { start }, keys, key, offset)

  added = Int(keys[offset])
  counts_follow(keys, added)
  counts_follow(keys, key)
  prove keys[offset + 1..].count(other => other == added) < keys.count(other => other == added)
  prove keys[offset + 1..].count(other => other == key) <= keys.count(other => other == key)
}

pub inline fn Groups.of(self, key: Size) -> [u16] {
  claim result == members(@keys, key, 0)

  @offsets[@starts[key]..@starts[key + 1]]
}

// Where the group starts and ends in `offsets`, and so in any list that's in the same order.
pub inline fn Groups.span_of(self, key: Size) -> (Size, Size) {
  claim result.0 <= result.1 <= @offsets.size
  claim @offsets[result.0..result.1] == members(@keys, key, 0)

  (@starts[key], @starts[key + 1])
}
