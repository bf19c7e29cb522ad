// Finds whether two works have the same id, on all cores and in six bytes for each.
//
// An id is always taken by its key, which is the same for every way of typing it. A key's hash
// gives it a bucket and a tag. Each bucket is small enough to search in the cache, and keys are
// only compared if they share both.
import parallel
import ./grouping { Groups, members }
import ./ids { Ids }
import ./naming

const bucket_count = 256
const section_size = 16_384

inline fn mix(n: u64) -> u64 {
  (n *% 0x9e37_79b9_7f4a_7c15) ^ n.mul_high(0x9e37_79b9_7f4a_7c15)
}

inline fn hash_of(key: [u8]) -> u64 {
  claim never panics

  var hash = mix(u64(key.size))
  if key.size < 8 { return mix(mix(hash ^ key.load_le64_padded())) }
  for at in 0..key.size - 8 by 8 { hash = mix(hash ^ key.load_le64(at)) }
  mix(mix(hash ^ key.load_le64(key.size - 8)))
}

// A list in a proof may be of any length, but `hash_of` takes one that the program could hold.
spec fn can_be_hashed(key: [u8]) -> Bool { key.size <= Size.max_items() }

inline fn bucket_of(hash: u64) -> Int { Int(hash >> 56) }
inline fn tag_of(hash: u64) -> u32 { u32.wrap(hash) }

spec fn keys_in(ids: Ids, number: Int) -> [List<u8>] {
  require 0 <= number * section_size <= ids.size

  ids.keys()[number * section_size..min((number + 1) * section_size, ids.size)]
}

inline fn size_of_section(ids: Ids, number: Size) -> Int {
  min(ids.size - number * section_size, section_size)
}

// Some consecutive keys. `groups` sorts their offsets by bucket, and `tags` is in that order too.
type Section { groups: Groups, tags: List<u32>, hashes: ProofOnly<List<u64>> }
  claim @tags == tags_at(@hashes, @groups.offsets)

spec fn tags_at(hashes: [u64], offsets: [Int]) -> [u32] {
  offsets.map(offset => tag_of(hashes.get(offset) else 0))
}

spec fn Section.is_of(self, keys: [List<u8>]) -> Bool {
  buckets = @groups.keys
  @hashes.size == keys.size and buckets.size == keys.size and every i, key in keys {
    can_be_hashed(key) and @hashes[i] == hash_of(key) and buckets[i] == bucket_of(@hashes[i])
  }
}

spec fn Section.tags_in(self, bucket: Int) -> [u32] {
  tags_at(@hashes, members(@groups.keys, bucket, 0))
}

fn hashes_in(ids: Ids, number: Size) -> List<u64> {
  require number * section_size < ids.size

  claim result.size == keys_in(ids, number).size
  claim every i, key in keys_in(ids, number) { can_be_hashed(key) and result[i] == hash_of(key) }

  var hashes = List<u64>(), reader = ids.starting_at(number * section_size)
  hashes.reserve(size_of_section(ids, number))
  for done in 0..size_of_section(ids, number) {
    invariant reader.names == ids.names[number * section_size + done..], hashes.size == done
    invariant every i in 0..done {
      can_be_hashed(keys_in(ids, number)[i]) and hashes[i] == hash_of(keys_in(ids, number)[i])
    }

    reader.with_next_key(key => hashes.push(hash_of(key)))
  }

  hashes
}

fn Section.new(ids: Ids, number: Size) -> Section {
  require number * section_size < ids.size

  claim result.is_of(keys_in(ids, number))

  hashes = hashes_in(ids, number)
  groups = Groups(hashes.map(hash => u32(bucket_of(hash))), bucket_count)
  tags = groups.offsets.map(offset => tag_of(hashes[offset]))
  Section { groups, tags, hashes: proof_only(hashes) }
}

fn Section.bucket(self, bucket: Size) -> [u32] {
  claim result == @tags_in(bucket)

  (start, end) = @groups.span_of(bucket)
  @tags[start..end]
}

// A key's tag is in its bucket at least as often as the key is in the section, from `from` on.
proof fn no_tag_is_lost(section: Section, keys: [List<u8>], key: List<u8>, from: Int) {
  require section.is_of(keys), 0 <= from <= keys.size
  decreases keys.size - from

  spec offsets = members(section.groups.keys, bucket_of(hash_of(key)), from)
  claim tags_at(section.hashes, offsets).count_of(tag_of(hash_of(key)))
    >= keys[from..].count_of(key)

  if from < keys.size {
    no_tag_is_lost(section, keys, key, from + 1)
    prove keys[from..] == [keys[from]] + keys[from + 1..]
  }
}

// Remembers tags by one bit each, so it sometimes claims one that it wasn't given.
type Sieve { words: List<u64> }

inline fn Sieve.place(self, tag: u32) -> (Int, u64) {
  (Int((u64(tag) *% u64(@words.size)) >> 32), u64(1) << Int(tag & 63))
}

spec fn Sieve.remembers(self, tag: u32) -> Bool {
  (at, bit) = @place(tag)
  ((@words.get(at) else 0) & bit) != 0
}

inline fn Sieve.may_have(self, tag: u32) -> Bool {
  claim result == @remembers(tag)

  (at, bit) = @place(tag)
  (@words[at] & bit) != 0
}

inline fn Sieve.add(edit self, tag: u32) {
  claim every other: u32 {
    if other == tag or (old self).remembers(other) { @remembers(other) }
  }

  (at, bit) = @place(tag)
  @words[at] |= bit
}

// It has each tag that's there more than once, and a few others.
fn doubtful_tags(tags: [u32], edit sieve: Sieve) -> List<u32> {
  claim every tag: u32 {
    if tags.count_of(tag) >= 2 { result.has(tag) }
  }

  var doubtful = List<u32>()
  for at, tag in tags {
    invariant every other: u32 {
      if tags[..at].count_of(other) >= 1 { sieve.remembers(other) }
    }

    invariant every other: u32 {
      if tags[..at].count_of(other) >= 2 { doubtful.has(other) }
    }

    if sieve.may_have(tag) { doubtful.push(tag) }
    sieve.add(tag)
  }

  doubtful
}

fn repeated_tags(tags: [u32]) -> Set<u32> {
  claim every tag: u32 {
    if tags.count_of(tag) >= 2 { result.has(tag) }
  }

  var sieve = Sieve { words: List.filled(tags.size, 0) }
  doubtful = doubtful_tags(tags, edit sieve)
  sieve.words.fill(0)
  for at, tag in doubtful {
    invariant every earlier in doubtful[..at] { sieve.remembers(earlier) }

    sieve.add(tag)
  }

  var candidates = List<u32>()
  for at, tag in tags {
    invariant every other in doubtful { candidates.count_of(other) == tags[..at].count_of(other) }

    if sieve.may_have(tag) { candidates.push(tag) }
  }

  repeats_in_order(candidates.sorted())
}

fn repeats_in_order(tags: [u32]) -> Set<u32> {
  proved require every j in 0..tags.size {
    every i in 0..j { tags[i] <= tags[j] }
  }

  claim every tag: u32 {
    if tags.count_of(tag) >= 2 { result.has(tag) }
  }

  var repeated = Set<u32>()
  for i in 0..tags.size {
    if i > 0 and tags[i] == tags[i - 1] { repeated.add(tags[i]) }
  }

  repeated
}

// They're the first sections of the ids, and may be all of them.
spec fn are_of(sections: [Section], ids: Ids) -> Bool {
  sections.size <= ids.size.ceil_div(section_size)
    and every number, section in sections { section.is_of(keys_in(ids, number)) }
}

spec fn keys_before(ids: Ids, number: Int) -> [List<u8>] {
  ids.keys()[..(number * section_size).clamp(0, ids.size)]
}

spec fn is_suspect(key: List<u8>, bucket: Int, repeated: Set<u32>) -> Bool {
  bucket_of(hash_of(key)) == bucket and repeated.has(tag_of(hash_of(key)))
}

fn has_repeat_in(ids: Ids, sections: [Section], bucket: Size) -> Bool {
  proved require are_of(sections, ids)

  claim every key: List<u8> {
    if bucket_of(hash_of(key)) == bucket and keys_before(ids, sections.size).count_of(key) >= 2 {
      result
    }
  }

  var tags = List<u32>()
  for number, section in sections {
    invariant every key: List<u8> {
      if bucket_of(hash_of(key)) == bucket {
        tags.count_of(tag_of(hash_of(key))) >= keys_before(ids, number).count_of(key)
      }
    }

    prove every key: List<u8> {
      section.tags_in(bucket_of(hash_of(key))).count_of(tag_of(hash_of(key)))
        >= keys_in(ids, number).count_of(key)
    } by {
      no_tag_is_lost(section, keys_in(ids, number), key, 0)
    }

    tags.extend(section.bucket(bucket))
  }

  repeated = repeated_tags(tags)
  if repeated.is_empty() { return false }

  var seen = Set<List<u8>>()
  for number, section in sections {
    invariant every key: List<u8> {
      if is_suspect(key, bucket, repeated) {
        keys_before(ids, number).count_of(key) <= Int(seen.has(key))
      }
    }

    if not section.add_suspects(edit seen, ids, number, bucket, repeated) { return true }
  }

  false
}

// Returns false at the first key that's been seen. A key can be slow to work out, so this never
// looks at another id.
fn Section.add_suspects(
  self,
  edit seen: Set<List<u8>>,
  ids: Ids,
  number: Size,
  bucket: Size,
  repeated: Set<u32>,
) -> Bool {
  require number * section_size < ids.size
  proved require @is_of(keys_in(ids, number))

  claim every key: List<u8> {
    if result and is_suspect(key, bucket, repeated) {
      Int((old seen).has(key)) + keys_in(ids, number).count_of(key) <= Int(seen.has(key))
    }
  }

  spec keys = keys_in(ids, number)
  spec var from = 0
  (offsets, tags) = (@groups.of(bucket), @bucket(bucket))
  for at, offset in offsets {
    invariant 0 <= from <= keys.size and offsets[at..] == members(@groups.keys, bucket, from)
    invariant every key: List<u8> {
      if is_suspect(key, bucket, repeated) {
        Int((old seen).has(key)) + keys[..from].count_of(key) <= Int(seen.has(key))
      }
    }

    proof next_member(@groups.keys, bucket, from)
    prove tags[at] == tag_of(hash_of(keys[offset]))
    prove keys[..offset + 1] == keys[..from] + keys[from..offset] + [keys[offset]]
    prove every key: List<u8> {
      if is_suspect(key, bucket, repeated) { keys[from..offset].count_of(key) == 0 }
    }

    if repeated.has(tags[at]) {
      key = naming.key_of(ids.at(number * section_size + offset))
      prove key.bytes == keys[offset]
      if not seen.add(key.bytes) { return false }
    }

    spec from = offset + 1
  }

  true
}

proof fn next_member(keys: [u32], key: Int, from: Int) {
  require 0 <= from <= keys.size, members(keys, key, from).size > 0
  decreases keys.size - from

  spec next = members(keys, key, from)[0]
  claim members(keys, key, from)[1..] == members(keys, key, next + 1)
  claim every offset in from..next { keys[offset] != key }

  if keys[from] != key { next_member(keys, key, from + 1) }
}

fn has_repeat_within(ids: Ids, sections: [Section]) -> Bool {
  proved require are_of(sections, ids)

  claim every key: List<u8> {
    if keys_before(ids, sections.size).count_of(key) >= 2 { result }
  }

  // Many repeats make every bucket slow to search, but then the first is likely to have one.
  if has_repeat_in(ids, sections, 0) { return true }

  by_bucket = if sections.size <= 1 {
    List.filled_by(bucket_count, bucket => has_repeat_in(ids, sections, bucket))
  } else {
    parallel.filled_by(bucket_count, bucket => has_repeat_in(ids, sections, bucket))
  }

  prove every key: List<u8> {
    if keys_before(ids, sections.size).count_of(key) >= 2 { by_bucket[bucket_of(hash_of(key))] }
  }

  by_bucket.has(true)
}

pub fn has_repeat(ids: Ids) -> Bool {
  // A repeated id is always found, whatever the hashes are.
  claim result or ids.are_distinct()

  // The plain reader stops at the first repeat. If keys are slow to work out, this mustn't go far
  // past it either, so it searches in rounds.
  is_in_rounds = ids.have_slow_keys()
  section_count = ids.size.ceil_div(section_size)
  var sections = List<Section>()
  while sections.size < section_count {
    invariant are_of(sections, ids)
    invariant every key: List<u8> { keys_before(ids, sections.size).count_of(key) <= 1 }

    done = sections.size
    stop = if is_in_rounds { next_stop(done, section_count) } else { section_count }
    sections.append(parallel.filled_by(stop - done, i => Section(ids, done + i)))
    if has_repeat_within(ids, sections) { return true }
  }

  false
}

// The least of all the sections, half of them, a quarter and so on that's more than are `done`.
fn next_stop(done: Size, section_count: Size) -> Size {
  require done < section_count

  claim done < result <= section_count

  var stop = section_count
  while stop > 1 and stop.ceil_div(2) > done { stop = stop.ceil_div(2) }
  stop
}
