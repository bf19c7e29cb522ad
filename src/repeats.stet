// Finds whether two works have the same id, on all cores and in six bytes for each.
//
// An id's hash gives it a bucket and a tag. Each bucket is small enough to search in the cache, and
// ids are only compared if they share both. An id is always taken by its key, which is the same for
// every way of typing it.
import parallel
import ./grouping { Groups, members }
import ./ids { Ids }
import ./naming

const bucket_count = 256
const section_size = 16_384

inline fn mix(n: u64) -> u64 {
  (n *% 0x9e37_79b9_7f4a_7c15) ^ n.mul_high(0x9e37_79b9_7f4a_7c15)
}

inline fn hash_of(id: [u8]) -> u64 {
  claim never panics

  var hash = mix(u64(id.size))
  if id.size < 8 { return mix(mix(hash ^ id.load_le64_padded())) }
  for at in 0..id.size - 8 by 8 { hash = mix(hash ^ id.load_le64(at)) }
  mix(mix(hash ^ id.load_le64(id.size - 8)))
}

inline fn bucket_of(hash: u64) -> Int { Int(hash >> 56) }
inline fn tag_of(hash: u64) -> u32 { u32.wrap(hash) }

spec fn keys_in(ids: Ids, number: Int) -> [List<u8>] {
  require 0 <= number * section_size <= ids.size

  ids.keys()[number * section_size..min((number + 1) * section_size, ids.size)]
}

inline fn size_of_section(ids: Ids, number: Size) -> Int {
  min(ids.size - number * section_size, section_size)
}

// The tags of some consecutive ids, in order of their buckets. `groups` has each bucket's ids.
type Section {
  starts: [u16; bucket_count + 1],
  tags: List<u32>,
  groups: Groups,
  hashes: ProofOnly<List<u64>>,
}

// In each bucket, an id and its tag are at the same place.
spec fn Section.has_groups_of(self, names: [List<u8>]) -> Bool {
  @hashes.size == names.size
    and @groups.keys.size == names.size
    and (every i, id in names {
      id.size <= Size.max_items()
        and @hashes[i] == hash_of(id)
        and @groups.keys[i] == bucket_of(@hashes[i])
    })
    and every bucket in 0..bucket_count {
      @tags_in(bucket) == tags_at(@hashes, members(@groups.keys, bucket, 0))
    }
}

// An id's tag is in its bucket at least as often as the id is among these.
spec fn Section.has_tags_of(self, names: [List<u8>]) -> Bool {
  every id: List<u8> {
    @tags_in(bucket_of(hash_of(id))).count_of(tag_of(hash_of(id))) >= names.count_of(id)
  }
}

spec fn Section.tags_in(self, bucket: Int) -> [u32] {
  if 0 <= bucket < bucket_count and @starts[bucket] <= @starts[bucket + 1] <= @tags.size {
    @tags[@starts[bucket]..@starts[bucket + 1]]
  } else {
    []
  }
}

fn hashes_in(ids: Ids, number: Size) -> List<u64> {
  require number * section_size < ids.size

  claim result.size == keys_in(ids, number).size
  claim every i, id in keys_in(ids, number) {
    id.size <= Size.max_items() and result[i] == hash_of(id)
  }

  var hashes = List<u64>(), reader = ids.starting_at(number * section_size)
  hashes.reserve(size_of_section(ids, number))
  for done in 0..size_of_section(ids, number) {
    invariant reader.names == ids.names[number * section_size + done..], hashes.size == done
    invariant every i in 0..done {
      keys_in(ids, number)[i].size <= Size.max_items()
        and hashes[i] == hash_of(keys_in(ids, number)[i])
    }

    reader.with_next_key(key => hashes.push(hash_of(key)))
  }

  hashes
}

fn Section.new(ids: Ids, number: Size) -> Section {
  require number * section_size < ids.size

  claim result.has_tags_of(keys_in(ids, number)), result.has_groups_of(keys_in(ids, number))

  hashes = hashes_in(ids, number)
  groups = Groups(hashes.map(hash => u32(bucket_of(hash))), bucket_count)
  var section = Section {
    starts: [0; bucket_count + 1],
    tags: [],
    groups,
    hashes: proof_only(hashes),
  }

  section.tags.reserve(hashes.size)
  for bucket in 0..bucket_count {
    invariant section.starts[bucket] == section.tags.size
    invariant every done in 0..bucket {
      section.starts[done] <= section.starts[done + 1] <= section.tags.size
        and section.tags[section.starts[done]..section.starts[done + 1]]
          == tags_at(hashes, members(section.groups.keys, done, 0))
    }

    push_tags(edit section.tags, hashes, section.groups.of(bucket))
    section.starts[bucket + 1] = u16(section.tags.size)
  }

  prove every id: List<u8> {
    section.tags_in(bucket_of(hash_of(id))).count_of(tag_of(hash_of(id)))
      >= keys_in(ids, number).count_of(id)
  } by {
    no_tag_is_lost(keys_in(ids, number), hashes, section.groups.keys, id, 0)
  }

  section
}

spec fn tags_at(hashes: [u64], offsets: [Int]) -> [u32] {
  offsets.map(offset => tag_of(hashes.get(offset) else 0))
}

inline fn push_tags(edit tags: List<u32>, hashes: [u64], offsets: [u16]) {
  claim tags == old tags + tags_at(hashes, offsets)

  for offset in offsets { tags.push(tag_of(hashes[offset])) }
}

proof fn no_tag_is_lost(names: [List<u8>], hashes: [u64], buckets: [u32], id: List<u8>, from: Int) {
  require 0 <= from <= names.size, hashes.size == names.size, buckets.size == names.size
  require every i, name in names {
    if name == id {
      hashes[i] == hash_of(id) and buckets[i] == bucket_of(hash_of(id))
    }
  }

  decreases names.size - from

  claim tags_at(hashes, members(buckets, bucket_of(hash_of(id)), from))
      .count_of(tag_of(hash_of(id)))
    >= names[from..].count_of(id)

  if from < names.size {
    no_tag_is_lost(names, hashes, buckets, id, from + 1)
    prove names[from..] == [names[from]] + names[from + 1..]
  }
}

fn Section.bucket(self, bucket: Size) -> [u32] {
  claim result == @tags_in(bucket)

  @tags[@starts[bucket]..@starts[bucket + 1]]
}

// Remembers tags by one bit each, so it sometimes claims one that it wasn't given.
type Sieve { words: List<u64> }

inline fn Sieve.place(self, tag: u32) -> (Int, u64) {
  (Int((u64(tag) *% u64(@words.size)) >> 32), u64(1) << Int(tag & 63))
}

spec fn Sieve.remembers(self, tag: u32) -> Bool {
  (at, bit) = @place(tag)
  ((@words.get(at) else 0) & bit) != 0
}

inline fn Sieve.may_have(self, tag: u32) -> Bool {
  claim result == @remembers(tag)

  (at, bit) = @place(tag)
  (@words[at] & bit) != 0
}

inline fn Sieve.add(edit self, tag: u32) {
  claim every other: u32 {
    if other == tag or (old self).remembers(other) { @remembers(other) }
  }

  (at, bit) = @place(tag)
  @words[at] |= bit
}

// It has each tag that's there more than once, and a few others.
fn doubtful_tags(tags: [u32], edit sieve: Sieve) -> List<u32> {
  claim every tag: u32 {
    if tags.count_of(tag) >= 2 { result.has(tag) }
  }

  var doubtful = List<u32>()
  for at, tag in tags {
    invariant every other: u32 {
      if tags[..at].count_of(other) >= 1 { sieve.remembers(other) }
    }

    invariant every other: u32 {
      if tags[..at].count_of(other) >= 2 { doubtful.has(other) }
    }

    if sieve.may_have(tag) { doubtful.push(tag) }
    sieve.add(tag)
  }

  doubtful
}

fn repeated_tags(tags: [u32]) -> Set<u32> {
  claim every tag: u32 {
    if tags.count_of(tag) >= 2 { result.has(tag) }
  }

  var sieve = Sieve { words: List.filled(tags.size, 0) }
  doubtful = doubtful_tags(tags, edit sieve)
  sieve.words.fill(0)
  for at, tag in doubtful {
    invariant every earlier in doubtful[..at] { sieve.remembers(earlier) }

    sieve.add(tag)
  }

  var candidates = List<u32>()
  for at, tag in tags {
    invariant every other in doubtful { candidates.count_of(other) == tags[..at].count_of(other) }

    if sieve.may_have(tag) { candidates.push(tag) }
  }

  repeats_in_order(candidates.sorted())
}

fn repeats_in_order(tags: [u32]) -> Set<u32> {
  proved require every j in 0..tags.size {
    every i in 0..j { tags[i] <= tags[j] }
  }

  claim every tag: u32 {
    if tags.count_of(tag) >= 2 { result.has(tag) }
  }

  var repeated = Set<u32>()
  for i in 0..tags.size {
    if i > 0 and tags[i] == tags[i - 1] { repeated.add(tags[i]) }
  }

  repeated
}

// They're the first sections of the ids, and may be all of them.
spec fn are_of(sections: [Section], ids: Ids) -> Bool {
  sections.size <= ids.size.ceil_div(section_size) and every number, section in sections {
    section.has_tags_of(keys_in(ids, number)) and section.has_groups_of(keys_in(ids, number))
  }
}

spec fn keys_before(ids: Ids, number: Int) -> [List<u8>] {
  ids.keys()[..(number * section_size).clamp(0, ids.size)]
}

spec fn is_suspect(id: List<u8>, bucket: Int, repeated: Set<u32>) -> Bool {
  bucket_of(hash_of(id)) == bucket and repeated.has(tag_of(hash_of(id)))
}

fn has_repeat_in(ids: Ids, sections: [Section], bucket: Size) -> Bool {
  proved require are_of(sections, ids)

  claim every id: List<u8> {
    if bucket_of(hash_of(id)) == bucket and keys_before(ids, sections.size).count_of(id) >= 2 {
      result
    }
  }

  var tags = List<u32>()
  for number, section in sections {
    invariant every id: List<u8> {
      if bucket_of(hash_of(id)) == bucket {
        tags.count_of(tag_of(hash_of(id))) >= keys_before(ids, number).count_of(id)
      }
    }

    tags.extend(section.bucket(bucket))
  }

  repeated = repeated_tags(tags)
  if repeated.is_empty() { return false }

  var seen = Set<List<u8>>()
  for number, section in sections {
    invariant every id: List<u8> {
      if is_suspect(id, bucket, repeated) {
        keys_before(ids, number).count_of(id) <= Int(seen.has(id))
      }
    }

    if not section.add_suspects(edit seen, ids, number, bucket, repeated) { return true }
  }

  false
}

// Returns false at the first key that's been seen. A key can be slow to work out, so this never
// looks at another id.
fn Section.add_suspects(
  self,
  edit seen: Set<List<u8>>,
  ids: Ids,
  number: Size,
  bucket: Size,
  repeated: Set<u32>,
) -> Bool {
  require number * section_size < ids.size
  proved require @has_groups_of(keys_in(ids, number))

  claim every id: List<u8> {
    if result and is_suspect(id, bucket, repeated) {
      Int((old seen).has(id)) + keys_in(ids, number).count_of(id) <= Int(seen.has(id))
    }
  }

  spec keys = keys_in(ids, number)
  spec var from = 0
  (offsets, tags) = (@groups.of(bucket), @bucket(bucket))
  for at, offset in offsets {
    invariant 0 <= from <= keys.size and offsets[at..] == members(@groups.keys, bucket, from)
    invariant every id: List<u8> {
      if is_suspect(id, bucket, repeated) {
        Int((old seen).has(id)) + keys[..from].count_of(id) <= Int(seen.has(id))
      }
    }

    proof next_member(@groups.keys, bucket, from)
    prove tags[at] == tag_of(hash_of(keys[offset]))
    prove keys[..offset + 1] == keys[..from] + keys[from..offset] + [keys[offset]]
    prove every id: List<u8> {
      if is_suspect(id, bucket, repeated) { keys[from..offset].count_of(id) == 0 }
    }

    if repeated.has(tags[at]) {
      key = naming.key_of(ids.at(number * section_size + offset))
      prove key.bytes == keys[offset]
      if not seen.add(key.bytes) { return false }
    }

    spec from = offset + 1
  }

  true
}

proof fn next_member(keys: [u32], key: Int, from: Int) {
  require 0 <= from <= keys.size, members(keys, key, from).size > 0
  decreases keys.size - from

  spec next = members(keys, key, from)[0]
  claim members(keys, key, from)[1..] == members(keys, key, next + 1)
  claim every offset in from..next { keys[offset] != key }

  if keys[from] != key { next_member(keys, key, from + 1) }
}

fn has_repeat_within(ids: Ids, sections: [Section]) -> Bool {
  proved require are_of(sections, ids)

  claim every id: List<u8> {
    if keys_before(ids, sections.size).count_of(id) >= 2 { result }
  }

  // Many repeats make every bucket slow to search, but then the first is likely to have one.
  if has_repeat_in(ids, sections, 0) { return true }

  by_bucket = if sections.size <= 1 {
    List.filled_by(bucket_count, bucket => has_repeat_in(ids, sections, bucket))
  } else {
    parallel.filled_by(bucket_count, bucket => has_repeat_in(ids, sections, bucket))
  }

  prove every id: List<u8> {
    if keys_before(ids, sections.size).count_of(id) >= 2 { by_bucket[bucket_of(hash_of(id))] }
  }

  by_bucket.has(true)
}

pub fn has_repeat(ids: Ids) -> Bool {
  // A repeated id is always found, whatever the hashes are.
  claim result or ids.are_distinct()

  // The plain reader stops at the first repeat. If keys are slow to work out, this mustn't go far
  // past it either, so it searches in rounds.
  is_in_rounds = ids.have_slow_keys()
  section_count = ids.size.ceil_div(section_size)
  var sections = List<Section>()
  while sections.size < section_count {
    invariant are_of(sections, ids)
    invariant every id: List<u8> { keys_before(ids, sections.size).count_of(id) <= 1 }

    done = sections.size
    stop = if is_in_rounds { next_stop(done, section_count) } else { section_count }
    sections.append(parallel.filled_by(stop - done, i => Section(ids, done + i)))
    if has_repeat_within(ids, sections) { return true }
  }

  false
}

// The least of all the sections, half of them, a quarter and so on that's more than are `done`.
fn next_stop(done: Size, section_count: Size) -> Size {
  require done < section_count

  claim done < result <= section_count

  var stop = section_count
  while stop > 1 and stop.ceil_div(2) > done { stop = stop.ceil_div(2) }
  stop
}
