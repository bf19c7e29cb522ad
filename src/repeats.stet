// Finds whether two works have the same id, on all cores and in four bytes for each.
//
// An id's hash gives it a bucket and a tag. Each bucket is small enough to search in the cache, and
// ids are only compared if they share both. An id is always taken by its key, which is the same for
// every way of typing it.
import parallel
import ./grouping { Groups, members }
import ./ids { Ids }
import ./naming

const bucket_count = 256
const section_size = 16_384

inline fn mix(n: u64) -> u64 {
  (n *% 0x9e37_79b9_7f4a_7c15) ^ n.mul_high(0x9e37_79b9_7f4a_7c15)
}

inline fn hash_of(id: [u8]) -> u64 {
  claim never panics

  var hash = mix(u64(id.size))
  if id.size < 8 { return mix(mix(hash ^ id.load_le64_padded())) }
  for at in 0..id.size - 8 by 8 { hash = mix(hash ^ id.load_le64(at)) }
  mix(mix(hash ^ id.load_le64(id.size - 8)))
}

inline fn bucket_of(hash: u64) -> Int { Int(hash >> 56) }
inline fn tag_of(hash: u64) -> u32 { u32.wrap(hash) }

spec fn keys_in(ids: Ids, number: Int) -> [List<u8>] {
  require 0 <= number * section_size <= ids.size

  ids.keys()[number * section_size..min((number + 1) * section_size, ids.size)]
}

inline fn size_of_section(ids: Ids, number: Size) -> Int {
  min(ids.size - number * section_size, section_size)
}

// The tags of some consecutive ids, in order of their buckets.
type Section { starts: [u16; bucket_count + 1], tags: List<u32> }

// An id's tag is in its bucket at least as often as the id is among these.
spec fn Section.has_tags_of(self, names: [List<u8>]) -> Bool {
  every id: List<u8> {
    @tags_in(bucket_of(hash_of(id))).count_of(tag_of(hash_of(id))) >= names.count_of(id)
  }
}

spec fn Section.tags_in(self, bucket: Int) -> [u32] {
  if 0 <= bucket < bucket_count and @starts[bucket] <= @starts[bucket + 1] <= @tags.size {
    @tags[@starts[bucket]..@starts[bucket + 1]]
  } else {
    []
  }
}

fn hashes_in(ids: Ids, number: Size) -> List<u64> {
  require number * section_size < ids.size

  claim result.size == keys_in(ids, number).size
  claim every i, id in keys_in(ids, number) {
    id.size <= Size.max_items() and result[i] == hash_of(id)
  }

  var hashes = List<u64>(), reader = ids.starting_at(number * section_size)
  hashes.reserve(size_of_section(ids, number))
  for done in 0..size_of_section(ids, number) {
    invariant reader.names == ids.names[number * section_size + done..], hashes.size == done
    invariant every i in 0..done {
      keys_in(ids, number)[i].size <= Size.max_items()
        and hashes[i] == hash_of(keys_in(ids, number)[i])
    }

    prove keys_in(ids, number)[done] == naming.key_spec(reader.names[0])
    reader.with_next_key(key => hashes.push(hash_of(key)))
  }

  hashes
}

fn Section.new(ids: Ids, number: Size) -> Section {
  require number * section_size < ids.size

  claim result.has_tags_of(keys_in(ids, number))

  hashes = hashes_in(ids, number)
  groups = Groups(hashes.map(hash => u32(bucket_of(hash))), bucket_count)
  var section = Section { starts: [0; bucket_count + 1], tags: [] }
  section.tags.reserve(hashes.size)
  for bucket in 0..bucket_count {
    invariant section.starts[bucket] == section.tags.size
    invariant every done in 0..bucket {
      section.starts[done] <= section.starts[done + 1] <= section.tags.size
        and section.tags[section.starts[done]..section.starts[done + 1]]
          == tags_at(hashes, members(groups.keys, done, 0))
    }

    push_tags(edit section.tags, hashes, groups.of(bucket))
    section.starts[bucket + 1] = u16(section.tags.size)
  }

  prove every id: List<u8> {
    section.tags_in(bucket_of(hash_of(id))).count_of(tag_of(hash_of(id)))
      >= keys_in(ids, number).count_of(id)
  } by {
    no_tag_is_lost(keys_in(ids, number), hashes, groups.keys, id, 0)
  }

  section
}

spec fn tags_at(hashes: [u64], offsets: [Int]) -> [u32] {
  offsets.map(offset => tag_of(hashes.get(offset) else 0))
}

inline fn push_tags(edit tags: List<u32>, hashes: [u64], offsets: [u16]) {
  claim tags == old tags + tags_at(hashes, offsets)

  for offset in offsets { tags.push(tag_of(hashes[offset])) }
}

proof fn no_tag_is_lost(names: [List<u8>], hashes: [u64], buckets: [u32], id: List<u8>, from: Int) {
  require 0 <= from <= names.size, hashes.size == names.size, buckets.size == names.size
  require every i, name in names {
    if name == id {
      hashes[i] == hash_of(id) and buckets[i] == bucket_of(hash_of(id))
    }
  }

  decreases names.size - from

  claim tags_at(hashes, members(buckets, bucket_of(hash_of(id)), from))
      .count_of(tag_of(hash_of(id)))
    >= names[from..].count_of(id)

  if from < names.size {
    no_tag_is_lost(names, hashes, buckets, id, from + 1)
    prove names[from..] == [names[from]] + names[from + 1..]
  }
}

fn Section.bucket(self, bucket: Size) -> [u32] {
  claim result == @tags_in(bucket)

  @tags[@starts[bucket]..@starts[bucket + 1]]
}

// Remembers tags by one bit each, so it sometimes claims one that it wasn't given.
type Sieve { words: List<u64> }

inline fn Sieve.place(self, tag: u32) -> (Int, u64) {
  (Int((u64(tag) *% u64(@words.size)) >> 32), u64(1) << Int(tag & 63))
}

spec fn Sieve.remembers(self, tag: u32) -> Bool {
  (at, bit) = @place(tag)
  ((@words.get(at) else 0) & bit) != 0
}

inline fn Sieve.may_have(self, tag: u32) -> Bool {
  claim result == @remembers(tag)

  (at, bit) = @place(tag)
  (@words[at] & bit) != 0
}

inline fn Sieve.add(edit self, tag: u32) {
  claim every other: u32 {
    if other == tag or (old self).remembers(other) { @remembers(other) }
  }

  (at, bit) = @place(tag)
  @words[at] |= bit
}

// It has each tag that's there more than once, and a few others.
fn doubtful_tags(tags: [u32], edit sieve: Sieve) -> List<u32> {
  claim every tag: u32 {
    if tags.count_of(tag) >= 2 { result.has(tag) }
  }

  var doubtful = List<u32>()
  for at, tag in tags {
    invariant every other: u32 {
      if tags[..at].count_of(other) >= 1 { sieve.remembers(other) }
    }

    invariant every other: u32 {
      if tags[..at].count_of(other) >= 2 { doubtful.has(other) }
    }

    if sieve.may_have(tag) { doubtful.push(tag) }
    sieve.add(tag)
  }

  doubtful
}

fn repeated_tags(tags: [u32]) -> Set<u32> {
  claim every tag: u32 {
    if tags.count_of(tag) >= 2 { result.has(tag) }
  }

  var sieve = Sieve { words: List.filled(tags.size, 0) }
  doubtful = doubtful_tags(tags, edit sieve)
  sieve.words.fill(0)
  for at, tag in doubtful {
    invariant every earlier in doubtful[..at] { sieve.remembers(earlier) }

    sieve.add(tag)
  }

  var candidates = List<u32>()
  for at, tag in tags {
    invariant every other in doubtful { candidates.count_of(other) == tags[..at].count_of(other) }

    if sieve.may_have(tag) { candidates.push(tag) }
  }

  repeats_in_order(candidates.sorted())
}

fn repeats_in_order(tags: [u32]) -> Set<u32> {
  proved require every j in 0..tags.size {
    every i in 0..j { tags[i] <= tags[j] }
  }

  claim every tag: u32 {
    if tags.count_of(tag) >= 2 { result.has(tag) }
  }

  var repeated = Set<u32>()
  for i in 0..tags.size {
    if i > 0 and tags[i] == tags[i - 1] { repeated.add(tags[i]) }
  }

  repeated
}

spec fn are_of(sections: [Section], ids: Ids) -> Bool {
  sections.size == ids.size.ceil_div(section_size)
    and every number, section in sections { section.has_tags_of(keys_in(ids, number)) }
}

spec fn keys_before(ids: Ids, number: Int) -> [List<u8>] {
  ids.keys()[..(number * section_size).clamp(0, ids.size)]
}

spec fn is_suspect(id: List<u8>, bucket: Int, repeated: Set<u32>) -> Bool {
  bucket_of(hash_of(id)) == bucket and repeated.has(tag_of(hash_of(id)))
}

fn has_repeat_in(ids: Ids, sections: [Section], bucket: Size) -> Bool {
  proved require are_of(sections, ids)

  claim every id: List<u8> {
    if bucket_of(hash_of(id)) == bucket and ids.keys().count_of(id) >= 2 { result }
  }

  var tags = List<u32>()
  for number, section in sections {
    invariant every id: List<u8> {
      if bucket_of(hash_of(id)) == bucket {
        tags.count_of(tag_of(hash_of(id))) >= keys_before(ids, number).count_of(id)
      }
    }

    tags.extend(section.bucket(bucket))
  }

  repeated = repeated_tags(tags)
  if repeated.is_empty() { return false }

  var suspects = List<List<u8>>()
  for number, section in sections {
    invariant every id: List<u8> {
      if is_suspect(id, bucket, repeated) {
        suspects.count_of(id) >= keys_before(ids, number).count_of(id)
      }
    }

    prove keys_before(ids, number + 1) == keys_before(ids, number) + keys_in(ids, number)
    if section.bucket(bucket).any(tag => repeated.has(tag)) {
      add_suspects(edit suspects, ids, number, bucket, repeated)
    } else {
      prove every id: List<u8> {
        if is_suspect(id, bucket, repeated) { keys_in(ids, number).count_of(id) == 0 }
      } by {
        count_of_positive(section.tags_in(bucket), tag_of(hash_of(id)))
      }
    }
  }

  has_twice(suspects)
}

fn add_suspects(
  edit suspects: List<List<u8>>,
  ids: Ids,
  number: Size,
  bucket: Size,
  repeated: Set<u32>,
) {
  require number * section_size < ids.size

  claim every id: List<u8> {
    if is_suspect(id, bucket, repeated) {
      suspects.count_of(id) >= (old suspects).count_of(id) + keys_in(ids, number).count_of(id)
    }
  }

  var reader = ids.starting_at(number * section_size)
  for done in 0..size_of_section(ids, number) {
    invariant reader.names == ids.names[number * section_size + done..]
    invariant every id: List<u8> {
      if is_suspect(id, bucket, repeated) {
        suspects.count_of(id)
          >= (old suspects).count_of(id) + keys_in(ids, number)[..done].count_of(id)
      }
    }

    reader.with_next_key(key => {
      prove key == keys_in(ids, number)[done]
      hash = hash_of(key)
      if bucket_of(hash) == bucket and repeated.has(tag_of(hash)) { suspects.push(copy key) }
    })
  }
}

fn has_twice(names: [List<u8>]) -> Bool {
  claim every id: List<u8> {
    if names.count_of(id) >= 2 { result }
  }

  var seen = Set<List<u8>>()
  for at, name in names {
    invariant every id: List<u8> {
      names[..at].count_of(id) <= if seen.has(id) { 1 } else { 0 }
    }

    if seen.has(name) { return true }
    seen.add(name)
  }

  false
}

pub fn has_repeat(ids: Ids) -> Bool {
  // A repeated id is always found, whatever the hashes are.
  claim result or ids.are_distinct()

  sections = parallel.filled_by(ids.size.ceil_div(section_size), number => Section(ids, number))
  by_bucket = if sections.size <= 1 {
    List.filled_by(bucket_count, bucket => has_repeat_in(ids, sections, bucket))
  } else {
    parallel.filled_by(bucket_count, bucket => has_repeat_in(ids, sections, bucket))
  }

  prove every id: List<u8> {
    if ids.keys().count_of(id) >= 2 { by_bucket[bucket_of(hash_of(id))] }
  }

  by_bucket.has(true)
}
