// Finds whether two works have the same id, on all cores and in four bytes for each.
//
// An id's hash gives it a bucket and a tag. Each bucket is small enough to search in the cache, and
// ids are only compared if they share both.
import parallel
import ./ids { Ids }

const bucket_count = 256
const section_size = 16_384

// The tags of some consecutive ids, in order of their buckets.
type Section { starts: [u16; bucket_count + 1], tags: List<u32> }

inline fn mix(n: u64) -> u64 {
  (n *% 0x9e37_79b9_7f4a_7c15) ^ n.mul_high(0x9e37_79b9_7f4a_7c15)
}

inline fn hash_of(id: [u8]) -> u64 {
  var hash = mix(u64(id.size))
  if id.size < 8 { return mix(mix(hash ^ id.load_le64_padded())) }
  for at in 0..id.size - 8 by 8 { hash = mix(hash ^ id.load_le64(at)) }
  mix(mix(hash ^ id.load_le64(id.size - 8)))
}

inline fn bucket_of(hash: u64) -> Int { Int(hash >> 56) }
inline fn tag_of(hash: u64) -> u32 { u32.wrap(hash) }

inline fn each_in_section(ids: Ids, number: Size, visit: fn([u8])) {
  var reader = ids.starting_at(number * section_size)
  for _ in 0..min(ids.size - number * section_size, section_size) { visit(reader.next()) }
}

fn Section.new(ids: Ids, number: Size) -> Section {
  var hashes = List<u64>(), starts = [u16(0); bucket_count + 1]
  hashes.reserve(min(ids.size, section_size))
  each_in_section(ids, number, id => hashes.push(hash_of(id)))
  for hash in hashes { starts[bucket_of(hash) + 1] += 1 }
  for bucket in 0..bucket_count { starts[bucket + 1] += starts[bucket] }

  var tags = List.filled(hashes.size, u32(0)), next = copy starts
  for hash in hashes {
    tags[next[bucket_of(hash)]] = tag_of(hash)
    next[bucket_of(hash)] += 1
  }

  Section { starts, tags }
}

fn Section.bucket(self, bucket: Size) -> [u32] { @tags[@starts[bucket]..@starts[bucket + 1]] }

// Remembers tags by one bit each, so it sometimes claims one that it wasn't given.
type Sieve { words: List<u64> }

inline fn Sieve.place(self, tag: u32) -> (Int, u64) {
  (Int((u64(tag) *% u64(@words.size)) >> 32), u64(1) << Int(tag & 63))
}

inline fn Sieve.may_have(self, tag: u32) -> Bool {
  (at, bit) = @place(tag)
  (@words[at] & bit) != 0
}

inline fn Sieve.add(edit self, tag: u32) {
  (at, bit) = @place(tag)
  @words[at] |= bit
}

fn repeated_tags(tags: [u32]) -> Set<u32> {
  var sieve = Sieve { words: List.filled(tags.size, 0) }, doubtful = List<u32>()
  for tag in tags {
    if sieve.may_have(tag) { doubtful.push(tag) }
    sieve.add(tag)
  }

  sieve.words.fill(0)
  for tag in doubtful { sieve.add(tag) }
  candidates = tags.filter(tag => sieve.may_have(tag)).sorted()

  var repeated = Set<u32>()
  for i in 1..candidates.size {
    if candidates[i] == candidates[i - 1] { repeated.add(candidates[i]) }
  }

  repeated
}

fn has_repeat_in(ids: Ids, sections: [Section], bucket: Size) -> Bool {
  var tags = List<u32>()
  for section in sections { tags.extend(section.bucket(bucket)) }
  repeated = repeated_tags(tags)
  if repeated.is_empty() { return false }

  var suspects = List<List<u8>>()
  for number, section in sections {
    if not section.bucket(bucket).any(tag => repeated.has(tag)) { continue }
    each_in_section(ids, number, id => {
      hash = hash_of(id)
      if bucket_of(hash) == bucket and repeated.has(tag_of(hash)) { suspects.push(copy id) }
    })
  }

  Set.of(suspects).size < suspects.size
}

pub fn has_repeat(ids: Ids) -> Bool {
  sections = parallel.filled_by(ids.size.ceil_div(section_size), number => Section(ids, number))
  if sections.size <= 1 {
    return List.filled_by(bucket_count, bucket => has_repeat_in(ids, sections, bucket)).has(true)
  }

  parallel.filled_by(bucket_count, bucket => has_repeat_in(ids, sections, bucket)).has(true)
}
