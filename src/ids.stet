// The works' ids in the file's order, end to end in one list.
import masks
import parallel
import ./naming

// UTF-8 never uses this byte.
const terminator: u8 = 0xff

// To find an id, about this many are passed over at most.
const ids_per_mark = 32

// The id at `position` starts at `offset` in the bytes.
data Mark { position: Size, offset: Size }

spec fn joined(names: [List<u8>]) -> [u8] { names.flat_map(name => name + [terminator]) }

spec fn can_be_joined(names: [List<u8>]) -> Bool {
  every name in names {
    is_utf8(name) and not name.has(terminator) and name.size <= Size.max_items()
  }
}

pub type Ids {
  bytes: List<u8> = [],
  marks: List<Mark> = [],
  pub readonly size: Size = 0,
  pub readonly names: ProofOnly<List<List<u8>>> = proof_only([]),
}
  claim @size == @names.size, @bytes == joined(@names), can_be_joined(@names)
  claim every mark in @marks {
    mark.position <= @names.size and mark.offset == joined(@names[..mark.position]).size
  }

// Gives one id after another. `rest` starts with the next.
pub type IdReader { pub readonly rest: [u8], pub readonly names: ProofOnly<List<List<u8>>> }
  claim @rest == joined(@names), can_be_joined(@names)

pub spec fn Ids.keys(self) -> [List<u8>] { @names.map(name => naming.key_spec(name)) }

pub spec fn Ids.are_distinct(self) -> Bool {
  every key: List<u8> { @keys().count_of(key) <= 1 }
}

pub fn Ids.new() -> Ids {
  claim result.names.is_empty()

  Ids {}
}

pub inline fn Ids.push(edit self, id: Str) {
  claim @names == old @names + [id.bytes]

  if @size % ids_per_mark == 0 { @marks.push(Mark { position: @size, offset: @bytes.size }) }
  @bytes.extend(id)
  @bytes.push(terminator)
  @size += 1
  @names = proof_only(@names + [id.bytes])
}

pub fn Ids.reserve(edit self, byte_count: Size) {
  claim @names == old @names

  @bytes.reserve(byte_count)
}

pub fn Ids.append(edit self, later: Ids) {
  claim @names == old @names + later.names

  spec all = @names + later.names
  for mark in later.marks {
    prove all[..@size + mark.position] == @names + later.names[..mark.position]
    @marks.push(Mark { position: @size + mark.position, offset: @bytes.size + mark.offset })
  }

  @bytes.extend(later.bytes)
  @size += later.size
  @names = proof_only(all)
}

// Whether there are more than a few combining marks or other high characters.
pub fn Ids.have_slow_keys(self) -> Bool {
  counts = parallel.map(@bytes.chunks(1 << 18).list(), chunk => {
    chunk.count(byte => naming.first_combining <= byte < terminator)
  })

  counts.sum() > @size / 16
}

pub fn Ids.starting_at(self, position: Size) -> IdReader {
  require position < @size

  claim result.names == @names[position..]

  mark = @marks[@marks.partition_point(mark => mark.position <= position) - 1]
  var reader = IdReader { rest: @bytes[mark.offset..], names: proof_only(@names[mark.position..]) }
  for next in mark.position..position {
    invariant reader.names == @names[next..]

    _ = reader.next()
  }

  reader
}

pub fn Ids.at(self, position: Size) -> Str {
  require position < @size

  claim result.bytes == @names[position]

  var reader = @starting_at(position)
  reader.next().utf8() else panic("an id is text")
}

pub inline fn IdReader.next(edit self) -> [u8] {
  claim old @names.size > 0 and result == (old @names)[0] and @names == (old @names)[1..]

  // Most ids end within one vector.
  ends = if @rest.size >= 16 { masks.bitmask_x16(k => @rest[k] == terminator) } else { 0 }
  @next_of_size(if ends != 0 { ends.trailing_zeros() } else { @rest.find_or_end(terminator) })
}

// Passes on the next id's key.
pub inline fn IdReader.with_next_key(edit self, use: fn([u8])) {
  if @size_if_own_key() is some(size) {
    id = @next_of_size(size)
    proof naming.is_own_key(id)
    use(id)
  } else {
    use(naming.key_of(@next().utf8() else panic("an id is text")))
  }
}

// Most ids are their own keys, and then the first byte that a vector finds is the terminator.
inline fn IdReader.size_if_own_key(self) -> Size? {
  claim if result is some(size) {
    size < @rest.size
      and @rest[size] == terminator
      and not @rest[..size].has(terminator)
      and naming.looks_like_a_key(@rest[..size])
  }

  rest = @rest
  if rest.size <= 64 { return none }

  // This is quickest, for a short id in ASCII with no spaces.
  short = masks.bitmask_x16(k => i8.wrap(rest[k]) <= 0x20).trailing_zeros()
  if rest[short] == terminator { return short }

  size = masks.bitmask_x64(k => naming.may_change(rest[k], rest[k + 1])).trailing_zeros()
  if rest[size] == terminator and rest[0] > ' ' and rest[size - 1] > ' ' { size } else { none }
}

inline fn IdReader.next_of_size(edit self, size: Size) -> [u8] {
  proved require size <= @rest.size, not @rest[..size].has(terminator)
  proved require size == @rest.size or @rest[size] == terminator

  claim old @names.size > 0 and result == (old @names)[0] and @names == (old @names)[1..]

  id = @rest[..size]
  proof first_id_ends(@names, id.size)
  @rest = @rest[id.size + 1..]
  @names = proof_only(@names[1..])
  id
}

proof fn first_id_ends(names: [List<u8>], end: Int) {
  spec bytes = joined(names)

  require can_be_joined(names), 0 <= end <= bytes.size, not bytes[..end].has(terminator)
  require end == bytes.size or bytes[end] == terminator

  claim if bytes.size > 0 {
    names.size > 0
      and end < bytes.size
      and bytes[..end] == names[0]
      and bytes[end + 1..] == joined(names[1..])
  }
}
