// The works' ids in the file's order, end to end in one list.
import masks

// UTF-8 never uses this byte.
const terminator: u8 = 0xff

// To find an id, about this many are passed over at most.
const ids_per_mark = 32

// The id at `position` starts at `offset` in the bytes.
data Mark { position: Size, offset: Size }

pub type Ids { bytes: List<u8> = [], marks: List<Mark> = [], pub readonly size: Size = 0 }

// Gives one id after another. `rest` starts with the next.
pub type IdReader { pub readonly rest: [u8] }

pub fn Ids.new() -> Ids { Ids {} }

pub inline fn Ids.push(edit self, id: Str) {
  if @size % ids_per_mark == 0 { @marks.push(Mark { position: @size, offset: @bytes.size }) }
  @bytes.extend(id)
  @bytes.push(terminator)
  @size += 1
}

pub fn Ids.reserve(edit self, byte_count: Size) { @bytes.reserve(byte_count) }

pub fn Ids.append(edit self, later: Ids) {
  for mark in later.marks {
    @marks.push(Mark { position: @size + mark.position, offset: @bytes.size + mark.offset })
  }

  @bytes.extend(later.bytes)
  @size += later.size
}

pub fn Ids.starting_at(self, position: Size) -> IdReader {
  require position < @size

  mark = @marks[@marks.partition_point(mark => mark.position <= position) - 1]
  var reader = IdReader { rest: @bytes[mark.offset..] }
  for _ in mark.position..position { _ = reader.next() }
  reader
}

pub fn Ids.at(self, position: Size) -> Str {
  require position < @size

  var reader = @starting_at(position)
  reader.next().utf8() else panic("an id is text")
}

pub inline fn IdReader.next(edit self) -> [u8] {
  // Most ids end within one vector.
  ends = if @rest.size >= 16 { masks.bitmask_x16(k => @rest[k] == terminator) } else { 0 }
  id = @rest[..if ends != 0 { ends.trailing_zeros() } else { @rest.find_or_end(terminator) }]
  @rest = @rest[id.size + 1..]
  id
}
