// Sorts the works into bands. The works of a band have the same material and packing, and shelves
// so close together that a fire harms them equally. So does water, unless it's near those shelves.
import parallel
import ./damage
import ./inventory { Packed }
import ./works { Height, max_height_cm }

// Where a fire's reach no longer grows, a level of shelves is this tall.
const upper_level_cm = 25

const kind_count = inventory.kinds.size

// A position in a section fits in two bytes.
const section_size = 32_768

// Numbers the bands from 0 up to `band_count`.
pub type Levels { level_of_shelf: List<u16>, pub readonly band_count: Size }
  claim @level_of_shelf.size == max_height_cm + 1
  claim every level in @level_of_shelf { (level + 1) * kind_count <= @band_count }
  claim share_reaches(@level_of_shelf)

// A fire reaches all the shelves of a level equally.
spec fn share_reaches(levels: [u16]) -> Bool {
  levels.size <= max_height_cm + 1 and every high in 0..levels.size {
    every low in 0..levels.size {
      if levels[low] == levels[high] { damage.fire_reach(low) == damage.fire_reach(high) }
    }
  }
}

// The shelves that no water reaches are one level, as far as the fire's reach allows.
pub fn Levels.new(highest_water_cm: Height) -> Levels {
  var level_of_shelf: List<u16> = [0], level: u16 = 0, bottom = 0
  for shelf in 1..max_height_cm + 1 {
    invariant level_of_shelf.size == shelf,
      0 <= bottom < shelf,
      level < shelf,
      level_of_shelf[bottom] == level
    invariant every earlier in level_of_shelf { earlier <= level }
    invariant share_reaches(level_of_shelf)

    if damage.fire_reach(shelf) != damage.fire_reach(bottom)
        or (shelf - bottom == upper_level_cm and bottom < highest_water_cm) {
      (level, bottom) = (level + 1, shelf)
    }

    level_of_shelf.push(level)
  }

  Levels { level_of_shelf, band_count: (Int(level) + 1) * kind_count }
}

pub inline fn Levels.band_of(self, work: Packed) -> Size {
  claim result < @band_count

  Int(@level_of_shelf[work.shelf_cm()]) * kind_count + work.kind()
}

// The works of a band have the same material and packing, and a fire reaches them equally.
pub proof fn band_shares_a_fire(levels: Levels, first: Packed, second: Packed) {
  require levels.band_of(first) == levels.band_of(second)

  claim damage.share_a_fire(first.work(), second.work())
}

// The positions of some consecutive works, from the first of them, in order of their bands.
type Section { starts: List<u16>, offsets: List<u16> }

fn Section.new(works: [Packed], levels: Levels) -> Section {
  bands = works.map(work => u32(levels.band_of(work)))
  var starts = List.filled(levels.band_count + 1, u16(0))
  for band in bands { starts[band] += 1 }
  for band in 1..starts.size { starts[band] += starts[band - 1] }

  // Each band is filled from its end, which leaves `starts` at its beginning.
  var offsets = List.filled(works.size, u16(0))
  for offset, band in reverse bands {
    starts[band] -= 1
    offsets[starts[band]] = u16(offset)
  }

  Section { starts, offsets }
}

pub type Bands { pub readonly levels: Levels, sections: List<Section> }

pub fn Bands.new(works: [Packed], take levels: Levels) -> Bands {
  sections = parallel.map(works.chunks(section_size).list(), chunk => Section(chunk, levels))
  Bands { levels, sections }
}

// The positions of a band's works, in the file's order.
pub fn Bands.positions(self, band: Size) -> List<Size> {
  var positions = List<Size>()
  for number, section in @sections {
    for offset in section.offsets[section.starts[band]..section.starts[band + 1]] {
      positions.push(number * section_size + Int(offset))
    }
  }

  positions
}
