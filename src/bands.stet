// Sorts the works into bands. The works of a band have the same material and packing, and shelves
// so close together that a fire harms them equally. So does water, unless it's near those shelves.
import parallel
import ./damage
import ./grouping { Groups }
import ./inventory { Packed }
import ./works { Height, Packing, Work, max_height_cm }

// Where a fire's reach no longer grows, a level of shelves is this tall.
const upper_level_cm = 25

const kind_count = inventory.kinds.size

// The works are sorted a section of the file at a time.
const section_size = grouping.max_items

// Numbers the bands from 0 up to `band_count`.
pub type Levels { level_of_shelf: List<u16>, pub readonly band_count: Size }
  claim @level_of_shelf.size == max_height_cm + 1, @band_count <= u32.max_value()
  claim every level in @level_of_shelf { (level + 1) * kind_count <= @band_count }
  claim share_reaches(@level_of_shelf)

// A fire reaches all the shelves of a level equally.
spec fn share_reaches(levels: [u16]) -> Bool {
  levels.size <= max_height_cm + 1 and every high in 0..levels.size {
    every low in 0..levels.size {
      if levels[low] == levels[high] { damage.fire_reach(low) == damage.fire_reach(high) }
    }
  }
}

// The shelves that no water reaches are one level, as far as the fire's reach allows.
pub fn Levels.new(highest_water_cm: Height) -> Levels {
  var level_of_shelf: List<u16> = [0], level: u16 = 0, bottom = 0
  for shelf in 1..max_height_cm + 1 {
    invariant level_of_shelf.size == shelf,
      0 <= bottom < shelf,
      level < shelf,
      level_of_shelf[bottom] == level

    if damage.fire_reach(shelf) != damage.fire_reach(bottom)
        or (shelf - bottom == upper_level_cm and bottom < highest_water_cm) {
      (level, bottom) = (level + 1, shelf)
    }

    level_of_shelf.push(level)
  }

  Levels { level_of_shelf, band_count: (Int(level) + 1) * kind_count }
}

pub spec fn Levels.band_for(self, work: Work) -> Int {
  claim 0 <= result < @band_count

  @level_of_shelf[work.shelf_cm] * kind_count
    + Int(work.material) * Packing.all.size
    + Int(work.packing)
}

pub inline fn Levels.band_of(self, work: Packed) -> Size {
  claim result < @band_count, result == @band_for(work.work())

  Int(@level_of_shelf[work.shelf_cm()]) * kind_count + work.kind()
}

// The works of a band have the same material and packing, and a fire reaches them equally.
pub proof fn band_shares_a_fire(levels: Levels, first: Work, second: Work) {
  require levels.band_for(first) == levels.band_for(second)

  claim damage.share_a_fire(first, second)
}

// The band of each work in a section.
spec fn bands_in(works: [Packed], levels: Levels, number: Int) -> [u32] {
  require 0 <= number * section_size <= works.size

  works[number * section_size..min((number + 1) * section_size, works.size)].map(
    work => u32(levels.band_of(work))
  )
}

pub type Bands {
  pub readonly levels: Levels,
  sections: List<Groups>,
  pub readonly works: ProofOnly<List<Packed>>,
}
  claim @sections.size == @works.size.ceil_div(section_size)
  claim every number, section in @sections { section.keys == bands_in(@works, @levels, number) }

pub fn Bands.new(works: [Packed], take levels: Levels) -> Bands {
  claim result.works == works

  sections = parallel.filled_by(works.size.ceil_div(section_size), number => {
    section = works[number * section_size..min((number + 1) * section_size, works.size)]
    Groups(section.map(work => u32(levels.band_of(work))), levels.band_count)
  })

  Bands { levels, sections, works: proof_only(works) }
}

// They're the positions before `end` of the band's works, each once and in the file's order.
pub spec fn Bands.has_at(self, band: Int, positions: [Size], end: Int) -> Bool {
  end <= @works.size
    and (every position in positions {
      position < end and @levels.band_of(@works[position]) == band
    })
    and (every position in 0..end {
      if @levels.band_of(@works[position]) == band { positions.has(position) }
    })
    and every j in 0..positions.size {
      every i in 0..j { positions[i] < positions[j] }
    }
}

pub fn Bands.positions(self, band: Size) -> List<Size> {
  claim @has_at(band, result, @works.size)

  var positions = List<Size>()
  for number, section in @sections {
    invariant @has_at(band, positions, min(number * section_size, @works.size))

    spec earlier = positions
    offsets = section.of(band)
    for k, offset in offsets {
      invariant positions.size == earlier.size + k, positions[..earlier.size] == earlier
      invariant every done in 0..k {
        positions[earlier.size + done] == number * section_size + offsets[done]
      }

      positions.push(number * section_size + Int(offset))
    }

    spec (start, end) = (number * section_size, min((number + 1) * section_size, @works.size))
    prove section.keys.size == end - start
    prove every position in start..end {
      section.keys[position - start] == @levels.band_of(@works[position])
    }

    prove every position in start..end {
      if @levels.band_of(@works[position]) == band { positions.has(position) }
    } by {
      if offsets.find_where(offset => offset == position - start) is some(k) {
        prove positions[earlier.size + k] == position
      }
    }
  }

  positions
}
