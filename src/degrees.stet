// The different degrees of harm that some scenarios do, in tiles, and the scenarios in each tile.
import ./money { whole }
import ./tiles { tile_size }

const word_count = whole / 64 + 1

// `harms` has each scenario's harm, and `sort_out` fills in the rest. The degrees are numbered from
// the least up. No harm has the last number of tile 0, which holds nothing else.
pub type Degrees {
  pub harms: List<u16> = [],
  is_done: [u64; word_count] = [0; word_count],       // a bit for each degree
  first_number: [u16; word_count] = [0; word_count],  // for each word of those bits
  by_number: List<u16> = [],
  last_scenario: List<i32> = [],  // for each tile, or -1
  links: List<Link> = [],         // for each scenario
}

// `previous` is the scenario before this one in its tile, or -1.
data Link { number: u16 = 0, previous: i32 = -1 }

pub fn Degrees.new() -> Degrees { Degrees {} }

// The number of the least degree that's `harm` or more. That may be one past the last.
pub inline fn Degrees.number_of(self, harm: u16) -> Size {
  lesser = @is_done[harm / 64] & ((u64(1) << Int(harm % 64)) - 1)
  Int(@first_number[harm / 64]) + lesser.count_ones()
}

pub simd fn Degrees.sort_out(edit self) {
  @is_done = [0; word_count]
  @is_done[0] = 1
  for harm in @harms { @is_done[harm / 64] |= u64(1) << Int(harm % 64) }

  var count = tile_size - 1
  for i, word in @is_done {
    @first_number[i] = u16(count)
    count += word.count_ones()
  }

  @last_scenario.clear()
  @last_scenario.grow_by(count.ceil_div(tile_size), -1)
  @by_number.grow_to(@last_scenario.size * tile_size, 0)
  @links.grow_to(@harms.size, Link {})
  for scenario, harm in @harms {
    number = @number_of(harm)
    @by_number[number] = harm
    previous = replace(edit @last_scenario[number / tile_size], i32(scenario))
    @links[scenario] = Link { number: u16(number), previous }
  }
}

pub fn Degrees.tile_count(self) -> Size { @last_scenario.size }

// The last tile's spare lanes may have any degree.
pub fn Degrees.in_tile(self, tile: Size) -> [u16] { @by_number.chunk(tile, tile_size) }

// Passes on each scenario in the tile, and the number of its degree.
pub inline fn Degrees.each_scenario(self, tile: Size, visit: fn(Size, Size)) {
  var scenario = @last_scenario[tile]
  while scenario >= 0 {
    link = @links[scenario]
    visit(Int(scenario), Int(link.number))
    scenario = link.previous
  }
}
