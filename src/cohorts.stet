// Adds up what every night does to a cohort, which is some of the works of one band.
//
// A night harms all of a cohort equally, unless its water is near their shelves, and many nights do
// the same harm. So the works are settled once for each degree of harm, and not for each night.
import ./inventory { Packed }
import ./money { whole }
import ./nights { Nights }
import ./tiles { Lanes, Sums, Terms, anchor, tile_size }
import ./vector { Exposure }
import ./works { Height }

// The places in the file before which the claims have to be added up. Those that night n needs are
// `wanted[n * per_night..]`, as numbers in the order of their positions.
pub type Cuts {
  pub readonly per_night: Size,
  wanted: List<u32>,
  count: Size,
  stretches: List<Stretch>,
}

// Which of 64 positions are cuts, and how many cuts come before them.
data Stretch { is_cut: u64 = 0, cuts_before: Size = 0 }

// A night that needs fewer than `per_night` gets the first cut for the others.
pub fn Cuts.new(work_count: Size, per_night: Size, positions_by_night: [List<Size>]) -> Cuts {
  var stretches = List.filled(work_count / 64 + 1, Stretch {}), count: Size = 0
  for positions in positions_by_night {
    for position in positions { stretches[position / 64].is_cut |= u64(1) << (position % 64) }
  }

  for edit stretch in stretches {
    stretch.cuts_before = count
    count += stretch.is_cut.count_ones()
  }

  var cuts = Cuts {
    per_night,
    wanted: List.filled(positions_by_night.size * per_night, 0),
    count,
    stretches,
  }

  for night, positions in positions_by_night {
    for k, position in positions {
      cuts.wanted[night * per_night + k] = cuts.up_to(position) - 1
    }
  }

  cuts
}

// The number of the first cut that has this position before it.
inline fn Cuts.up_to(self, position: Size) -> u32 {
  stretch = @stretches[position / 64]
  u32(stretch.cuts_before + (stretch.is_cut <<% (63 - position % 64)).count_ones())
}

// Each night's totals, and the claims before each of its cuts. They're exact below 2^53 centimes.
pub data Books { sums: List<Sums>, claims_before: List<F64> }

pub fn Books.new(nights: Nights, cuts: Cuts) -> Books {
  Books {
    sums: List.filled(nights.size(), [0.0; 8]),
    claims_before: List.filled(cuts.wanted.size, 0.0),
  }
}

pub fn Books.add(edit self, other: Books) {
  for night, sums in other.sums {
    for k, sum in sums { @sums[night][k] += sum }
  }

  for i, claims in other.claims_before { @claims_before[i] += claims }
}

// Works in the file's order, each with the first cut that counts it.
type Cohort { terms: List<Terms> = [], first_cuts: List<u32> = [] }

// The different degrees of harm that some nights do, and the nights in each tile of them.
type Degrees {
  harms: List<u16> = [],       // for each night
  distinct: List<u16> = [],    // from the least, after a tile that stands for no harm
  numbers: List<u16> = [],     // each night's place in `distinct`
  last_night: List<i32> = [],  // for each tile, or -1
  previous: List<i32> = [],    // each night's previous one in its tile, or -1
}

const harm_words = whole / 64 + 1

simd fn Degrees.sort_out(edit self) {
  var is_done = [u64(0); harm_words], done_before = [0; harm_words], count = tile_size - 1
  is_done[0] = 1
  for harm in @harms { is_done[harm / 64] |= u64(1) << Int(harm % 64) }
  for i, word in is_done {
    done_before[i] = count
    count += word.count_ones()
  }

  tile_count = count.ceil_div(tile_size)
  reset(edit @distinct, tile_count * tile_size, whole)
  reset(edit @last_night, tile_count, -1)
  @numbers.grow_to(@harms.size, 0)
  @previous.grow_to(@harms.size, 0)
  for night, harm in @harms {
    lesser = is_done[harm / 64] & ((u64(1) << Int(harm % 64)) - 1)
    number = done_before[harm / 64] + lesser.count_ones()
    @distinct[number] = harm
    @numbers[night] = u16(number)
    @previous[night] = replace(edit @last_night[number / tile_size], i32(night))
  }
}

inline fn reset<T: Copy>(edit items: List<T>, size: Size, value: T) {
  from value

  items.clear()
  items.grow_by(size, value)
}

// Space that's used again for one cohort after another.
pub type Bench {
  band: Cohort = Cohort {},
  shelves: List<Cohort> = [],
  degrees: Degrees = Degrees {},
  rows: List<u16> = [],        // for each work, its row of `running`
  row_of_cut: List<u16> = [],  // the row of the last work before each cut
  running: List<Lanes> = [[anchor; tile_size]],
}

pub fn Bench.new() -> Bench { Bench {} }

// Works with no cut between them share a row. Row 0 has no claims.
fn number_rows(
  cohort: Cohort,
  cuts: Cuts,
  edit rows: List<u16>,
  edit row_of_cut: List<u16>,
) -> u16 {
  reset(edit row_of_cut, cuts.count + 1, 0)
  reset(edit rows, cohort.first_cuts.size, 0)
  var row: u16 = 0, previous = -1
  for i, cut in cohort.first_cuts {
    row += u16(Int(cut != previous))
    (rows[i], row_of_cut[cut], previous) = (row, row, cut)
  }

  var latest: u16 = 0
  for edit cut_row in row_of_cut {
    latest = max(latest, cut_row)
    cut_row = latest
  }

  row
}

// Adds the cohort to the books of the nights from `first_night` on, whose harms are in `degrees`.
simd fn add_cohort(
  edit books: Books,
  cohort: Cohort,
  cuts: Cuts,
  first_night: Size,
  edit degrees: Degrees,
  edit rows: List<u16>,
  edit row_of_cut: List<u16>,
  edit running: List<Lanes>,
) {
  degrees.sort_out()
  if degrees.last_night.size == 1 { return }
  last_row = number_rows(cohort, cuts, edit rows, edit row_of_cut)
  running.grow_to(Int(last_row) + 1, [0.0; tile_size])

  var sums: [Sums; tile_size] = [[0.0; 8]; tile_size]
  for tile in 1..degrees.last_night.size {
    tiles.settle(
      cohort.terms,
      rows,
      degrees.distinct.chunk(tile, tile_size),
      edit running,
      edit sums,
    )
    var next = degrees.last_night[tile]
    while next >= 0 {
      (night, lane) = (first_night + Int(next), Int(degrees.numbers[next] % tile_size))
      edit night_sums = books.sums[night]
      for k in 0..8 { night_sums[k] += sums[lane][k] }

      wanted = cuts.wanted.chunk(night, cuts.per_night)
      edit claims_before = books.claims_before.chunk(night, cuts.per_night)
      for k, cut in wanted { claims_before[k] += running[row_of_cut[cut]][lane] - anchor }
      next = degrees.previous[next]
    }
  }
}

// The works at these positions have to be in one band, and in order.
pub fn Bench.add_to(
  edit self,
  edit books: Books,
  works: [Packed],
  positions: [Size],
  nights: Nights,
  cuts: Cuts,
) {
  require 0 < positions.size <= tiles.max_works

  for position in positions { works.prefetch(position) }
  first = works[positions[0]].work()
  var lowest: Height = first.shelf_cm, highest: Height = first.shelf_cm
  @band.terms.clear()
  @band.first_cuts.clear()
  for position in positions {
    work = works[position].work()
    (lowest, highest) = (min(lowest, work.shelf_cm), max(highest, work.shelf_cm))
    @band.terms.push(Terms(work))
    @band.first_cuts.push(cuts.up_to(position))
  }

  // The nights whose water is deeper over some of these shelves than others are left for later.
  exposure = Exposure(works[positions[0]])
  (from, to) = nights.with_water_between(lowest, highest)
  nights.find_harms(exposure, 0, nights.size(), edit @degrees.harms)
  @degrees.harms[from..to].fill(0)
  add_cohort(edit books, @band, cuts, 0, edit @degrees, edit @rows, edit @row_of_cut, edit @running)
  if from == to { return }

  @shelves.grow_to(highest - lowest + 1, Cohort {})
  for i, position in positions {
    edit shelf = @shelves[works[position].shelf_cm() - lowest]
    shelf.terms.push(@band.terms[i])
    shelf.first_cuts.push(@band.first_cuts[i])
  }

  for height, edit shelf in @shelves {
    if shelf.terms.is_empty() { continue }
    nights.find_harms(
      Exposure { ..exposure, shelf_cm: F64(lowest + height) },
      from,
      to,
      edit @degrees.harms,
    )
    add_cohort(
      edit books,
      shelf,
      cuts,
      from,
      edit @degrees,
      edit @rows,
      edit @row_of_cut,
      edit @running,
    )
    shelf.terms.clear()
    shelf.first_cuts.clear()
  }
}
