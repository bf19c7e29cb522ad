// Adds up what every scenario does to a cohort, which is some of the works of one band.
//
// A scenario harms all of a cohort equally, unless its water is near their shelves, and many
// scenarios do the same harm. So the works are settled once for each degree of harm, and not for
// each scenario.
import ./degrees { Degrees }
import ./exposure { Exposure }
import ./floats { to_francs, to_whole_number }
import ./inventory { Packed }
import ./distinct_scenarios { DistinctScenarios }
import ./outcome { Totals }
import ./tiles { Lanes, TileTerms, anchor, tile_size }
import ./works { max_height_cm }

// The places in the file before which the claims have to be added up. Those that scenario n needs
// are `wanted[n * per_scenario..]`, as numbers in the order of their positions.
pub type Cuts {
  pub readonly per_scenario: Size,
  wanted: List<u32>,
  count: Size,
  stretches: List<Stretch>,
}

// Which of 64 positions are cuts, and how many cuts come before them.
data Stretch { is_cut: u64 = 0, cuts_before: Size = 0 }

// A scenario that needs fewer than `per_scenario` gets the first cut for the others.
pub fn Cuts.new(work_count: Size, per_scenario: Size, positions_by_scenario: [List<Size>]) -> Cuts {
  var stretches = List.filled(work_count / 64 + 1, Stretch {}), count: Size = 0
  for positions in positions_by_scenario {
    for position in positions { stretches[position / 64].is_cut |= u64(1) << (position % 64) }
  }

  for edit stretch in stretches {
    stretch.cuts_before = count
    count += stretch.is_cut.count_ones()
  }

  var cuts = Cuts {
    per_scenario,
    wanted: List.filled(positions_by_scenario.size * per_scenario, 0),
    count,
    stretches,
  }

  for scenario, positions in positions_by_scenario {
    for k, position in positions {
      cuts.wanted[scenario * per_scenario + k] = cuts.up_to(position) - 1
    }
  }

  cuts
}

// The number of the first cut that has this position before it.
inline fn Cuts.up_to(self, position: Size) -> u32 {
  stretch = @stretches[position / 64]
  u32(stretch.cuts_before + (stretch.is_cut <<% (63 - position % 64)).count_ones())
}

// One scenario's totals. The amounts are in centimes.
type Sums = [F64; sum_count]
type Sum = damaged_count | written_off_count | restoration | lost_value | write_offs | claims

const sum_count = Sum.all.size

// Each scenario's totals, and the claims before each of its cuts. They're exact below 2^53
// centimes.
pub type Books { sums: List<Sums>, pub readonly claims_before: List<F64> }

pub fn Books.new(distinct: DistinctScenarios, cuts: Cuts) -> Books {
  Books {
    sums: List.filled(distinct.size(), [0.0; sum_count]),
    claims_before: List.filled(cuts.wanted.size, 0.0),
  }
}

pub fn Books.add(edit self, other: Books) {
  for scenario, sums in other.sums {
    for k, sum in sums { @sums[scenario][k] += sum }
  }

  for i, claims in other.claims_before { @claims_before[i] += claims }
}

pub fn Books.totals(self, scenario: Size) -> Totals {
  sums = @sums[scenario]
  Totals {
    damaged_count: to_whole_number(sums[Int(Sum.damaged_count)]),
    written_off_count: to_whole_number(sums[Int(Sum.written_off_count)]),
    restoration: to_francs(sums[Int(Sum.restoration)]),
    lost_value: to_francs(sums[Int(Sum.lost_value)]),
    write_offs: to_francs(sums[Int(Sum.write_offs)]),
    claims: to_francs(sums[Int(Sum.claims)]),
  }
}

data WriteOffs { count: F64 = 0.0, value: F64 = 0.0 }

// Space for settling one cohort at some scenarios' degrees of harm.
type Desk {
  degrees: Degrees = Degrees(),
  write_offs: List<WriteOffs> = [],  // at each degree, by its number
  row_of_cut: List<u16> = [],        // the row of the last work before each cut
  running: List<Lanes> = [[anchor; tile_size]],
}

inline fn Desk.count_write_offs(edit self, cohort: [TileTerms]) {
  @write_offs.clear()
  @write_offs.grow_by(@degrees.tile_count() * tile_size + 1, WriteOffs {})
  for work in cohort {
    edit first = @write_offs[@degrees.number_of(work.write_off_harm)]
    first.count += 1.0
    first.value += work.agreed_value
  }

  var so_far = WriteOffs {}
  for edit at_degree in @write_offs {
    so_far = WriteOffs {
      count: so_far.count + at_degree.count,
      value: so_far.value + at_degree.value,
    }

    at_degree = so_far
  }
}

// Works with no cut between them share a row. Row 0 has no claims.
inline fn Desk.number_rows(edit self, edit cohort: [TileTerms], cuts: Cuts) {
  @row_of_cut.clear()
  @row_of_cut.grow_by(cuts.count + 1, 0)
  var row: u16 = 0, previous = -1
  for edit work in cohort {
    row += u16(Int(work.first_cut != previous))
    (work.row, @row_of_cut[work.first_cut], previous) = (row, row, work.first_cut)
  }

  @running.grow_to(Int(row) + 1, [0.0; tile_size])
  var latest: u16 = 0
  for edit cut_row in @row_of_cut {
    latest = max(latest, cut_row)
    cut_row = latest
  }
}

// Adds the cohort to the books of the scenarios from `first_scenario` on, whose harms are in
// `degrees`.
simd fn Desk.add_to(
  edit self,
  edit books: Books,
  edit cohort: [TileTerms],
  cuts: Cuts,
  first_scenario: Size,
) {
  @degrees.sort_out()
  if @degrees.tile_count() == 1 { return }
  @count_write_offs(cohort)
  @number_rows(edit cohort, cuts)
  var settled = tiles.Tile {}
  for tile in 1..@degrees.tile_count() {
    tiles.settle(cohort, @degrees.in_tile(tile), edit @running, edit settled)
    (row_of_cut, running) = (@row_of_cut[..], @running[..])
    @degrees.each_scenario(tile, (later, number) => {
      (scenario, lane, write_offs) =
        (first_scenario + later, number % tile_size, @write_offs[number])
      edit sums = books.sums[scenario]
      sums[Int(Sum.damaged_count)] += F64(cohort.size)
      sums[Int(Sum.written_off_count)] += write_offs.count
      sums[Int(Sum.restoration)] += settled.restorations[lane]
      sums[Int(Sum.lost_value)] += settled.lost_values[lane]
      sums[Int(Sum.write_offs)] += write_offs.value
      sums[Int(Sum.claims)] += settled.claims[lane]

      edit claims_before = books.claims_before.chunk(scenario, cuts.per_scenario)
      for k, cut in cuts.wanted.chunk(scenario, cuts.per_scenario) {
        claims_before[k] += running[row_of_cut[cut]][lane] - anchor
      }
    })
  }
}

// Space that's used again for one cohort after another.
pub type Bench {
  desk: Desk = Desk {},
  packed: List<Packed> = [],
  cohort: List<TileTerms> = [],
  shelves: List<List<TileTerms>> = [],
}

pub fn Bench.new() -> Bench { Bench {} }

// The works at these positions have to be in one band, and in order.
pub fn Bench.add_to(
  edit self,
  edit books: Books,
  works: [Packed],
  positions: [Size],
  distinct: DistinctScenarios,
  cuts: Cuts,
) {
  require 0 < positions.size <= tiles.max_works

  @packed.clear()
  for position in positions {
    @packed.push(works[position])
    cuts.stretches.prefetch(position / 64)
  }

  @cohort.clear()
  tiles.add_terms(edit @cohort, @packed)
  var lowest = max_height_cm, highest = 0
  for i, work in @packed {
    (lowest, highest) = (min(lowest, work.shelf_cm()), max(highest, work.shelf_cm()))
    @cohort[i].first_cut = cuts.up_to(positions[i])
  }

  // The scenarios whose water is deeper over some of these shelves than others are left for later.
  exposure = Exposure(@packed[0])
  (from, to) = distinct.with_water_between(lowest, highest)
  distinct.find_harms(exposure, 0, distinct.size(), edit @desk.degrees.harms)
  @desk.degrees.harms[from..to].fill(0)
  @desk.add_to(edit books, edit @cohort, cuts, 0)
  if from == to { return }

  @shelves.grow_to(highest - lowest + 1, [])
  for i, work in @packed { @shelves[work.shelf_cm() - lowest].push(@cohort[i]) }
  for height, edit shelf in @shelves {
    if shelf.is_empty() { continue }
    on_shelf = Exposure { ..exposure, shelf_cm: F64(lowest + height) }
    distinct.find_harms(on_shelf, from, to, edit @desk.degrees.harms)
    @desk.add_to(edit books, edit shelf, cuts, from)
    shelf.clear()
  }
}
