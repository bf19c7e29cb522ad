// Settles works at several degrees of harm side by side, one in each vector lane. policy.stet is
// the plain version of this.
//
// The lanes are floats, and a float near `anchor` has no room for a fraction. So adding an amount
// to one rounds that amount to the nearest centime, and `down` or `up` makes that the floor or the
// ceiling. An exact amount is a multiple of 0.0001 and at most 2e11, so the nudge leaves it at
// least 0.00005 from a tie. The error in a share adds less than 0.000012, and the product's
// rounding less than 0.000016, which can't carry it past one.
import ./damage
import ./money { whole }
import ./outcome { Totals }
import ./vector
import ./works { Work }

pub const tile_size = 16

// The sums of this many of the dearest works stay near the anchor, and fit in a `tally`.
pub const max_works = 2048

// 1.5 * 2^52
pub const anchor = 6_755_399_441_055_744.0
const down = -0.49995
const up = 0.49995

pub type Lanes = [F64; tile_size]

// A work's terms, in centimes.
pub type Terms {
  full_restoration: F64,
  agreed_value: F64,
  start: F64,         // the anchor, less the deductible
  threshold: F64,     // `start` plus the least damage that writes it off
  total_excess: F64,  // the agreed value, less the deductible
  insured_share: F64,
  limit: F64,
  tally: Int,  // the agreed value and a count of 1, so that one addition sums both
}

const tally_unit = 2 * max_works

pub inline fn Terms.new(work: Work) -> Terms {
  value = work.agreed_value.units
  deductible = F64(min(work.deductible.units, value))
  Terms {
    full_restoration: F64(damage.full_restoration(work).units),
    agreed_value: F64(value),
    start: anchor - deductible,
    threshold: anchor - deductible + F64((value * work.write_off_percent.units).ceil_div(whole)),
    total_excess: F64(value) - deductible,
    insured_share: F64(whole - work.owner_percent.units) / F64(whole),
    limit: F64((work.limit else work.agreed_value).units),
    tally: value * tally_unit + 1,
  }
}

// The totals at one degree of harm, in centimes. It's the size of a vector.
pub type Sums = [F64; 8]
pub type Sum = damaged_count | written_off_count | restoration | lost_value | write_offs | claims

// Gives the totals at each degree of harm, which is in hundredths of a percent and isn't 0. After
// each work, it writes the claims so far, plus the anchor, in that work's row of `running`.
pub simd fn settle(
  works: [Terms],
  rows: [u16],
  harms: [u16],
  edit running: [Lanes],
  edit sums: [Sums; tile_size],
) {
  require works.size <= max_works, rows.size == works.size, harms.size == tile_size

  var shares: Lanes = [0.0; tile_size], squares: Lanes = [0.0; tile_size]
  for k in 0..tile_size {
    harm = F64(harms[k])
    shares[k] = harm / F64(whole)
    squares[k] = (harm * harm / F64(whole)).floor() / F64(whole)
  }

  var restorations: Lanes = [anchor; tile_size], lost_values: Lanes = [anchor; tile_size]
  var claims: Lanes = [anchor; tile_size], tallies = [0; tile_size]
  for i, work in works {
    for k in 0..tile_size {
      restoration = work.full_restoration.mul_add(shares[k], down)
      lost_value = work.agreed_value.mul_add(squares[k], down)
      reached = (work.start + restoration) + lost_value
      is_restored = reached < work.threshold
      restorations[k] = if is_restored { restorations[k] + restoration } else { restorations[k] }
      lost_values[k] = if is_restored { lost_values[k] + lost_value } else { lost_values[k] }
      tallies[k] = if is_restored { tallies[k] } else { tallies[k] +% work.tally }

      excess = if is_restored { reached - anchor } else { work.total_excess }
      covered = vector.greater(excess.mul_add(work.insured_share, up), 0.0)
      claims[k] += vector.lesser(covered, work.limit)
    }

    running[rows[i]] = claims
  }

  for k in 0..tile_size {
    sums[k][Int(Sum.damaged_count)] = F64(works.size)
    sums[k][Int(Sum.written_off_count)] = F64(tallies[k] % tally_unit)
    sums[k][Int(Sum.restoration)] = restorations[k] - anchor
    sums[k][Int(Sum.lost_value)] = lost_values[k] - anchor
    sums[k][Int(Sum.write_offs)] = F64(tallies[k] / tally_unit)
    sums[k][Int(Sum.claims)] = claims[k] - anchor
  }
}

pub fn to_totals(sums: Sums) -> Totals {
  Totals {
    damaged_count: vector.to_whole_number(sums[Int(Sum.damaged_count)]),
    written_off_count: vector.to_whole_number(sums[Int(Sum.written_off_count)]),
    restoration: vector.to_francs(sums[Int(Sum.restoration)]),
    lost_value: vector.to_francs(sums[Int(Sum.lost_value)]),
    write_offs: vector.to_francs(sums[Int(Sum.write_offs)]),
    claims: vector.to_francs(sums[Int(Sum.claims)]),
  }
}
