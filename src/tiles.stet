// Settles works at several degrees of harm side by side, one in each vector lane. settling.stet is
// the plain version of this. A degree of harm is in hundredths of a percent.
//
// The lanes are floats, and a float near `anchor` has no room for a fraction. So adding an amount
// to one rounds that amount to the nearest centime, and `down` or `up` makes that the floor or the
// ceiling. An exact amount is a multiple of 0.0001 and at most 2e11, so the nudge leaves it at
// least 0.00005 from a tie. The error in a share adds less than 0.000012, and each of at most two
// roundings less than 0.000016, which can't carry it past one.
import ./floats { greater, lesser, per_whole, to_whole_number }
import ./inventory { Packed }
import ./money { whole }
import ./settling { is_least_write_off }
import ./vector { Block, block_size }

pub const tile_size = 32

// The sums of this many of the dearest works stay near the anchor.
pub const max_works = 2048

// 1.5 * 2^52
pub const anchor = 6_755_399_441_055_744.0

// From 2^52 up to 2^53, the floats are just the whole numbers.
expect anchor + F64(max_works * money.max_work_amount.units) < F64(1 << 53)

const down = -0.49995
const up = 0.49995

pub type Lanes = [F64; tile_size]

// A work's terms, in centimes.
pub type TileTerms {
  full_restoration: F64,
  pub readonly agreed_value: F64,
  write_off_share: F64,  // just under `write_off_harm`, as a share of 1
  insured_share: F64,
  claim_at_no_loss: F64,  // negative, if there's a deductible
  limit: F64,
  pub readonly write_off_harm: u16,  // the least that writes it off
  pub row: u16 = 0,
  pub first_cut: u32 = 0,  // for cohorts.stet
}

pub simd fn add_terms(edit terms: List<TileTerms>, works: [Packed]) {
  // A harm writes a work off exactly when it's the work's `write_off_harm` or more.
  claim terms.size == old terms.size + works.size
  claim every i, work in works {
    is_least_write_off(terms[old terms.size + i].write_off_harm, work.work())
  }

  spec first = terms.size
  var block = Block(), harms = [0.0; block_size], shares = [0.0; block_size]
  for number in 0..works.size.ceil_div(block_size) {
    invariant terms.size == first + min(number * block_size, works.size)

    some_works = works[number * block_size..].first_items(block_size)
    block.load(some_works)
    block.find_write_off_harms(some_works.size, edit harms)
    for slot in 0..block_size {
      shares[slot] = (F64(whole) - block.terms(slot).owner_percent) / F64(whole)
    }

    for slot in 0..some_works.size {
      invariant every i in 0..terms.size - first {
        is_least_write_off(terms[first + i].write_off_harm, works[i].work())
      }

      terms.push(TileTerms {
        full_restoration: block.terms(slot).full_restoration,
        agreed_value: block.terms(slot).agreed_value,
        write_off_share: (harms[slot] - 0.5) * (1.0 / F64(whole)),
        insured_share: shares[slot],
        claim_at_no_loss: (-block.terms(slot).deductible).mul_add(shares[slot], up),
        limit: block.terms(slot).limit,
        write_off_harm: u16(to_whole_number(harms[slot])),
      })
    }
  }
}

// The totals at each degree of harm. The first two are of the works that aren't written off.
pub data Tile {
  restorations: Lanes = [0.0; tile_size],
  lost_values: Lanes = [0.0; tile_size],
  claims: Lanes = [0.0; tile_size],
}

// After each work, it writes the claims so far, plus the anchor, in that work's row of `running`.
pub simd fn settle(works: [TileTerms], harms: [u16], edit running: [Lanes], edit tile: Tile) {
  require works.size <= max_works, harms.size == tile_size

  var shares: Lanes = [0.0; tile_size], squares: Lanes = [0.0; tile_size]
  for k in 0..tile_size {
    harm = F64(harms[k])
    shares[k] = harm / F64(whole)
    squares[k] = per_whole(harm * harm) / F64(whole)
  }

  var restorations: Lanes = [anchor; tile_size], damages: Lanes = [anchor; tile_size]
  var claims: Lanes = [anchor; tile_size]
  for work in works {
    for k in 0..tile_size {
      is_restored = shares[k] < work.write_off_share
      restoration = work.full_restoration.mul_add(shares[k], down)
      lost_value = work.agreed_value.mul_add(squares[k], down)
      restorations[k] = if is_restored { restorations[k] + restoration } else { restorations[k] }
      sum = if is_restored { (damages[k] + restoration) + lost_value } else { damages[k] }
      loss = if is_restored { sum - damages[k] } else { work.agreed_value }
      damages[k] = sum

      covered = greater(loss.mul_add(work.insured_share, work.claim_at_no_loss), 0.0)
      claims[k] += lesser(covered, work.limit)
    }

    for k in 0..tile_size { running[work.row][k] = claims[k] }
  }

  for k in 0..tile_size {
    tile.restorations[k] = restorations[k] - anchor
    tile.lost_values[k] = damages[k] - restorations[k]
    tile.claims[k] = claims[k] - anchor
  }
}
