// Settles works side by side, one in each vector lane. policy.stet is the plain version of this.
//
// The lanes are floats that hold whole numbers, such as centimes or hundredths of a percent.
import ./damage { Damage, Scenario }
import ./exposure { Exposure, Perils, fee_of }
import ./floats { greater, lesser, per_whole, to_francs, to_whole_number }
import ./inventory { Fields, Packed }
import ./money { Francs, whole }
import ./outcome { Totals }
import ./policy { Settlement }

// A block and its results fit in the fastest cache together.
pub const block_size = 256
const lanes = 8

type Column = [F64; block_size]
type Row = [F64; lanes]
pub type Slot = Int where 0 <= it < block_size

// Up to `block_size` works, with all that doesn't depend on the scenario worked out. No scenario
// harms a spare slot, and its threshold is never reached.
pub type Block {
  shelf_cm: Column = [0.0; block_size],
  harm_per_water_cm: Column = [0.0; block_size],
  harm_per_smoke_percent: Column = [0.0; block_size],
  harm_per_degree: Column = [0.0; block_size],
  tolerated_heat: Column = [0.0; block_size],
  pub readonly agreed_value: Column = [0.0; block_size],
  pub readonly full_restoration: Column = [0.0; block_size],
  threshold: Column = [1.0; block_size],
  pub readonly deductible: Column = [0.0; block_size],
  pub readonly owner_percent: Column = [0.0; block_size],
  pub readonly limit: Column = [0.0; block_size],
}

// The amounts for each slot of a block, in one scenario.
pub type Results {
  harm: Column = [0.0; block_size],
  restoration: Column = [0.0; block_size],
  lost_value: Column = [0.0; block_size],
  is_written_off: Column = [0.0; block_size],  // 1 or 0
  loss: Column = [0.0; block_size],
  claim_amount: Column = [0.0; block_size],
}

pub data BlockSummary { totals: Totals, largest_claim: Francs }

pub fn Block.new() -> Block { Block {} }

pub fn Block.of(works: [Packed]) -> Block {
  var block = Block()
  block.load(works)
  block
}

pub simd fn Block.load(edit self, works: [Packed]) {
  require works.size <= block_size

  if works.size < block_size { self = Block {} }
  var firsts = [u64(0); block_size], seconds = [u64(0); block_size], thirds = [u64(0); block_size]
  for slot, work in works {
    (fields, exposure) = (work.fields(), Exposure(work))
    (firsts[slot], seconds[slot], thirds[slot]) = (fields.first, fields.second, fields.third)
    @shelf_cm[slot] = exposure.shelf_cm
    @harm_per_water_cm[slot] = exposure.per_water_cm
    @harm_per_smoke_percent[slot] = exposure.per_smoke_percent
    @harm_per_degree[slot] = exposure.per_degree
    @tolerated_heat[slot] = exposure.tolerated_heat
    @full_restoration[slot] = fee_of(work)
  }

  for slot in 0..block_size {
    fields = Fields { first: firsts[slot], second: seconds[slot], third: thirds[slot] }
    value = F64(fields.agreed_value().units)
    @agreed_value[slot] = value
    @full_restoration[slot] += per_whole(value * F64(damage.care_percent.units))

    // Damage is in whole centimes, so it reaches the threshold just when it reaches this.
    rounded_up = per_whole(value.mul_add(F64(fields.write_off_hundredths()), F64(whole - 1)))
    @threshold[slot] = greater(rounded_up, 1.0)
    @deductible[slot] = F64(fields.deductible().units)
    @limit[slot] = F64(fields.limit().units)
    @owner_percent[slot] = F64(fields.owner_hundredths())
  }
}

pub fn Results.new() -> Results { Results {} }

inline fn row_sum(row: Row) -> F64 {
  ((row[0] + row[4]) + (row[2] + row[6])) + ((row[1] + row[5]) + (row[3] + row[7]))
}

inline fn Block.find_harm(self, scenario: Scenario, edit results: Results) {
  perils = Perils(scenario)
  for slot in 0..block_size {
    exposure = Exposure {
      shelf_cm: @shelf_cm[slot],
      per_water_cm: @harm_per_water_cm[slot],
      per_smoke_percent: @harm_per_smoke_percent[slot],
      per_degree: @harm_per_degree[slot],
      tolerated_heat: @tolerated_heat[slot],
    }

    results.harm[slot] = exposure.harm(perils)
  }
}

// The restoration and the lost value.
inline fn Block.damage(self, slot: Slot, harm: F64) -> (F64, F64) {
  (
    per_whole(@full_restoration[slot] * harm),
    per_whole(@agreed_value[slot] * per_whole(harm * harm)),
  )
}

// Finds the least harm that writes off each of the first `count` works, by a binary search.
pub inline fn Block.find_write_off_harms(self, count: Size, edit harms: Column) {
  require count <= block_size

  // A work is always written off at 100%. Each step keeps the lower harm, if that's still enough.
  harms = [F64(whole); block_size]
  for bit in reverse 0..whole.bit_width() {
    step = F64(1 << bit)
    for slot in 0..count.round_up(lanes) {
      harm = greater(harms[slot] - step, 0.0)
      (restoration, lost_value) = @damage(slot, harm)
      harms[slot] = if restoration + lost_value >= @threshold[slot] { harm } else { harms[slot] }
    }
  }
}

inline fn Block.find_losses(self, edit results: Results) {
  for slot in 0..block_size {
    (restoration, lost_value) = @damage(slot, results.harm[slot])
    is_written_off = restoration + lost_value >= @threshold[slot]
    results.restoration[slot] = restoration
    results.lost_value[slot] = lost_value
    results.is_written_off[slot] = if is_written_off { 1.0 } else { 0.0 }
    results.loss[slot] = if is_written_off { @agreed_value[slot] } else { restoration + lost_value }
  }
}

inline fn Block.find_claims(self, edit results: Results) {
  for slot in 0..block_size {
    excess = greater(results.loss[slot] - @deductible[slot], 0.0)
    covered = excess - per_whole(excess * @owner_percent[slot])
    results.claim_amount[slot] = lesser(covered, @limit[slot])
  }
}

inline fn Results.summarize(self) -> BlockSummary {
  var damaged: Row = [0.0; lanes], written_off: Row = [0.0; lanes]
  var restorations: Row = [0.0; lanes], lost_values: Row = [0.0; lanes]
  var write_offs: Row = [0.0; lanes], claims: Row = [0.0; lanes], largest: Row = [0.0; lanes]
  for row in 0..block_size / lanes {
    for lane in 0..lanes {
      slot = row * lanes + lane
      is_restored = 1.0 - @is_written_off[slot]
      damaged[lane] += lesser(@loss[slot], 1.0)
      written_off[lane] += @is_written_off[slot]
      restorations[lane] = is_restored.mul_add(@restoration[slot], restorations[lane])
      lost_values[lane] = is_restored.mul_add(@lost_value[slot], lost_values[lane])
      write_offs[lane] = @is_written_off[slot].mul_add(@loss[slot], write_offs[lane])
      claims[lane] += @claim_amount[slot]
      largest[lane] = greater(largest[lane], @claim_amount[slot])
    }
  }

  var largest_claim = 0.0
  for lane in 0..lanes { largest_claim = greater(largest_claim, largest[lane]) }
  totals = Totals {
    damaged_count: to_whole_number(row_sum(damaged)),
    written_off_count: to_whole_number(row_sum(written_off)),
    restoration: to_francs(row_sum(restorations)),
    lost_value: to_francs(row_sum(lost_values)),
    write_offs: to_francs(row_sum(write_offs)),
    claims: to_francs(row_sum(claims)),
  }

  BlockSummary { totals, largest_claim: to_francs(largest_claim) }
}

// The stages are separate loops because in one loop, each step would wait for the one before it.
pub simd fn Block.settle(self, scenario: Scenario, edit results: Results) -> BlockSummary {
  @find_harm(scenario, edit results)
  @find_losses(edit results)
  @find_claims(edit results)
  results.summarize()
}

pub fn Results.claim_at(self, slot: Slot) -> Francs { to_francs(@claim_amount[slot]) }

pub fn Results.settlement_at(self, slot: Slot) -> Settlement {
  Settlement {
    damage: Damage {
      restoration: to_francs(@restoration[slot]),
      lost_value: to_francs(@lost_value[slot]),
    },
    is_written_off: @is_written_off[slot] == 1.0,
    loss: to_francs(@loss[slot]),
    claim_amount: @claim_at(slot),
  }
}
