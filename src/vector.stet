// Settles works side by side, one in each vector lane. settling.stet is the plain version of this.
//
// The lanes are floats that hold whole numbers, such as centimes or hundredths of a percent.
import ./damage { Damage, Scenario, TransportRate }
import ./exposure { Exposure, Perils, fee_of }
import ./floats { holds, lesser, to_francs }
import ./inventory { Fields, Packed, settle_packed }
import ./lane { Amounts, LaneTerms }
import ./lane_sums { Maximum, Sum, lanes }
import ./money { Amount, Francs, whole }
import ./outcome { Totals }
import ./settling { Settlement, transport_of }

// A block and its results fit in the fastest cache together.
pub const block_size = 256

type Column = [F64; block_size]
pub type Slot = Int where 0 <= it < block_size

// Each slot's exposure and terms.
type Columns {
  shelf_cm: Column = [0.0; block_size],
  harm_per_water_cm: Column = [0.0; block_size],
  harm_per_smoke_percent: Column = [0.0; block_size],
  harm_per_degree: Column = [0.0; block_size],
  tolerated_heat: Column = [0.0; block_size],
  agreed_value: Column = [0.0; block_size],
  full_restoration: Column = [0.0; block_size],
  threshold: Column = [1.0; block_size],
  deductible: Column = [0.0; block_size],
  owner_percent: Column = [0.0; block_size],
  limit: Column = [0.0; block_size],
}

spec fn Columns.hold(self, works: [Packed]) -> Bool {
  works.size <= block_size
    and (every slot, work in works {
      @exposure(slot).is_of(work.work()) and @terms(slot).are_of(work.work())
    })
    and every slot in works.size..block_size {
      @exposure(slot).is_zero() and @terms(slot).are_spare()
    }
}

// Up to `block_size` works, with all that doesn't depend on the scenario worked out. No scenario
// harms a spare slot, and its threshold is never reached.
pub type Block {
  columns: Columns = Columns {},
  pub readonly works: ProofOnly<List<Packed>> = proof_only([]),
}
  claim @columns.hold(@works)

inline fn Columns.terms(self, slot: Slot) -> LaneTerms {
  LaneTerms {
    agreed_value: @agreed_value[slot],
    full_restoration: @full_restoration[slot],
    threshold: @threshold[slot],
    deductible: @deductible[slot],
    owner_percent: @owner_percent[slot],
    limit: @limit[slot],
  }
}

inline fn Columns.exposure(self, slot: Slot) -> Exposure {
  Exposure {
    shelf_cm: @shelf_cm[slot],
    per_water_cm: @harm_per_water_cm[slot],
    per_smoke_percent: @harm_per_smoke_percent[slot],
    per_degree: @harm_per_degree[slot],
    tolerated_heat: @tolerated_heat[slot],
  }
}

// The amounts for each slot of a block, in one scenario.
pub type Results {
  harm: Column = [0.0; block_size],
  restoration: Column = [0.0; block_size],
  lost_value: Column = [0.0; block_size],
  is_written_off: Column = [0.0; block_size],  // 1 or 0
  loss: Column = [0.0; block_size],
  claim_amount: Column = [0.0; block_size],
}

// They're these settlements, and then nothing in each spare slot.
pub spec fn Results.are(self, settled: [Settlement]) -> Bool {
  settled.size <= block_size and every slot in 0..block_size {
    @slot_is(slot, if slot < settled.size { settled[slot] } else { lane.untouched })
  }
}

pub spec fn Results.slot_is(self, slot: Slot, settled: Settlement) -> Bool {
  @amounts(slot).are(settled) and holds(@claim_amount[slot], settled.claim_amount.units)
}

inline fn Results.amounts(self, slot: Slot) -> Amounts {
  Amounts {
    restoration: @restoration[slot],
    lost_value: @lost_value[slot],
    is_written_off: @is_written_off[slot],
    loss: @loss[slot],
  }
}

pub data BlockSummary { totals: Totals, largest_claim: Francs }

pub fn Block.new() -> Block { Block {} }

pub fn Block.of(works: [Packed]) -> Block {
  claim result.works == works

  var block = Block()
  block.load(works)
  block
}

pub inline fn Block.load(edit self, works: [Packed]) {
  require works.size <= block_size

  claim @works == works

  @columns.load(works)
  @works = proof_only(works)
}

pub inline fn Block.terms(self, slot: Slot) -> LaneTerms { @columns.terms(slot) }

simd fn Columns.load(edit self, works: [Packed]) {
  require works.size <= block_size

  claim @hold(works)

  if works.size < block_size { self = Columns {} }
  var firsts = [u64(0); block_size], seconds = [u64(0); block_size], thirds = [u64(0); block_size]
  for slot, work in works {
    invariant every done in 0..slot {
      Fields { first: firsts[done], second: seconds[done], third: thirds[done] }
          == works[done].fields()
        and @exposure(done).is_of(works[done].work())
        and holds(@full_restoration[done], works[done].work().material.fee.units)
    }

    invariant every spare in works.size..block_size {
      firsts[spare] == 0
        and seconds[spare] == 0
        and thirds[spare] == 0
        and @exposure(spare).is_zero()
        and @full_restoration[spare] == 0.0
    }

    (fields, exposure) = (work.fields(), Exposure(work))
    (firsts[slot], seconds[slot], thirds[slot]) = (fields.first, fields.second, fields.third)
    @shelf_cm[slot] = exposure.shelf_cm
    @harm_per_water_cm[slot] = exposure.per_water_cm
    @harm_per_smoke_percent[slot] = exposure.per_smoke_percent
    @harm_per_degree[slot] = exposure.per_degree
    @tolerated_heat[slot] = exposure.tolerated_heat
    @full_restoration[slot] = fee_of(work)
  }

  spec fees = @full_restoration
  for slot in 0..block_size {
    invariant every done in 0..slot {
      identical(
        @terms(done),
        LaneTerms(
          Fields { first: firsts[done], second: seconds[done], third: thirds[done] },
          fees[done],
        ),
      )
    }

    fields = Fields { first: firsts[slot], second: seconds[slot], third: thirds[slot] }
    terms = LaneTerms(fields, @full_restoration[slot])
    @agreed_value[slot] = terms.agreed_value
    @full_restoration[slot] = terms.full_restoration
    @threshold[slot] = terms.threshold
    @deductible[slot] = terms.deductible
    @limit[slot] = terms.limit
    @owner_percent[slot] = terms.owner_percent
  }

  prove every slot, work in works { @terms(slot).are_of(work.work()) } by {
    lane.terms_are_exact(work, fees[slot])
  }

  prove every slot in works.size..block_size { @terms(slot).are_spare() } by {
    lane.no_fields_are_spare(fees[slot])
  }
}

pub fn Results.new() -> Results { Results {} }

inline fn Columns.find_harm(self, scenario: Scenario, edit results: Results) {
  claim every slot in 0..block_size {
    identical(results.harm[slot], @exposure(slot).harm(Perils(scenario)))
  }

  perils = Perils(scenario)
  for slot in 0..block_size { results.harm[slot] = @exposure(slot).harm(perils) }
}

// Finds the least harm that writes off each of the first `count` works, by a binary search.
pub inline fn Block.find_write_off_harms(self, count: Size, edit harms: Column) {
  require count <= block_size

  claim every slot, work in @works {
    if slot < count {
      harms[slot].to_int() is some(least) and settling.is_least_write_off(least, work.work())
    }
  }

  // A work is always written off at 100%. Each step keeps the lower harm, if that's still enough.
  harms = [F64(whole); block_size]
  spec used = min(count, @works.size)

  for bit in reverse 0..whole.bit_width() {
    invariant every slot in 0..used { lane.is_within(harms[slot], 1 << bit, @works[slot].work()) }

    step = F64(1 << bit)
    spec before = harms
    for slot in 0..count.round_up(lanes) {
      harms[slot] = @terms(slot).lower_harm(harms[slot], step)
    }

    prove every slot in 0..used { lane.is_within(harms[slot], 1 << bit, @works[slot].work()) } by {
      lane.search_narrows(@terms(slot), before[slot], 1 << bit, @works[slot].work())
    }
  }

  prove every slot in 0..used {
    harms[slot].to_int() is some(least) and settling.is_least_write_off(least, @works[slot].work())
  } by {
    lane.search_ends(harms[slot], @works[slot].work())
  }
}

inline fn Columns.find_losses(self, edit results: Results) {
  claim every slot in 0..block_size {
    identical(results.amounts(slot), @terms(slot).amounts((old results).harm[slot]))
  }

  for slot in 0..block_size {
    amounts = @terms(slot).amounts(results.harm[slot])
    results.restoration[slot] = amounts.restoration
    results.lost_value[slot] = amounts.lost_value
    results.is_written_off[slot] = amounts.is_written_off
    results.loss[slot] = amounts.loss
  }
}

inline fn Columns.add_transport(self, rate: TransportRate, edit results: Results) {
  claim identical(results, Results { ..old results, loss: results.loss })
  claim every slot in 0..block_size {
    identical(
      results.loss[slot],
      @terms(slot).with_transport((old results).loss[slot], F64(rate.units)),
    )
  }

  for slot in 0..block_size {
    results.loss[slot] = @terms(slot).with_transport(results.loss[slot], F64(rate.units))
  }
}

inline fn Columns.find_claims(self, edit results: Results) {
  claim identical(results, Results { ..old results, claim_amount: results.claim_amount })
  claim every slot in 0..block_size {
    identical(results.claim_amount[slot], @terms(slot).claim_for(results.loss[slot]))
  }

  for slot in 0..block_size {
    results.claim_amount[slot] = @terms(slot).claim_for(results.loss[slot])
  }
}

// The totals of some slots, as a proof sees them.
spec data Sums {
  damaged: Int,
  written_off: Int,
  restorations: Int,
  lost_values: Int,
  write_offs: Int,
  claims: Int,
  largest: Int,
}

// Each is at most what `slots` of the dearest works could add up to.
spec fn Sums.add_up(self, settled: [Settlement], slots: Int) -> Bool {
  (done, most) = (settled[..slots.clamp(0, settled.size)], slots * money.max_work_amount.units)
  @damaged <= most
    and @damaged == done.count(one => one.loss > 0)
    and @written_off <= most
    and @written_off == done.count(one => one.is_written_off)
    and @restorations <= most
    and @restorations
      == done.sum(one => if one.is_written_off { 0 } else { one.damage.restoration.units })
    and @lost_values <= most
    and @lost_values
      == done.sum(one => if one.is_written_off { 0 } else { one.damage.lost_value.units })
    and @write_offs <= most
    and @write_offs == done.sum(one => if one.is_written_off { one.loss.units } else { 0 })
    and @claims <= most
    and @claims == settling.claims_of(done)
    and every one in done { one.claim_amount.units <= @largest }
}

spec fn is_transport_of(total: Int, settled: [Settlement], slots: Int) -> Bool {
  total <= slots * money.max_work_amount.units
    and total == transport_of(settled[..slots.clamp(0, settled.size)])
}

// It's apart from the other sums, so that it costs nothing in a run without transport.
inline fn Results.total_transport(self, settled: ProofOnly<List<Settlement>>) -> Amount {
  proved require @are(settled)

  claim result.units == transport_of(settled)

  var transports = Sum()
  for row in 0..block_size / lanes {
    for k in 0..lanes {
      invariant is_transport_of(transports.total, settled, row * lanes + k)

      slot = row * lanes + k
      spec one = if slot < settled.size { settled[slot] } else { lane.untouched }
      proof lane.transport_reads_back(@amounts(slot), one)
      transports.add(k, @amounts(slot).transport())
    }
  }

  Francs.units(transports.finish())
}

inline fn Results.summarize(
  self,
  transport: Amount,
  settled: ProofOnly<List<Settlement>>,
) -> BlockSummary {
  proved require @are(settled), transport.units == transport_of(settled)

  claim result.totals.adds_up(settled)
  claim every one in settled { one.claim_amount <= result.largest_claim }

  // In one record, these wouldn't stay in vector registers.
  var damaged = Sum(), written_off = Sum(), restorations = Sum(), lost_values = Sum()
  var write_offs = Sum(), claims = Sum(), largest = Maximum()
  for row in 0..block_size / lanes {
    invariant Sums {
      damaged: damaged.total,
      written_off: written_off.total,
      restorations: restorations.total,
      lost_values: lost_values.total,
      write_offs: write_offs.total,
      claims: claims.total,
      largest: largest.bound,
    }.add_up(settled, row * lanes)

    for k in 0..lanes {
      invariant Sums {
        damaged: damaged.total,
        written_off: written_off.total,
        restorations: restorations.total,
        lost_values: lost_values.total,
        write_offs: write_offs.total,
        claims: claims.total,
        largest: largest.bound,
      }.add_up(settled, row * lanes + k)

      slot = row * lanes + k
      (restoration, lost_value, loss) = (@restoration[slot], @lost_value[slot], @loss[slot])
      is_written_off = @is_written_off[slot] == 1.0
      spec one = if slot < settled.size { settled[slot] } else { lane.untouched }
      prove @slot_is(slot, one), is_written_off == one.is_written_off
      proof floats.compares_exactly(loss, 1.0, one.loss.units, 1)

      damaged.add(k, lesser(loss, 1.0))
      written_off.add(k, @is_written_off[slot])
      restorations.add(k, if is_written_off { 0.0 } else { restoration })
      lost_values.add(k, if is_written_off { 0.0 } else { lost_value })
      write_offs.add(k, if is_written_off { loss } else { 0.0 })
      claims.add(k, @claim_amount[slot])
      largest.add(k, @claim_amount[slot])
    }
  }

  totals = Totals {
    damaged_count: damaged.finish(),
    written_off_count: written_off.finish(),
    restoration: Francs.units(restorations.finish()),
    lost_value: Francs.units(lost_values.finish()),
    transport,
    write_offs: Francs.units(write_offs.finish()),
    claims: Francs.units(claims.finish()),
  }

  BlockSummary { totals, largest_claim: Francs.units(largest.finish()) }
}

// The stages are separate loops because in one loop, each step would wait for the one before it.
pub simd fn Block.settle(self, scenario: Scenario, edit results: Results) -> BlockSummary {
  // Each lane has the plain code's settlement.
  spec settled = settle_packed(@works, scenario)
  claim results.are(settled)
  claim result.totals.adds_up(settled)
  claim every one in settled { one.claim_amount <= result.largest_claim }

  @columns.find_harm(scenario, edit results)
  spec harms = results.harm
  @columns.find_losses(edit results)
  has_transport = scenario.transport_rate > 0
  if has_transport {
    @columns.add_transport(scenario.transport_rate, edit results)
  }

  @columns.find_claims(edit results)
  prove every slot, work in @works { results.slot_is(slot, settled[slot]) } by {
    lane.settles_exactly(@columns.terms(slot), harms[slot], work.work(), scenario)
  }

  prove every slot in @works.size..block_size { results.slot_is(slot, lane.untouched) } by {
    exposure.zero_is_unharmed(@columns.exposure(slot), scenario)
    lane.spare_is_untouched(@columns.terms(slot), harms[slot], scenario.transport_rate)
  }

  transport = if has_transport { results.total_transport(proof_only(settled)) } else { 0 }
  results.summarize(transport, proof_only(settled))
}

pub fn Results.claim_at(self, slot: Slot) -> Francs {
  claim every settled: Settlement {
    if @slot_is(slot, settled) { result == settled.claim_amount }
  }

  to_francs(@claim_amount[slot])
}

pub fn Results.loss_at(self, slot: Slot) -> Francs {
  claim every settled: Settlement {
    if @slot_is(slot, settled) { result == settled.loss }
  }

  to_francs(@loss[slot])
}

pub fn Results.settlement_at(self, slot: Slot) -> Settlement {
  claim every settled: Settlement {
    if @slot_is(slot, settled) { result == settled }
  }

  Settlement {
    damage: Damage {
      restoration: to_francs(@restoration[slot]),
      lost_value: to_francs(@lost_value[slot]),
    },
    is_written_off: @is_written_off[slot] == 1.0,
    loss: to_francs(@loss[slot]),
    claim_amount: @claim_at(slot),
  }
}
