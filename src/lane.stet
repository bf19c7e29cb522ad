// What one vector lane does to one work, given its harm. settling.stet is the plain version of
// this.
import ./damage { Scenario, TransportRate }
import ./floats { greater, holds, lesser, per_whole }
import ./inventory { Fields, Packed }
import ./money { Percent, whole }
import ./settling { Settlement, writes_off }
import ./works { Work }

// All that doesn't depend on the scenario, in centimes or hundredths of a percent.
pub data LaneTerms {
  agreed_value: F64,
  full_restoration: F64,
  threshold: F64,
  deductible: F64,
  owner_percent: F64,
  limit: F64,
}

// `is_written_off` is 1 or 0.
pub data Amounts { restoration: F64, lost_value: F64, is_written_off: F64, loss: F64 }

pub inline fn LaneTerms.new(fields: Fields, fee: F64) -> LaneTerms {
  value = F64(fields.agreed_value().units)

  // Damage is in whole centimes, so it reaches the threshold just when it reaches this.
  rounded_up = per_whole(value.mul_add(F64(fields.write_off_hundredths()), F64(whole - 1)))
  LaneTerms {
    agreed_value: value,
    full_restoration: fee + per_whole(value * F64(damage.care_percent.units)),
    threshold: greater(rounded_up, 1.0),
    deductible: F64(fields.deductible().units),
    owner_percent: F64(fields.owner_hundredths()),
    limit: F64(fields.limit().units),
  }
}

pub inline fn LaneTerms.amounts(self, harm: F64) -> Amounts {
  restoration = per_whole(@full_restoration * harm)
  lost_value = per_whole(@agreed_value * per_whole(harm * harm))
  is_written_off = restoration + lost_value >= @threshold
  Amounts {
    restoration,
    lost_value,
    is_written_off: if is_written_off { 1.0 } else { 0.0 },
    loss: if is_written_off { @agreed_value } else { restoration + lost_value },
  }
}

// A write-off's loss is the agreed value already, so it gets none.
pub inline fn LaneTerms.with_transport(self, loss: F64, rate: F64) -> F64 {
  if loss >= 1.0 { lesser(loss + rate, @agreed_value) } else { loss }
}

// What transport added to the loss.
pub inline fn Amounts.transport(self) -> F64 {
  if @is_written_off == 1.0 { 0.0 } else { @loss - (@restoration + @lost_value) }
}

pub inline fn LaneTerms.claim_for(self, loss: F64) -> F64 {
  excess = greater(loss - @deductible, 0.0)
  lesser(excess - per_whole(excess * @owner_percent), @limit)
}

// One step of a binary search for the least harm that writes the work off.
pub inline fn LaneTerms.lower_harm(self, harm: F64, step: F64) -> F64 {
  lower = greater(harm - step, 0.0)
  if @amounts(lower).is_written_off == 1.0 { lower } else { harm }
}

// This harm writes the work off, and one that's `gap` lower doesn't.
pub spec fn is_within(harm: F64, gap: Int, work: Work) -> Bool {
  opaque
  degree = harm.to_int() else 0
  holds(harm, degree) and writes_off(degree, work) and not writes_off(max(degree - gap, 0), work)
}

pub proof fn search_narrows(terms: LaneTerms, harm: F64, gap: Int, work: Work) {
  require terms.are_of(work), 0 < gap <= whole, is_within(harm, 2 * gap, work)

  claim is_within(terms.lower_harm(harm, F64(gap)), gap, work)

  degree = harm.to_int() else 0
  floats.subtracts_exactly(harm, F64(gap), degree, gap)
  damage_is_exact(terms, greater(harm - F64(gap), 0.0), work, Percent.units(max(degree - gap, 0)))
}

pub proof fn search_ends(harm: F64, work: Work) {
  require is_within(harm, 1, work)

  claim harm.to_int() is some(degree) and settling.is_least_write_off(degree, work)

  degree = harm.to_int() else 0
  prove every other in 0..=whole { writes_off(other, work) == (other >= degree) } by {
    if other >= degree and writes_off(degree, work) {
      settling.write_off_is_final(work, Percent.units(degree), Percent.units(other))
    }

    if other < degree and writes_off(other, work) {
      settling.write_off_is_final(work, Percent.units(other), Percent.units(degree - 1))
    }
  }
}

pub spec fn LaneTerms.are_of(self, work: Work) -> Bool {
  opaque
  value = work.agreed_value.units
  holds(@agreed_value, value)
    and holds(@full_restoration, damage.full_restoration(work).units)
    and holds(@threshold, (value * work.write_off_percent.units + whole - 1) / whole)
    and holds(@deductible, work.deductible.units)
    and holds(@owner_percent, work.owner_percent.units)
    and holds(@limit, (work.limit else work.agreed_value).units)
}

// A lane with no work has these terms, whose threshold is never reached.
pub spec fn LaneTerms.are_spare(self) -> Bool {
  opaque
  holds(@agreed_value, 0)
    and holds(@full_restoration, 0)
    and holds(@threshold, 1)
    and holds(@deductible, 0)
    and holds(@owner_percent, 0)
    and holds(@limit, 0)
}

pub spec fn Amounts.are(self, settled: Settlement) -> Bool {
  holds(@restoration, settled.damage.restoration.units)
    and holds(@lost_value, settled.damage.lost_value.units)
    and holds(@is_written_off, Int(settled.is_written_off))
    and holds(@loss, settled.loss.units)
}

// A lane's amounts once any transport is added. At a rate of 0, that step is skipped.
spec fn LaneTerms.amounts_at(self, harm: F64, rate: TransportRate) -> Amounts {
  bare = @amounts(harm)
  if rate > 0 {
    Amounts { ..bare, loss: @with_transport(bare.loss, F64(rate.units)) }
  } else {
    bare
  }
}

pub const untouched = Settlement {
  damage: damage.Damage { restoration: 0, lost_value: 0 },
  is_written_off: false,
  loss: 0,
  claim_amount: 0,
}

pub proof fn terms_are_exact(packed: Packed, fee: F64) {
  require holds(fee, packed.work().material.fee.units)

  claim LaneTerms(packed.fields(), fee).are_of(packed.work())

  work = packed.work()
  (value, percent, care) =
    (work.agreed_value.units, work.write_off_percent.units, damage.care_percent.units)
  floats.portion_is_exact(F64(value), F64(care), value, care)
  floats.adds_exactly(
    fee,
    per_whole(F64(value) * F64(care)),
    work.material.fee.units,
    value * care / whole,
  )
  floats.portion_is_exact(F64(value), F64(percent), value, percent)
  prove value * percent >= 1
  floats.compares_exactly(
    per_whole(F64(value).mul_add(F64(percent), F64(whole - 1))),
    1.0,
    (value * percent + whole - 1) / whole,
    1,
  )
}

pub proof fn no_fields_are_spare(fee: F64) {
  require fee == 0.0

  claim LaneTerms(Fields { first: 0, second: 0, third: 0 }, fee).are_spare()
}

pub proof fn damage_is_exact(terms: LaneTerms, harm: F64, work: Work, share: Percent) {
  require terms.are_of(work), holds(harm, share.units)

  spec amounts = terms.amounts(harm)
  spec plain = damage.at_harm(work, share)
  claim holds(amounts.restoration, plain.restoration.units)
  claim holds(amounts.lost_value, plain.lost_value.units)
  claim holds(amounts.restoration + amounts.lost_value, plain.total().units)
  claim (amounts.restoration + amounts.lost_value >= terms.threshold)
    == settling.reaches_threshold(work, plain)

  (degree, value) = (share.units, work.agreed_value.units)
  floats.portion_is_exact(terms.full_restoration, harm, damage.full_restoration(work).units, degree)
  floats.portion_is_exact(harm, harm, degree, degree)
  floats.portion_is_exact(
    terms.agreed_value,
    per_whole(harm * harm),
    value,
    degree * degree / whole,
  )
  floats.adds_exactly(
    amounts.restoration, amounts.lost_value, plain.restoration.units, plain.lost_value.units,
  )
}

// A lane gives the plain code's amounts, for every work and scenario.
pub proof fn settles_exactly(terms: LaneTerms, harm: F64, work: Work, scenario: Scenario) {
  require terms.are_of(work), holds(harm, damage.harm(work, scenario).units)

  spec settled = settling.settle(work, scenario)
  spec amounts = terms.amounts_at(harm, scenario.transport_rate)
  claim amounts.are(settled)
  claim holds(terms.claim_for(amounts.loss), settled.claim_amount.units)

  damage_is_exact(terms, harm, work, damage.harm(work, scenario))

  // The lane settles the work without transport first, and then raises just its loss.
  bare = settling.settle(work, scenario.without_transport())
  settling.transport_is_not_damage(work, scenario)
  transport_is_exact(
    terms,
    terms.amounts(harm).loss,
    bare.loss.units,
    work.agreed_value.units,
    scenario.transport_rate,
  )
  claim_is_exact(
    terms,
    amounts.loss,
    settled.loss.units,
    work.deductible.units,
    work.owner_percent.units,
    (work.limit else work.agreed_value).units,
  )
}

proof fn transport_is_exact(
  terms: LaneTerms,
  lane: F64,
  loss: Int,
  value: Int,
  rate: TransportRate,
) {
  require holds(lane, loss), holds(terms.agreed_value, value), loss <= money.max_work_amount.units

  spec raised = if loss == 0 { 0 } else { min(loss + rate.units, value) }
  claim holds(terms.with_transport(lane, F64(rate.units)), raised)

  floats.adds_exactly(lane, F64(rate.units), loss, rate.units)
}

pub proof fn transport_reads_back(amounts: Amounts, settled: Settlement) {
  require amounts.are(settled)

  claim holds(amounts.transport(), settled.transport().units)

  (restoration, lost_value) = (settled.damage.restoration.units, settled.damage.lost_value.units)
  floats.adds_exactly(amounts.restoration, amounts.lost_value, restoration, lost_value)
  floats.subtracts_exactly(
    amounts.loss,
    amounts.restoration + amounts.lost_value,
    settled.loss.units,
    restoration + lost_value,
  )
}

proof fn claim_is_exact(
  terms: LaneTerms,
  lane: F64,
  loss: Int,
  deductible: Int,
  percent: Int,
  limit: Int,
) {
  require holds(lane, loss),
    holds(terms.deductible, deductible),
    holds(terms.owner_percent, percent)
  require holds(terms.limit, limit), loss <= money.max_work_amount.units, percent <= whole

  spec excess = max(loss - deductible, 0)
  claim holds(terms.claim_for(lane), min(excess - excess * percent / whole, limit))

  lane_excess = greater(lane - terms.deductible, 0.0)
  borne = per_whole(lane_excess * terms.owner_percent)
  floats.subtracts_exactly(lane, terms.deductible, loss, deductible)
  floats.portion_is_exact(lane_excess, terms.owner_percent, excess, percent)
  floats.subtracts_exactly(lane_excess, borne, excess, excess * percent / whole)
}

pub proof fn spare_is_untouched(terms: LaneTerms, harm: F64, rate: TransportRate) {
  require terms.are_spare(), holds(harm, 0)

  spec amounts = terms.amounts_at(harm, rate)
  claim amounts.are(untouched), holds(terms.claim_for(amounts.loss), 0)

  floats.portion_is_exact(terms.full_restoration, harm, 0, 0)
  floats.adds_exactly(amounts.restoration, amounts.lost_value, 0, 0)
  transport_is_exact(terms, terms.amounts(harm).loss, 0, 0, rate)
  claim_is_exact(terms, amounts.loss, 0, 0, 0, 0)
}
