// The plain version of the rules that turn one work's damage into a loss and a claim.
import ./damage { Damage, Scenario, TransportRate }
import ./money { Percent, WorkAmount, portion }
import ./works { Work }

// `claim_amount` is what the insurer pays the owner, before any reinsurance.
pub data Settlement {
  damage: Damage,
  is_written_off: Bool,
  loss: WorkAmount,
  claim_amount: WorkAmount,
} where claim_amount <= loss, is_written_off or loss >= damage.restoration + damage.lost_value

// What transport added to the loss.
pub inline fn Settlement.transport(self) -> WorkAmount {
  if @is_written_off { 0 } else { @loss - @damage.total() }
}

pub fn reaches_threshold(work: Work, damage: Damage) -> Bool {
  damage.total().units * money.whole >= work.agreed_value.units * work.write_off_percent.units
}

// Even with transport, a loss never exceeds the agreed value.
inline fn loss_if_restored(work: Work, damaged: WorkAmount, rate: TransportRate) -> WorkAmount {
  if damaged == 0 { 0 } else { min(damaged + rate, work.agreed_value) }
}

// The deductible comes off first, then the owner's percentage, and the limit caps what's left.
fn claim_for(work: Work, loss: WorkAmount) -> WorkAmount {
  excess = max(loss - work.deductible, 0)
  covered = excess - portion(excess, work.owner_percent)
  if work.limit is some(limit) { min(covered, limit) } else { covered }
}

pub fn settle(work: Work, scenario: Scenario) -> Settlement {
  claim never panics
  claim result.damage == damage.estimate(work, scenario)

  // A work is written off exactly when its damage reaches the threshold, with no rounding.
  spec damaged = result.damage.restoration + result.damage.lost_value
  claim result.is_written_off
    == (damaged.units * 10_000 >= work.agreed_value.units * work.write_off_percent.units)
  claim result.loss
    == if result.is_written_off { work.agreed_value } else { damaged + result.transport() }
  claim result.loss <= work.agreed_value

  // Only a work that's restored has transport. It has the whole rate, short of its agreed value.
  claim result.transport() <= scenario.transport_rate
  claim if damaged == 0 or result.is_written_off {
    result.transport() == 0
  } else {
    result.transport() == scenario.transport_rate or result.loss == work.agreed_value
  }

  // The insurer never pays the deductible, or more than the limit.
  claim result.claim_amount == 0 or result.claim_amount <= result.loss - work.deductible
  claim if work.limit is some(limit) { result.claim_amount <= limit }

  // Short of the limit, it pays its percentage of the rest, rounded up to the centime.
  spec due = max(result.loss.units - work.deductible.units, 0) * (10_000 - work.owner_percent.units)
  claim result.claim_amount.units * 10_000 < due + 10_000
  claim result.claim_amount.units * 10_000 >= due or work.limit == result.claim_amount

  // An untouched work costs nobody anything, and a destroyed one is always written off.
  claim if damage.harm(work, scenario) == 0 { result.loss == 0 and not result.is_written_off }
  claim if damage.harm(work, scenario) == 100 { result.is_written_off }

  estimate = damage.estimate(work, scenario)
  is_written_off = reaches_threshold(work, estimate)
  loss = if is_written_off {
    work.agreed_value
  } else {
    loss_if_restored(work, estimate.total(), scenario.transport_rate)
  }

  Settlement { damage: estimate, is_written_off, loss, claim_amount: claim_for(work, loss) }
}

// Transport never changes whether a work is damaged or written off, and never lowers its claim.
pub proof fn transport_is_not_damage(work: Work, scenario: Scenario) {
  spec settled = settle(work, scenario)
  spec bare = settle(work, scenario.without_transport())
  claim settled.damage == bare.damage, settled.is_written_off == bare.is_written_off
  claim (settled.loss > 0) == (bare.loss > 0), settled.loss == bare.loss + settled.transport()
  claim settled.claim_amount >= bare.claim_amount
}

// Each work's settlement, in the file's order.
pub spec fn settle_all(works: [Work], scenario: Scenario) -> [Settlement] {
  works.map(work => settle(work, scenario))
}

pub spec fn claims_of(settled: [Settlement]) -> Int { settled.sum(one => one.claim_amount.units) }
pub spec fn loss_of(settled: [Settlement]) -> Int { settled.sum(one => one.loss.units) }

pub spec fn transport_of(settled: [Settlement]) -> Int { settled.sum(one => one.transport().units) }

// Whether this harm, in hundredths of a percent, takes the work's damage to its threshold.
pub spec fn writes_off(degree: Int, work: Work) -> Bool {
  0 <= degree <= money.whole
    and reaches_threshold(work, damage.at_harm(work, Percent.units(degree)))
}

pub spec fn is_least_write_off(least: Int, work: Work) -> Bool {
  every degree in 0..=money.whole { writes_off(degree, work) == (degree >= least) }
}

// A work that some harm writes off is written off by any more, so the bands can search for the
// least.
pub proof fn write_off_is_final(work: Work, less: Percent, more: Percent) {
  require less <= more, reaches_threshold(work, damage.at_harm(work, less))

  claim reaches_threshold(work, damage.at_harm(work, more))

  damage.damage_grows(work, work, less, more)
}
