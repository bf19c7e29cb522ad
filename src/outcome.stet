// What a scenario does to all of the works together, worked out plainly.
import ./collections/statement { Statement }
import ./damage { Scenario }
import ./largest { are_largest }
import ./money { Amount }
import ./settling { Settlement, claims_of, loss_of, settle_all, transport_of }
import ./work_claims { Claim, are_largest_claims, claim_amounts, has_ties_in_order, positions_of }
import ./works { Work }

// `restoration`, `lost_value` and `transport` are those of the works that aren't written off, and
// `write_offs` is the agreed value of those that are.
pub data Totals {
  damaged_count: Size = 0,
  written_off_count: Size = 0,
  restoration: Amount = 0,
  lost_value: Amount = 0,
  transport: Amount = 0,
  write_offs: Amount = 0,
  claims: Amount = 0,
}

// `largest` starts with the largest claim. Equal claims are in the file's order. There's a
// `statement` only in a run with policies.
pub data Outcome { totals: Totals, largest: List<Claim>, statement: Statement? = none }

// The totals count each of these works once.
pub spec fn Totals.adds_up(self, settled: [Settlement]) -> Bool {
  @damaged_count == settled.count(one => one.loss > 0)
    and @written_off_count == settled.count(one => one.is_written_off)
    and @restoration.units
      == settled.sum(one => if one.is_written_off { 0 } else { one.damage.restoration.units })
    and @lost_value.units
      == settled.sum(one => if one.is_written_off { 0 } else { one.damage.lost_value.units })
    and @transport.units == transport_of(settled)
    and @write_offs.units == settled.sum(one => if one.is_written_off { one.loss.units } else { 0 })
    and @claims.units == claims_of(settled)
}

pub fn Totals.loss(self) -> Amount { @restoration + @lost_value + @transport + @write_offs }

// The report's loss is the sum of the works' losses, and covers their claims.
pub proof fn loss_adds_up(totals: Totals, settled: [Settlement]) {
  require totals.adds_up(settled)

  claim totals.loss().units == loss_of(settled)
  claim totals.claims <= totals.loss()
}

pub proof fn totals_are_unique(first: Totals, second: Totals, settled: [Settlement]) {
  require first.adds_up(settled), second.adds_up(settled)

  claim first == second
}

fn Totals.add(edit self, settlement: Settlement) {
  if settlement.loss > 0 { @damaged_count += 1 }
  if settlement.is_written_off {
    @written_off_count += 1
    @write_offs += settlement.loss
  } else {
    @restoration += settlement.damage.restoration
    @lost_value += settlement.damage.lost_value
    @transport += settlement.transport()
  }

  @claims += settlement.claim_amount
}

pub fn Totals.of(settled: [Settlement]) -> Totals {
  claim result.adds_up(settled)

  var totals = Totals {}
  for settlement in settled { totals.add(settlement) }
  totals
}

pub fn Totals.add_all(edit self, other: Totals) {
  @damaged_count += other.damaged_count
  @written_off_count += other.written_off_count
  @restoration += other.restoration
  @lost_value += other.lost_value
  @transport += other.transport
  @write_offs += other.write_offs
  @claims += other.claims
}

// Three things can be known of an outcome, and each says more than the one before.

// Each claim that it lists is the plain code's settlement of that work. The report requires this.
pub spec fn Outcome.lists_real_claims(self, settled: [Settlement]) -> Bool {
  every filed in @largest {
    filed.position < settled.size and filed.settlement == settled[filed.position]
  }
}

// They're also the `top` largest, in order. This is as much as is proved of the bands.
pub spec fn Outcome.lists_the_largest(self, top: Int, settled: [Settlement]) -> Bool {
  @lists_real_claims(settled) and are_largest(positions_of(@largest), top, claim_amounts(settled))
}

// Its totals and each `claims_before` are right too. With policies, see `pooled.is_right`.
pub spec fn Outcome.is_right(self, top: Int, settled: [Settlement]) -> Bool {
  @totals.adds_up(settled) and are_largest_claims(@largest, top, settled) and @statement is none
}

pub proof fn right_lists_the_largest(found: Outcome, top: Int, settled: [Settlement]) {
  require found.is_right(top, settled)

  claim found.lists_the_largest(top, settled)
}

// Any two ways that give a right outcome give the same one.
pub proof fn outcome_is_unique(first: Outcome, second: Outcome, top: Int, settled: [Settlement]) {
  require first.is_right(top, settled), second.is_right(top, settled)

  claim first == second

  work_claims.claims_are_unique(first.largest, second.largest, top, settled)
}

// Sorting a few claims at a time keeps them in the cache.
const spare_claims = 4096

pub fn Outcome.of<T>(works: [T], settle: pure fn(T) -> Settlement, top: Size) -> Outcome {
  spec settled = works.map(work => settle(work))
  claim result.is_right(top, settled)

  var totals = Totals {}, claims = List<Claim>()
  for position, work in works {
    invariant totals.adds_up(settled[..position])
    invariant every filed in claims { filed.is_among(settled) and filed.position < position }
    invariant has_ties_in_order(claims)
    invariant every earlier in 0..position {
      if settled[earlier].claim_amount > 0 {
        work_claims.accounts_for(claims, top, settled[earlier].claim_amount.units, earlier)
      }
    }

    settlement = settle(work)
    if settlement.claim_amount > 0 {
      claims.push(Claim { position, settlement, claims_before: totals.claims })
      if claims.size > 2 * top + spare_claims { work_claims.keep_largest(edit claims, top) }
    }

    totals.add(settlement)
  }

  work_claims.keep_largest(edit claims, top)
  proof work_claims.none_is_passed_over(claims, top, settled)

  // A copy doesn't hold on to the room that all of the claims took.
  Outcome { totals, largest: copy claims[..] }
}

// Gives each scenario's totals and its `top` largest claims.
pub fn plain_outcomes(works: [Work], scenarios: [Scenario], top: Size) -> List<Outcome> {
  claim result.size == scenarios.size
  claim every i, scenario in scenarios { result[i].is_right(top, settle_all(works, scenario)) }

  scenarios.map(scenario => Outcome.of(works, work => settling.settle(work, scenario), top))
}
