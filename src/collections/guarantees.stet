// What follows from the way that schedule.stet spreads a policy's claim.
import ../outcome { Totals }
import ../settling { Settlement, claims_of, loss_of, transport_of }
import ./schedule { Schedule }
import ./statement { Statement, deducted_by, over_limits_of }

// A policy's works' claims add up exactly to its claim, so together they never include its
// deductible or exceed its limit.
pub proof fn claims_add_up(schedule: Schedule, number: Int, alone: [Settlement]) {
  require 0 <= number < schedule.policies.size

  spec listed = schedule.policies[number]
  spec due = schedule.due_of(number, alone, alone.size)
  spec paid = claims_of(schedule.works_of(number, schedule.settle(alone), alone.size))
  claim paid == listed.claim_for(due)
  claim paid == 0 or paid <= due - listed.deductible.units
  claim if listed.limit is some(limit) { paid <= limit.units }

  first_claims_add_up(schedule, number, alone, alone.size)
}

proof fn first_claims_add_up(schedule: Schedule, number: Int, alone: [Settlement], end: Int) {
  require number >= 0, 0 <= end <= alone.size

  claim claims_of(schedule.works_of(number, schedule.settle(alone), end))
    == schedule.paid_up_to(number, alone, end)

  if end > 0 { first_claims_add_up(schedule, number, alone, end - 1) }
}

// What the first `count` policies take off the dues of the first `end` works.
spec fn withheld(schedule: Schedule, alone: [Settlement], count: Int, end: Int) -> Int {
  if count <= 0 { return 0 }
  withheld(schedule, alone, count - 1, end)
    + schedule.due_of(count - 1, alone, end)
    - schedule.paid_up_to(count - 1, alone, end)
}

proof fn withheld_follows(schedule: Schedule, alone: [Settlement], count: Int, end: Int) {
  require 0 <= count, 0 <= end <= alone.size

  claim withheld(schedule, alone, count, end)
    == if end == 0 {
      0
    } else {
      cut = alone[end - 1].claim_amount.units - schedule.claim_at(alone, end - 1)
      withheld(schedule, alone, count, end - 1)
        + if schedule.number_at(end - 1) < count { cut } else { 0 }
    }

  if count > 0 { withheld_follows(schedule, alone, count - 1, end) }
}

proof fn rest_is_claimed(schedule: Schedule, alone: [Settlement], end: Int) {
  require 0 <= end <= alone.size

  claim claims_of(schedule.settle(alone)[..end])
    == claims_of(alone[..end]) - withheld(schedule, alone, schedule.policies.size, end)

  withheld_follows(schedule, alone, schedule.policies.size, end)
  if end > 0 { rest_is_claimed(schedule, alone, end - 1) }
}

proof fn withheld_is_stated(schedule: Schedule, alone: [Settlement], count: Int) {
  require 0 <= count <= schedule.policies.size

  claim withheld(schedule, alone, count, alone.size)
    == deducted_by(schedule, alone, count) + over_limits_of(schedule, alone, count)

  if count > 0 { withheld_is_stated(schedule, alone, count - 1) }
}

// The report's due, less the policy deductibles and what's over the limits, is its claims.
pub proof fn statement_balances(
  stated: Statement,
  schedule: Schedule,
  top: Int,
  alone: [Settlement],
) {
  require stated.is_right(schedule, top, alone)

  claim stated.due.units - stated.deducted.units - stated.over_limits.units
    == claims_of(schedule.settle(alone))

  // What's withheld is added up first by work, and then by policy.
  rest_is_claimed(schedule, alone, alone.size)
  withheld_is_stated(schedule, alone, schedule.policies.size)
}

// Each work's policy and settlement.
pub spec fn rows_of(schedule: Schedule, alone: [Settlement]) -> [(Int, Settlement)] {
  range_list(0, alone.size).map(i => (schedule.number_at(i), alone[i]))
}

proof fn works_are_rows(schedule: Schedule, number: Int, alone: [Settlement], end: Int) {
  require 0 <= end <= alone.size

  spec works = schedule.works_of(number, alone, end)
  spec rows = rows_of(schedule, alone)[..end]
  claim works.count(one => one.loss > 0) == rows.count(row => row.0 == number and row.1.loss > 0)
  claim loss_of(works) == rows.sum(row => if row.0 == number { row.1.loss.units } else { 0 })
  claim claims_of(works)
    == rows.sum(row => if row.0 == number { row.1.claim_amount.units } else { 0 })

  if end > 0 { works_are_rows(schedule, number, alone, end - 1) }
}

// The second schedule and settlements have the same works as the first, in any order.
pub spec fn is_reordered(
  first: Schedule,
  alone: [Settlement],
  second: Schedule,
  moved: [Settlement],
) -> Bool {
  first.policies == second.policies
    and is_permutation(rows_of(first, alone), rows_of(second, moved))
}

// Reordering the works changes no policy's figures.
pub proof fn policies_ignore_order(
  first: Schedule,
  alone: [Settlement],
  second: Schedule,
  moved: [Settlement],
  number: Int,
) {
  require is_reordered(first, alone, second, moved)

  spec before = first.works_of(number, alone, alone.size)
  spec after = second.works_of(number, moved, moved.size)
  claim before.count(one => one.loss > 0) == after.count(one => one.loss > 0)
  claim loss_of(before) == loss_of(after), claims_of(before) == claims_of(after)
  claim first.claim_of(number, alone) == second.claim_of(number, moved)

  works_are_rows(first, number, alone, alone.size)
  works_are_rows(second, number, moved, moved.size)
}

proof fn sums_ignore_order(
  first: Schedule,
  alone: [Settlement],
  second: Schedule,
  moved: [Settlement],
  count: Int,
) {
  require is_reordered(first, alone, second, moved), 0 <= count <= first.policies.size

  claim deducted_by(first, alone, count) == deducted_by(second, moved, count)
  claim over_limits_of(first, alone, count) == over_limits_of(second, moved, count)

  policies_ignore_order(first, alone, second, moved, count - 1)
  if count > 0 { sums_ignore_order(first, alone, second, moved, count - 1) }
}

// All of the totals but the claims.
spec fn losses_of(settled: [Settlement]) -> (Int, Int, Int, Int, Int, Int) {
  (
    settled.count(one => one.loss > 0),
    settled.count(one => one.is_written_off),
    settled.sum(one => if one.is_written_off { 0 } else { one.damage.restoration.units }),
    settled.sum(one => if one.is_written_off { 0 } else { one.damage.lost_value.units }),
    transport_of(settled),
    settled.sum(one => if one.is_written_off { one.loss.units } else { 0 }),
  )
}

proof fn losses_stay(schedule: Schedule, alone: [Settlement], end: Int) {
  require 0 <= end <= alone.size

  claim losses_of(schedule.settle(alone)[..end]) == losses_of(alone[..end])

  if end > 0 { losses_stay(schedule, alone, end - 1) }
}

// Nor does it change a total.
pub proof fn totals_ignore_order(
  first: Schedule,
  alone: [Settlement],
  second: Schedule,
  moved: [Settlement],
  totals: Totals,
) {
  require is_reordered(first, alone, second, moved), totals.adds_up(first.settle(alone))

  spec count = first.policies.size
  claim totals.adds_up(second.settle(moved)), claims_of(alone) == claims_of(moved)
  claim deducted_by(first, alone, count) == deducted_by(second, moved, count)
  claim over_limits_of(first, alone, count) == over_limits_of(second, moved, count)

  prove alone == rows_of(first, alone).map(row => row.1)
  prove moved == rows_of(second, moved).map(row => row.1)
  prove is_permutation(alone, moved) by {
    permutation_map(rows_of(first, alone), rows_of(second, moved), row => row.1)
  }

  prove losses_of(first.settle(alone)) == losses_of(second.settle(moved)) by {
    losses_stay(first, alone, alone.size)
    losses_stay(second, moved, moved.size)
  }

  sums_ignore_order(first, alone, second, moved, count)
  rest_is_claimed(first, alone, alone.size)
  rest_is_claimed(second, moved, moved.size)
  withheld_is_stated(first, alone, count)
  withheld_is_stated(second, moved, count)
}
