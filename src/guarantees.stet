// What follows from the way that schedule.stet spreads a policy's claim.
import ./policy { Settlement, claims_of }
import ./schedule { Schedule }
import ./statement { Statement, deducted_by, over_limits_of }

// A policy's works' claims add up exactly to its claim, so together they never include its
// deductible or exceed its limit.
pub proof fn claims_add_up(schedule: Schedule, number: Int, alone: [Settlement]) {
  require 0 <= number < schedule.policies.size

  spec listed = schedule.policies[number]
  spec due = schedule.due_of(number, alone, alone.size)
  spec paid = claims_of(schedule.works_of(number, schedule.settle(alone), alone.size))
  claim paid == listed.claim_for(due)
  claim paid == 0 or paid <= due - listed.deductible.units
  claim if listed.limit is some(limit) { paid <= limit.units }

  first_claims_add_up(schedule, number, alone, alone.size)
}

proof fn first_claims_add_up(schedule: Schedule, number: Int, alone: [Settlement], end: Int) {
  require number >= 0, 0 <= end <= alone.size

  claim claims_of(schedule.works_of(number, schedule.settle(alone), end))
    == schedule.paid_up_to(number, alone, end)

  if end > 0 { first_claims_add_up(schedule, number, alone, end - 1) }
}

// What the first `count` policies take off the dues of the first `end` works.
spec fn withheld(schedule: Schedule, alone: [Settlement], count: Int, end: Int) -> Int {
  if count <= 0 { return 0 }
  withheld(schedule, alone, count - 1, end)
    + schedule.due_of(count - 1, alone, end)
    - schedule.paid_up_to(count - 1, alone, end)
}

proof fn withheld_follows(schedule: Schedule, alone: [Settlement], count: Int, end: Int) {
  require 0 <= count, 0 <= end <= alone.size

  claim withheld(schedule, alone, count, end)
    == if end == 0 {
      0
    } else {
      cut = alone[end - 1].claim_amount.units - schedule.claim_at(alone, end - 1)
      withheld(schedule, alone, count, end - 1)
        + if schedule.number_at(end - 1) < count { cut } else { 0 }
    }

  if count > 0 { withheld_follows(schedule, alone, count - 1, end) }
}

proof fn rest_is_claimed(schedule: Schedule, alone: [Settlement], end: Int) {
  require 0 <= end <= alone.size

  claim claims_of(schedule.settle(alone)[..end])
    == claims_of(alone[..end]) - withheld(schedule, alone, schedule.policies.size, end)

  withheld_follows(schedule, alone, schedule.policies.size, end)
  if end > 0 { rest_is_claimed(schedule, alone, end - 1) }
}

proof fn withheld_is_stated(schedule: Schedule, alone: [Settlement], count: Int) {
  require 0 <= count <= schedule.policies.size

  claim withheld(schedule, alone, count, alone.size)
    == deducted_by(schedule, alone, count) + over_limits_of(schedule, alone, count)

  if count > 0 { withheld_is_stated(schedule, alone, count - 1) }
}

// The report's due, less the policy deductibles and what's over the limits, is its claims.
pub proof fn statement_balances(
  stated: Statement,
  schedule: Schedule,
  top: Int,
  alone: [Settlement],
) {
  require stated.is_right(schedule, top, alone)

  claim stated.due.units - stated.deducted.units - stated.over_limits.units
    == claims_of(schedule.settle(alone))

  rest_is_claimed(schedule, alone, alone.size)
  withheld_is_stated(schedule, alone, schedule.policies.size)
}
