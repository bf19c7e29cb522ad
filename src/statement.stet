// What the report says about the policies in one night.
import ./money { Amount }
import ./policy { Settlement, claims_of }
import ./schedule { Account, Pool, Schedule }

// `number` is the policy's place in its file.
pub data PolicyClaim { number: Size, account: Account, claim_amount: Amount }

// `due` is that of all the works, including those insured alone. `largest` starts with the largest
// claim, and equal claims are in the file's order.
pub data Statement {
  due: Amount,
  deducted: Amount,
  over_limits: Amount,
  largest: List<PolicyClaim>,
}

// The first `count` policies' deductibles, as far as they're used.
pub spec fn deducted_by(schedule: Schedule, alone: [Settlement], count: Int) -> Int {
  listed = schedule.policies.get(count - 1) else return 0
  deducted_by(schedule, alone, count - 1)
    + min(schedule.due_of(count - 1, alone, alone.size), listed.deductible.units)
}

// What's left after those, and isn't paid.
pub spec fn over_limits_of(schedule: Schedule, alone: [Settlement], count: Int) -> Int {
  listed = schedule.policies.get(count - 1) else return 0
  rest = max(schedule.due_of(count - 1, alone, alone.size) - listed.deductible.units, 0)
  over_limits_of(schedule, alone, count - 1) + rest - schedule.claim_of(count - 1, alone)
}

// It has the figures of one of these policies, and isn't for nothing.
spec fn PolicyClaim.is_among(self, schedule: Schedule, alone: [Settlement]) -> Bool {
  @account.adds_up(schedule.works_of(@number, alone, alone.size))
    and @number < schedule.policies.size
    and @claim_amount.units == schedule.claim_of(@number, alone)
    and @claim_amount > 0
}

spec fn PolicyClaim.is_ahead_of(self, amount: Int, number: Int) -> Bool {
  @claim_amount.units > amount or (@claim_amount.units == amount and @number < number)
}

spec fn are_largest(
  claims: [PolicyClaim],
  schedule: Schedule,
  top: Int,
  alone: [Settlement],
) -> Bool {
  claims.size <= top
    and (every filed in claims { filed.is_among(schedule, alone) })
    and is_in_order(claims)
    and every number in 0..schedule.policies.size {
      amount = schedule.claim_of(number, alone)
      amount == 0
        or (any filed in claims { filed.number == number })
        or (claims.size == top and every filed in claims { filed.is_ahead_of(amount, number) })
    }
}

spec fn is_in_order(claims: [PolicyClaim]) -> Bool {
  every j in 0..claims.size {
    every i in 0..j {
      claims[i].is_ahead_of(claims[j].claim_amount.units, claims[j].number)
    }
  }
}

// `alone` has each work's settlement by its own terms.
pub spec fn Statement.is_right(self, schedule: Schedule, top: Int, alone: [Settlement]) -> Bool {
  @due.units == claims_of(alone)
    and @deducted.units == deducted_by(schedule, alone, schedule.policies.size)
    and @over_limits.units == over_limits_of(schedule, alone, schedule.policies.size)
    and are_largest(@largest, schedule, top, alone)
}

pub proof fn statement_is_unique(
  first: Statement,
  second: Statement,
  schedule: Schedule,
  top: Int,
  alone: [Settlement],
) {
  require first.is_right(schedule, top, alone), second.is_right(schedule, top, alone)

  claim first == second

  agree_up_to(
    first.largest,
    second.largest,
    schedule,
    top,
    alone,
    min(first.largest.size, second.largest.size),
  )
}

proof fn agree_up_to(
  first: [PolicyClaim],
  second: [PolicyClaim],
  schedule: Schedule,
  top: Int,
  alone: [Settlement],
  size: Int,
) {
  require are_largest(first, schedule, top, alone), are_largest(second, schedule, top, alone)
  require 0 <= size <= min(first.size, second.size)

  claim every i in 0..size { first[i] == second[i] }

  if size > 0 { agree_up_to(first, second, schedule, top, alone, size - 1) }
}

pub fn Statement.new(pool: Pool, top: Size) -> Statement {
  proved require pool.is_full()

  claim result.is_right(pool.schedule, top, pool.alone)

  var deducted: Amount = 0, over_limits: Amount = 0, claims = List<PolicyClaim>()
  for number, account in pool.accounts {
    invariant deducted.units == deducted_by(pool.schedule, pool.alone, number)
    invariant over_limits.units == over_limits_of(pool.schedule, pool.alone, number)
    invariant every filed in claims {
      filed.is_among(pool.schedule, pool.alone) and filed.number < number
    }

    invariant every j in 0..claims.size {
      every i in 0..j { claims[i].number < claims[j].number }
    }

    invariant every earlier in 0..number {
      pool.schedule.claim_of(earlier, pool.alone) == 0
        or any filed in claims { filed.number == earlier }
    }

    payout = pool.schedule.policies[number].pay(account.due)
    deducted += payout.deducted
    over_limits += payout.over_limit
    if payout.claim_amount > 0 {
      claims.push(PolicyClaim { number, account, claim_amount: payout.claim_amount })
    }
  }

  claims.sort_by_int(filed => -filed.claim_amount.units)
  prove is_in_order(claims)

  // A copy doesn't hold on to the room that all of the claims took.
  Statement { due: pool.dues.sum(), deducted, over_limits, largest: copy claims.first_items(top) }
}
