// What the report says about the collections' policies in one scenario.
import ../largest { are_largest }
import ../money { Amount }
import ../settling { Settlement, claims_of }
import ./schedule { Account, Pool, Schedule }

// `number` is the policy's place in its file.
pub data PolicyClaim { number: Size, account: Account, claim_amount: Amount }

// `due` is that of all the works, including those insured alone. `largest` starts with the largest
// claim, and equal claims are in the file's order.
pub data Statement {
  due: Amount,
  deducted: Amount,
  over_limits: Amount,
  largest: List<PolicyClaim>,
}

// The first `count` policies' deductibles, as far as they're used.
pub spec fn deducted_by(schedule: Schedule, alone: [Settlement], count: Int) -> Int {
  listed = schedule.policies.get(count - 1) else return 0
  deducted_by(schedule, alone, count - 1)
    + min(schedule.due_of(count - 1, alone, alone.size), listed.deductible.units)
}

// What's left after those, and isn't paid.
pub spec fn over_limits_of(schedule: Schedule, alone: [Settlement], count: Int) -> Int {
  listed = schedule.policies.get(count - 1) else return 0
  rest = max(schedule.due_of(count - 1, alone, alone.size) - listed.deductible.units, 0)
  over_limits_of(schedule, alone, count - 1) + rest - schedule.claim_of(count - 1, alone)
}

// It has the figures of one of these policies, and isn't for nothing.
spec fn PolicyClaim.is_among(self, schedule: Schedule, alone: [Settlement]) -> Bool {
  @account.adds_up(schedule.works_of(@number, alone, alone.size))
    and @number < schedule.policies.size
    and @claim_amount.units == schedule.claim_of(@number, alone)
    and @claim_amount > 0
}

spec fn numbers_of(claims: [PolicyClaim]) -> [Int] { claims.map(filed => filed.number) }

spec fn policy_claims(schedule: Schedule, alone: [Settlement]) -> [Int] {
  range_list(0, schedule.policies.size).map(number => schedule.claim_of(number, alone))
}

// `alone` has each work's settlement by its own terms.
pub spec fn Statement.is_right(self, schedule: Schedule, top: Int, alone: [Settlement]) -> Bool {
  @due.units == claims_of(alone)
    and @deducted.units == deducted_by(schedule, alone, schedule.policies.size)
    and @over_limits.units == over_limits_of(schedule, alone, schedule.policies.size)
    and (every filed in @largest { filed.is_among(schedule, alone) })
    and are_largest(numbers_of(@largest), top, policy_claims(schedule, alone))
}

pub proof fn statement_is_unique(
  first: Statement,
  second: Statement,
  schedule: Schedule,
  top: Int,
  alone: [Settlement],
) {
  require first.is_right(schedule, top, alone), second.is_right(schedule, top, alone)

  claim first == second

  amounts = policy_claims(schedule, alone)
  largest.largest_are_unique(numbers_of(first.largest), numbers_of(second.largest), top, amounts)
}

pub fn Statement.new(pool: Pool, top: Size) -> Statement {
  proved require pool.is_full()

  claim result.is_right(pool.schedule, top, pool.alone)

  var deducted: Amount = 0, over_limits: Amount = 0, claims = List<PolicyClaim>()
  for number, account in pool.accounts {
    invariant deducted.units == deducted_by(pool.schedule, pool.alone, number)
    invariant over_limits.units == over_limits_of(pool.schedule, pool.alone, number)
    invariant every filed in claims {
      filed.is_among(pool.schedule, pool.alone) and filed.number < number
    }

    invariant every j in 0..claims.size {
      every i in 0..j { claims[i].number < claims[j].number }
    }

    invariant every earlier in 0..number {
      pool.schedule.claim_of(earlier, pool.alone) == 0
        or any filed in claims { filed.number == earlier }
    }

    payout = pool.schedule.policies[number].pay(account.due)
    deducted += payout.deducted
    over_limits += payout.over_limit
    if payout.claim_amount > 0 {
      claims.push(PolicyClaim { number, account, claim_amount: payout.claim_amount })
    }
  }

  claims.sort_by_int(filed => -filed.claim_amount.units)

  // A copy doesn't hold on to the room that all of the claims took.
  Statement { due: pool.dues.sum(), deducted, over_limits, largest: copy claims.first_items(top) }
}
