// What the report says about the policies in one night.
import ./money { Amount }
import ./schedule { Account, Pool }

// `number` is the policy's place in its file.
pub data PolicyClaim { number: Size, account: Account, claim_amount: Amount }

// `due` is that of all the works, including those insured alone. `largest` starts with the largest
// claim, and equal claims are in the file's order.
pub data Statement {
  due: Amount,
  deducted: Amount,
  over_limits: Amount,
  largest: List<PolicyClaim>,
}

pub fn Statement.new(pool: Pool, top: Size) -> Statement {
  var deducted: Amount = 0, over_limits: Amount = 0, claims = List<PolicyClaim>()
  for number, account in pool.accounts {
    payout = pool.schedule.policies[number].pay(account.due)
    deducted += payout.deducted
    over_limits += payout.over_limit
    if payout.claim_amount > 0 {
      claims.push(PolicyClaim { number, account, claim_amount: payout.claim_amount })
    }
  }

  claims.sort_by_int(filed => -filed.claim_amount.units)

  // A copy doesn't hold on to the room that all of the claims took.
  Statement { due: pool.dues.sum(), deducted, over_limits, largest: copy claims.first_items(top) }
}
