// Policies that cover a whole collection. A work's own terms are in settling.stet, and apply first.
import ../money { Amount }
import ../naming

pub data Policy { name: Text, deductible: Amount = 0, limit: Amount? = none }

// What becomes of a policy's due in one scenario.
pub data Payout { deducted: Amount, over_limit: Amount, claim_amount: Amount }

// The policy's claim for this due, in centimes.
pub spec fn Policy.claim_for(self, due: Int) -> Int {
  rest = max(due - @deductible.units, 0)
  if @limit is some(limit) and limit.units < rest { limit.units } else { rest }
}

// The deductible comes off once, and the limit caps the rest.
pub fn Policy.pay(self, due: Amount) -> Payout {
  claim never panics
  claim result.claim_amount.units == @claim_for(due.units)
  claim result.deducted + result.over_limit + result.claim_amount == due
  claim result.deducted == min(due, @deductible)
  claim result.over_limit == 0 or @limit == result.claim_amount

  // The insurer never pays the deductible, or more than the limit.
  claim result.claim_amount == 0 or result.claim_amount <= due - @deductible
  claim if @limit is some(limit) { result.claim_amount <= limit }

  deducted = min(due, @deductible)
  rest = due - deducted
  claim_amount = min(rest, @limit else rest)
  Payout { deducted, over_limit: rest - claim_amount, claim_amount }
}

// A policy's number is its place in `list`, which is in the file's order. `numbers` has it under
// the key of its name.
pub type Policies { pub readonly list: List<Policy>, numbers: Map<List<u8>, Size> }

pub fn Policies.new(take list: List<Policy>) -> Policies {
  var numbers = Map<List<u8>, Size>()
  for number, policy in list { numbers[naming.key_of(policy.name).into_bytes()] = number }
  Policies { list, numbers }
}

// It doesn't matter how the name was typed.
pub fn Policies.number_of(self, name: Str) -> Size? {
  // Most names are their own keys.
  if @numbers.get(name.bytes) is some(number) { return number }
  @numbers.get(naming.key_of(name).bytes)
}
