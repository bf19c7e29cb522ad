// The works' claims that a report lists, and how to keep just the largest as they're collected.
import ./largest { are_largest, is_ahead }
import ./money { Amount }
import ./settling { Settlement, claims_of }

// `position` is the work's place in the file, and `claims_before` the total of the earlier works'
// claims.
pub data Claim { position: Size, settlement: Settlement, claims_before: Amount }

pub spec fn Claim.amount(self) -> Int { @settlement.claim_amount.units }

// It's the claim of one of these works, and isn't for nothing.
pub spec fn Claim.is_among(self, settled: [Settlement]) -> Bool {
  @position < settled.size
    and @settlement == settled[@position]
    and @amount() > 0
    and @claims_before.units == claims_of(settled[..@position])
}

pub spec fn positions_of(claims: [Claim]) -> [Int] { claims.map(filed => filed.position) }

pub spec fn claim_amounts(settled: [Settlement]) -> [Int] {
  settled.map(one => one.claim_amount.units)
}

// They're the `top` largest claims of these works, and each is right in every field.
pub spec fn are_largest_claims(claims: [Claim], top: Int, settled: [Settlement]) -> Bool {
  (every filed in claims { filed.is_among(settled) })
    and are_largest(positions_of(claims), top, claim_amounts(settled))
}

pub proof fn claims_are_unique(first: [Claim], second: [Claim], top: Int, settled: [Settlement]) {
  require are_largest_claims(first, top, settled), are_largest_claims(second, top, settled)

  claim first == second

  largest.largest_are_unique(positions_of(first), positions_of(second), top, claim_amounts(settled))
}

// The rest of this file is about a list that's still being collected, and may be too long or out of
// order. `finish` turns it into the largest claims.

pub spec fn Claim.is_ahead_of(self, amount: Int, position: Int) -> Bool {
  is_ahead(@amount(), @position, amount, position)
}

pub spec fn is_in_order(claims: [Claim]) -> Bool {
  every j in 0..claims.size {
    every i in 0..j {
      claims[i].is_ahead_of(claims[j].amount(), claims[j].position)
    }
  }
}

pub spec fn count_ahead(claims: [Claim], amount: Int, position: Int) -> Int {
  claims.count(filed => filed.is_ahead_of(amount, position))
}

// This work's claim is listed, or else `top` others that are ahead of it.
pub spec fn accounts_for(claims: [Claim], top: Int, amount: Int, position: Int) -> Bool {
  (any filed in claims { filed.position == position })
    or count_ahead(claims, amount, position) >= top
}

// All of these claims are real, and none that's among the `top` largest is missing.
pub spec fn include_largest(claims: [Claim], top: Int, settled: [Settlement]) -> Bool {
  (every filed in claims { filed.is_among(settled) }) and every position, one in settled {
    if one.claim_amount > 0 { accounts_for(claims, top, one.claim_amount.units, position) }
  }
}

pub spec fn has_ties_in_order(claims: [Claim]) -> Bool {
  every j in 0..claims.size {
    every i in 0..j {
      if claims[i].amount() == claims[j].amount() { claims[i].position < claims[j].position }
    }
  }
}

// Sorts the claims, and drops all but the first `top`.
pub fn keep_largest(edit claims: List<Claim>, top: Size) {
  proved require has_ties_in_order(claims)

  claim claims.size == min(top, old claims.size), is_in_order(claims)
  claim every filed in claims { (old claims).has(filed) }
  claim every amount: Int {
    every position: Int {
      count_ahead(claims, amount, position) == min(top, count_ahead(old claims, amount, position))
    }
  }

  claim every filed in old claims { accounts_for(claims, top, filed.amount(), filed.position) }

  claims.sort_by_int(filed => -filed.settlement.claim_amount.units)
  spec sorted = claims
  prove is_in_order(sorted)
  claims.truncate(top)
  prove every amount: Int {
    every position: Int {
      count_ahead(claims, amount, position) == min(top, count_ahead(old claims, amount, position))
    }
  } by {
    first_are_ahead(sorted, claims.size, amount, position)
  }
}

// Leaves just the largest claims, in order.
pub fn finish(edit claims: List<Claim>, top: Size, settled: ProofOnly<List<Settlement>>) {
  proved require has_ties_in_order(claims), include_largest(claims, top, settled)

  claim are_largest_claims(claims, top, settled)

  keep_largest(edit claims, top)
  proof none_is_passed_over(claims, top, settled)
}

proof fn first_are_ahead(claims: [Claim], size: Int, amount: Int, position: Int) {
  require is_in_order(claims), 0 <= size <= claims.size

  claim count_ahead(claims[..size], amount, position)
    == min(size, count_ahead(claims, amount, position))
}

// A claim that's left out is behind every one that's listed, and they're `top` in all.
pub proof fn none_is_passed_over(claims: [Claim], top: Int, settled: [Settlement]) {
  require claims.size <= top, is_in_order(claims), include_largest(claims, top, settled)

  claim are_largest_claims(claims, top, settled)
}

// The largest claims of two runs of works include those of both together. `moved` has the later
// run's, with their positions and earlier claims counted from the start of the first run.
pub proof fn joins(
  earlier: [Claim],
  later: [Claim],
  moved: [Claim],
  top: Int,
  first: [Settlement],
  second: [Settlement],
) {
  require include_largest(earlier, top, first), has_ties_in_order(earlier)
  require are_largest_claims(later, top, second), moved.size == later.size
  require every k, filed in later {
    moved[k].settlement == filed.settlement
      and moved[k].position == first.size + filed.position
      and moved[k].claims_before.units == claims_of(first) + filed.claims_before.units
  }

  claim include_largest(earlier + moved, top, first + second), has_ties_in_order(earlier + moved)

  (both, settled) = (earlier + moved, first + second)

  prove every position in first.size..settled.size {
    if settled[position].claim_amount > 0 {
      accounts_for(both, top, settled[position].claim_amount.units, position)
    }
  } by {
    amount = settled[position].claim_amount.units

    // A later claim that isn't listed is behind all of those that are.
    if amount > 0 and later.find_where(filed => filed.position == position - first.size) is none {
      prove count_ahead(moved, amount, position) == top
    }
  }
}
