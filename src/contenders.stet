// Keeps the largest of the claims that it's given in the file's order, in little memory.
import ./money { Francs }
import ./settling { Settlement }
import ./work_claims { Claim, accounts_for, are_largest_claims, count_ahead, has_ties_in_order }

// A later claim has to be more than `cutoff` to be among the `top` largest.
pub type Contenders {
  pub readonly top: Size,
  pub readonly cutoff: Francs,
  claims: List<Claim> = [],
}
  claim has_ties_in_order(@claims), @cutoff >= 0
  claim @cutoff == 0 or count_ahead(@claims, @cutoff.units - 1, 0) >= @top

// They include the largest claims of the works before `end`.
pub spec fn Contenders.cover(self, settled: [Settlement], end: Int) -> Bool {
  0 <= end <= settled.size
    and (every filed in @claims { filed.is_among(settled) and filed.position < end })
    and every position in 0..end {
      amount = settled[position].claim_amount.units
      if amount > 0 { accounts_for(@claims, @top, amount, position) }
    }
}

pub fn Contenders.new(top: Size) -> Contenders {
  claim result.top == top and result.claims.is_empty()

  Contenders { top, cutoff: if top == 0 { money.max_amount } else { 0 } }
}

pub fn Contenders.enter(edit self, filed: Claim, settled: ProofOnly<List<Settlement>>) {
  proved require @cover(settled, filed.position), filed.is_among(settled)

  claim @cover(settled, filed.position + 1), @top == old @top

  spec before = @claims
  @claims.push(filed)
  prove every position in 0..filed.position + 1 {
    amount = settled[position].claim_amount.units
    if amount > 0 { accounts_for(@claims, @top, amount, position) }
  }

  if @claims.size < 2 * @top { return }

  work_claims.keep_largest(edit @claims, @top)
  if @claims.last() is some(least) { @cutoff = least.settlement.claim_amount }
}

// Claims that aren't above the cutoff can be passed over.
pub proof fn pass_over(contenders: Contenders, settled: [Settlement], from: Int, to: Int) {
  require contenders.cover(settled, from), from <= to <= settled.size
  require every position in from..to { settled[position].claim_amount <= contenders.cutoff }

  claim contenders.cover(settled, to)
}

pub fn Contenders.finish(take self, settled: ProofOnly<List<Settlement>>) -> List<Claim> {
  proved require @cover(settled, settled.size)

  claim are_largest_claims(result, @top, settled)

  var claims = take @claims
  work_claims.finish(edit claims, @top, settled)
  claims
}
