// Divides each loss among the owner, the insurer and the reinsurers.
import ./money { Amount, Francs, pro_rata }
import ./reinsurance { Cover }
import ./settling { Settlement, claims_of, loss_of }

pub data Shares { owner: Amount, insurer: Amount, reinsurers: Amount }

inline fn Shares.new(loss: Amount, claim_amount: Amount, reinsurers: Amount) -> Shares {
  Shares { owner: loss - claim_amount, insurer: claim_amount - reinsurers, reinsurers }
}

// The total of one scenario's claims, and how much of it the reinsurers pay.
pub data Cession { claims: Amount, ceded: Amount } where ceded <= claims

pub fn Cession.new(cover: Cover, claims: Amount) -> Cession {
  claim result.claims == claims
  claim result.ceded.units == cover.recoveries(claims).sum(recovery => recovery.amount.units)

  ceded = cover.recoveries(claims).sum(recovery => recovery.amount.units)
  Cession { claims, ceded: Francs.units(ceded) }
}

spec fn Cession.part_of(self, running_total: Int) -> Int {
  if @claims == 0 { 0 } else { running_total * @ceded.units / @claims.units }
}

// They divide this loss, which follows claims that add up to `before`.
pub spec fn Shares.divide(
  self,
  cession: Cession,
  loss: Int,
  claim_amount: Int,
  before: Int,
) -> Bool {
  @reinsurers.units == cession.part_of(before + claim_amount) - cession.part_of(before)
    and @insurer.units == claim_amount - @reinsurers.units
    and @owner.units == loss - claim_amount
}

// They're the shares of the work at this position.
pub spec fn Shares.belong_at(self, position: Int, settled: [Settlement], cession: Cession) -> Bool {
  0 <= position < settled.size
    and @divide(
      cession,
      settled[position].loss.units,
      settled[position].claim_amount.units,
      claims_of(settled[..position]),
    )
}

// The reinsurers' part of the first `running_total` of the claims. Rounding this, and not each
// claim's part, makes the parts add up to `ceded`.
fn Cession.ceded_up_to(self, running_total: Amount) -> Amount {
  require running_total <= @claims

  claim never panics
  claim result.units == @part_of(running_total.units)
  claim if @claims == 0 {
    result == 0
  } else {
    result.units * @claims.units
      <= running_total.units * @ceded.units
      < (result.units + 1) * @claims.units
  }

  pro_rata(@ceded, running_total, @claims)
}

// `claims_before` is the total of the claims that come before this one in the file.
pub fn Cession.divide(self, loss: Amount, claim_amount: Amount, claims_before: Amount) -> Shares {
  require claim_amount <= loss, claims_before + claim_amount <= @claims

  claim never panics
  claim result.owner + result.insurer + result.reinsurers == loss
  claim result.insurer + result.reinsurers == claim_amount
  claim result.divide(self, loss.units, claim_amount.units, claims_before.units)
  claim result.reinsurers
    == @ceded_up_to(claims_before + claim_amount) - @ceded_up_to(claims_before)

  // The reinsurers' part is in proportion to the claim, to within a centime.
  claim @claims == 0
    or (result.reinsurers.units - 1) * @claims.units
      < claim_amount.units * @ceded.units
      < (result.reinsurers.units + 1) * @claims.units

  Shares(
    loss,
    claim_amount,
    @ceded_up_to(claims_before + claim_amount) - @ceded_up_to(claims_before),
  )
}

// Divides the losses of consecutive works, after earlier ones whose claims add up to `start`.
pub fn Cession.divide_all(self, settlements: [Settlement], start: Amount = 0) -> List<Shares> {
  require start.units + settlements.sum(settled => settled.claim_amount.units) <= @claims.units

  claim result.size == settlements.size
  claim every i, shares in result {
    shares.owner + shares.insurer + shares.reinsurers == settlements[i].loss
  }

  claim every i, shares in result {
    shares.divide(
      self,
      settlements[i].loss.units,
      settlements[i].claim_amount.units,
      start.units + claims_of(settlements[..i]),
    )
  }

  // One run's part begins where the last one's ended, and a whole scenario's is all that's ceded.
  spec end = Francs.units(start.units + settlements.sum(settled => settled.claim_amount.units))
  spec reinsured = result.sum(shares => shares.reinsurers.units)
  claim reinsured == @ceded_up_to(end).units - @ceded_up_to(start).units
  claim if start == 0 and end == @claims { reinsured == @ceded.units }

  var divided = List<Shares>(), claims_before: Amount = start, ceded_before = @ceded_up_to(start)
  divided.reserve(settlements.size)
  for i, settled in settlements {
    invariant claims_before.units
      == start.units + settlements[..i].sum(done => done.claim_amount.units)
    invariant claims_before <= @claims, ceded_before == @ceded_up_to(claims_before)
    invariant divided.sum(shares => shares.reinsurers.units)
      == @ceded_up_to(claims_before).units - @ceded_up_to(start).units

    claims_before += settled.claim_amount
    ceded = @ceded_up_to(claims_before)
    divided.push(Shares(settled.loss, settled.claim_amount, ceded - ceded_before))
    ceded_before = ceded
  }

  divided
}

// The works' shares add up to those that the report gives for the whole scenario. So the
// reinsurers' add up to what the treaties pay.
pub proof fn rows_add_up(rows: [Shares], total: Shares, settled: [Settlement], cession: Cession) {
  require cession.claims.units == claims_of(settled), rows.size == settled.size
  require every position, row in rows { row.belong_at(position, settled, cession) }
  require total.divide(cession, loss_of(settled), claims_of(settled), 0)

  claim rows.sum(row => row.owner.units) == total.owner.units
  claim rows.sum(row => row.insurer.units) == total.insurer.units
  claim rows.sum(row => row.reinsurers.units) == total.reinsurers.units
  claim total.reinsurers == cession.ceded

  first_rows_add_up(rows, settled, cession, rows.size)
}

proof fn first_rows_add_up(rows: [Shares], settled: [Settlement], cession: Cession, count: Int) {
  require 0 <= count <= rows.size, rows.size == settled.size
  require every position, row in rows { row.belong_at(position, settled, cession) }

  spec claims = claims_of(settled[..count])
  claim rows[..count].sum(row => row.owner.units) == loss_of(settled[..count]) - claims
  claim rows[..count].sum(row => row.insurer.units) == claims - cession.part_of(claims)
  claim rows[..count].sum(row => row.reinsurers.units) == cession.part_of(claims)

  if count > 0 {
    first_rows_add_up(rows, settled, cession, count - 1)
    prove rows[count - 1].belong_at(count - 1, settled, cession)
  }
}
