// Exact amounts and percentages.

pub type Francs = Decimal(2)

// Room for a whole building's works, such that two amounts can still be added.
pub const max_amount: Francs = 10_000_000_000_000_000

// The vector code's arithmetic is only exact up to here, which is about five times the highest
// price that's been paid for a work.
pub const max_work_amount: Francs = 2_000_000_000

pub type Amount = Francs where 0 <= it <= max_amount
pub type WorkAmount = Francs where 0 <= it <= max_work_amount

pub type Percent = Decimal(2) where 0 <= it <= 100

// The units in 100%.
pub const whole = 10_000

// Rounds down to the centime.
pub fn portion(amount: WorkAmount, percent: Percent) -> WorkAmount {
  claim result.units * whole <= amount.units * percent.units < (result.units + 1) * whole
  claim result <= amount

  Francs.units(amount.units * percent.units / whole)
}

expect portion(1000, 12.5) == 125
expect portion(0.99, 50) == 0.49
expect portion(max_work_amount, 100) == max_work_amount

// The amount times `part` over `total`, rounded down to the centime.
pub inline fn pro_rata(amount: Amount, part: Amount, total: Amount) -> Amount {
  require part <= total

  claim never panics
  claim result.units == if total == 0 { 0 } else { part.units * amount.units / total.units }

  if total == 0 { return 0 }
  (factor, centimes) = (u64(part.units), u64(amount.units))
  (quotient, _) = factor.mul_high(centimes).div_wide(factor *% centimes, u64(total.units))
  Francs.units(Int(quotient))
}

expect pro_rata(100, 2, 3) == 66.66
