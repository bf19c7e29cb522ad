// Whole numbers in floats, which x86-64 can multiply in a vector where it can't multiply 64-bit
// integers. The lemmas say when the result is exact.
import ./money { Francs, max_work_amount, whole }

const max_centimes = max_work_amount.units

type Centimes = Int where 0 <= it <= max_centimes
type Hundredths = Int where 0 <= it <= whole

// No lane holds more than this.
pub const max_exact = 1 << 48

pub spec fn holds(lane: F64, number: Int) -> Bool {
  opaque
  0 <= number <= max_exact and lane == F64(number)
}

// Divides a whole number by 10,000 and rounds down, without the slow division instruction.
//
// The nudge keeps the rounding errors from carrying a quotient past a whole number. It's less than
// half of 0.0001, since that constant is itself a little too large.
pub inline fn per_whole(n: F64) -> F64 { n.mul_add(0.0001, 0.00004).floor() }

// Each of these is one instruction, while `min` and `max` take several to handle NaN and -0.
pub inline fn lesser(a: F64, b: F64) -> F64 {
  if a < b { a } else { b }
}

pub inline fn greater(a: F64, b: F64) -> F64 {
  if a > b { a } else { b }
}

pub inline fn to_whole_number(n: F64) -> Int {
  n.to_int() else panic("a lane holds a whole number")
}

pub inline fn to_francs(centimes: F64) -> Francs { Francs.units(to_whole_number(centimes)) }

pub proof fn converts_exactly(x: F64, a: Int) {
  about holds(x, a)

  require holds(x, a)

  claim 0 <= a <= max_exact and x.to_int() == a
}

pub proof fn adds_exactly(x: F64, y: F64, a: Int, b: Int) {
  require holds(x, a), holds(y, b), a + b <= max_exact

  claim holds(x + y, a + b)

  prove x + y == F64(a) + F64(b)
}

pub proof fn subtracts_exactly(x: F64, y: F64, a: Int, b: Int) {
  require holds(x, a), holds(y, b)

  claim if a >= b { holds(x - y, a - b) }
  claim holds(greater(x - y, 0.0), max(a - b, 0))

  prove x - y == F64(a) - F64(b)
}

pub proof fn compares_exactly(x: F64, y: F64, a: Int, b: Int) {
  require holds(x, a), holds(y, b)

  claim (x >= y) == (a >= b)
  claim holds(lesser(x, y), min(a, b)), holds(greater(x, y), max(a, b))
}

pub proof fn floor_is_exact(x: F64, a: Int) {
  require 0.0 <= x <= 1e12, Int(x) == a

  claim holds(x.floor(), a)

  prove F64(Int(x)) == x.floor()
}

pub proof fn quotient_is_exact(x: F64, a: Int) {
  require 0 <= a <= 10_000_000_000, (x - F64(a)).abs() <= 0.1

  claim holds(per_whole(x), a / whole)

  floor_is_exact(x.mul_add(0.0001, 0.00004), a / whole)
}

// An amount times a percentage, rounded down and rounded up.
pub proof fn portion_is_exact(x: F64, y: F64, centimes: Int, hundredths: Int) {
  require holds(x, centimes), holds(y, hundredths), centimes <= max_centimes, hundredths <= whole

  claim holds(per_whole(x * y), centimes * hundredths / whole)
  claim holds(per_whole(x.mul_add(y, 9999.0)), (centimes * hundredths + whole - 1) / whole)

  subtracts_exactly(2e11, x, max_centimes, centimes)
  subtracts_exactly(1e4, y, whole, hundredths)
  errors_are_small(x, y, centimes, hundredths)
  floor_is_exact((x * y).mul_add(0.0001, 0.00004), centimes * hundredths / whole)
  floor_is_exact(
    x.mul_add(y, 9999.0).mul_add(0.0001, 0.00004),
    (centimes * hundredths + whole - 1) / whole,
  )
}

// The limits are `max_centimes` and `whole`, so raising either fails this proof's caller.
//
// The prover allows for a rounding in each `F64(n)`, which would use up the margin. So this pins
// each factor from below by its whole part, and from above by its distance from its limit.
proof fn errors_are_small(x: F64, y: F64, a: Centimes, b: Hundredths) {
  require 0.0 <= x <= 2e11, Int(x) == a, Int(2e11 - x) == max_centimes - a
  require 0.0 <= y <= 1e4, Int(y) == b, Int(1e4 - y) == whole - b

  claim Int((x * y).mul_add(0.0001, 0.00004)) >= a * b / whole
  claim Int((x * y).mul_add(0.0001, 0.00004)) <= a * b / whole
  claim Int(x.mul_add(y, 9999.0).mul_add(0.0001, 0.00004)) >= (a * b + whole - 1) / whole
  claim Int(x.mul_add(y, 9999.0).mul_add(0.0001, 0.00004)) <= (a * b + whole - 1) / whole
}
