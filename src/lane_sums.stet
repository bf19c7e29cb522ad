// A sum or a maximum of whole numbers, with a part in each float lane.
import ./floats { greater, holds, max_exact, to_whole_number }

pub const lanes = 8

type Parts = [F64; lanes]
type Lane = Int where 0 <= it < lanes

// The whole number in a lane.
pub spec fn number_in(lane: F64) -> Int { lane.to_int() else 0 }

spec fn is_whole(lane: F64) -> Bool { holds(lane, number_in(lane)) }

pub type Sum { parts: Parts, pub readonly total: ProofOnly<Int> }
  claim every k in 0..lanes { is_whole(@parts[k]) }
  claim @total == @parts.sum(lane => number_in(lane)), @total <= max_exact

pub inline fn Sum.new() -> Sum {
  claim result.total == 0

  Sum { parts: [0.0; lanes], total: proof_only(0) }
}

pub inline fn Sum.add(edit self, k: Lane, amount: F64) {
  proved require is_whole(amount), @total + number_in(amount) <= max_exact

  claim @total == old @total + number_in(amount)

  proof floats.adds_exactly(@parts[k], amount, number_in(@parts[k]), number_in(amount))
  @parts[k] += amount
  @total = proof_only(@total + number_in(amount))
}

pub inline fn Sum.finish(self) -> Int {
  claim result == @total

  parts = @parts
  prove @total
    == number_in(parts[0])
      + number_in(parts[1])
      + number_in(parts[2])
      + number_in(parts[3])
      + number_in(parts[4])
      + number_in(parts[5])
      + number_in(parts[6])
      + number_in(parts[7])
  even = add(add(parts[0], parts[4]), add(parts[2], parts[6]))
  odd = add(add(parts[1], parts[5]), add(parts[3], parts[7]))
  to_whole_number(add(even, odd))
}

inline fn add(a: F64, b: F64) -> F64 {
  proved require is_whole(a), is_whole(b), number_in(a) + number_in(b) <= max_exact

  claim is_whole(result), number_in(result) == number_in(a) + number_in(b)

  proof floats.adds_exactly(a, b, number_in(a), number_in(b))
  a + b
}

// `bound` is the largest number so far.
pub type Maximum { parts: Parts, pub readonly bound: ProofOnly<Int> }
  claim every k in 0..lanes { is_whole(@parts[k]) }
  claim any k in 0..lanes { number_in(@parts[k]) >= @bound }

pub inline fn Maximum.new() -> Maximum {
  prove holds(0.0, 0)
  Maximum { parts: [0.0; lanes], bound: proof_only(0) }
}

pub inline fn Maximum.add(edit self, k: Lane, amount: F64) {
  proved require is_whole(amount)

  claim @bound == max(old @bound, number_in(amount))

  @parts[k] = greater(@parts[k], amount)
  @bound = proof_only(max(@bound, number_in(amount)))
}

pub inline fn Maximum.finish(self) -> Int {
  claim result >= @bound

  var largest = 0.0
  for k in 0..lanes {
    invariant is_whole(largest),
      every done in 0..k { number_in(@parts[done]) <= number_in(largest) }

    largest = greater(largest, @parts[k])
  }

  to_whole_number(largest)
}
