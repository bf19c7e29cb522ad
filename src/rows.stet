// A sum or a maximum of whole numbers, kept in a row of float lanes.
import ./floats { greater, holds, max_exact, to_whole_number }

pub const lanes = 8

type Row = [F64; lanes]
type Lane = Int where 0 <= it < lanes

// The whole number in a lane.
pub spec fn number_in(lane: F64) -> Int { lane.to_int() else 0 }

spec fn is_whole(lane: F64) -> Bool { holds(lane, number_in(lane)) }

pub type Sum { row: Row, pub readonly total: ProofOnly<Int> }
  claim every k in 0..lanes { is_whole(@row[k]) }
  claim @total == @row.sum(lane => number_in(lane)), @total <= max_exact

pub inline fn Sum.new() -> Sum {
  claim result.total == 0

  Sum { row: [0.0; lanes], total: proof_only(0) }
}

pub inline fn Sum.add(edit self, k: Lane, amount: F64) {
  proved require is_whole(amount), @total + number_in(amount) <= max_exact

  claim @total == old @total + number_in(amount)

  proof floats.adds_exactly(@row[k], amount, number_in(@row[k]), number_in(amount))
  @row[k] += amount
  @total = proof_only(@total + number_in(amount))
}

pub inline fn Sum.finish(self) -> Int {
  claim result == @total

  row = @row
  prove @total
    == number_in(row[0])
      + number_in(row[1])
      + number_in(row[2])
      + number_in(row[3])
      + number_in(row[4])
      + number_in(row[5])
      + number_in(row[6])
      + number_in(row[7])
  even = add(add(row[0], row[4]), add(row[2], row[6]))
  odd = add(add(row[1], row[5]), add(row[3], row[7]))
  to_whole_number(add(even, odd))
}

inline fn add(a: F64, b: F64) -> F64 {
  proved require is_whole(a), is_whole(b), number_in(a) + number_in(b) <= max_exact

  claim is_whole(result), number_in(result) == number_in(a) + number_in(b)

  proof floats.adds_exactly(a, b, number_in(a), number_in(b))
  a + b
}

// `bound` is the largest number so far.
pub type Largest { row: Row, pub readonly bound: ProofOnly<Int> }
  claim every k in 0..lanes { is_whole(@row[k]) }
  claim any k in 0..lanes { number_in(@row[k]) >= @bound }

pub inline fn Largest.new() -> Largest {
  prove holds(0.0, 0)
  Largest { row: [0.0; lanes], bound: proof_only(0) }
}

pub inline fn Largest.add(edit self, k: Lane, amount: F64) {
  proved require is_whole(amount)

  claim @bound == max(old @bound, number_in(amount))

  @row[k] = greater(@row[k], amount)
  @bound = proof_only(max(@bound, number_in(amount)))
}

pub inline fn Largest.finish(self) -> Int {
  claim result >= @bound

  var largest = 0.0
  for k in 0..lanes {
    invariant is_whole(largest), every done in 0..k { number_in(@row[done]) <= number_in(largest) }

    largest = greater(largest, @row[k])
  }

  to_whole_number(largest)
}
