// What "the largest, in order" means, for the works' claims and for the policies'.
//
// `amounts` has a claim for each work or policy in its file, and a position is a place in that.

// Of two equal amounts, the earlier is ahead.
pub spec fn is_ahead(amount: Int, position: Int, other_amount: Int, other_position: Int) -> Bool {
  amount > other_amount or (amount == other_amount and position < other_position)
}

// They're the positions of the `top` largest amounts that are more than 0, starting with the
// largest. So one is only left out if the list is full, and it's behind all that are listed.
pub spec fn are_largest(positions: [Int], top: Int, amounts: [Int]) -> Bool {
  positions.size <= top
    and (every position in positions { 0 <= position < amounts.size and amounts[position] > 0 })
    and (every j in 0..positions.size {
      every i in 0..j {
        is_ahead(amounts[positions[i]], positions[i], amounts[positions[j]], positions[j])
      }
    })
    and every other, amount in amounts {
      if amount > 0 and not positions.has(other) {
        positions.size == top
          and every position in positions { is_ahead(amounts[position], position, amount, other) }
      }
    }
}

pub proof fn largest_are_unique(first: [Int], second: [Int], top: Int, amounts: [Int]) {
  require are_largest(first, top, amounts), are_largest(second, top, amounts)

  claim first == second

  agree_up_to(first, second, top, amounts, min(first.size, second.size))
}

proof fn agree_up_to(first: [Int], second: [Int], top: Int, amounts: [Int], size: Int) {
  require are_largest(first, top, amounts), are_largest(second, top, amounts)
  require 0 <= size <= min(first.size, second.size)

  claim every i in 0..size { first[i] == second[i] }

  if size > 0 { agree_up_to(first, second, top, amounts, size - 1) }
}
