// Keeps the best of the claims that it's offered, in any order.
import ./largest { are_largest }
import ./money { WorkAmount }
import ./settling { Settlement }
import ./work_claims { claim_amounts }

// A claim, or a bound on one. Of two equal amounts, the earlier work's is ahead.
pub data Rank { amount: WorkAmount, position: Size }

// Every claim is ahead of this.
pub const no_claim = Rank { amount: 0, position: 0 }

pub inline fn Rank.is_ahead_of(self, other: Rank) -> Bool {
  @amount > other.amount or (@amount == other.amount and @position < other.position)
}

pub spec fn are_in_order(ranks: [Rank]) -> Bool {
  every j in 0..ranks.size {
    every i in 0..j { ranks[i].is_ahead_of(ranks[j]) }
  }
}

// The `top` best claims so far. Another has to be ahead of `cutoff` to join them.
pub type Leaders {
  pub readonly top: Size,
  pub readonly ranks: List<Rank> = [],
  pub readonly cutoff: Rank = no_claim,
} where top > 0
  claim @ranks.size <= @top, are_in_order(@ranks), every rank in @ranks { rank.amount > 0 }
  claim @cutoff == if @ranks.size == @top { @ranks[@top - 1] } else { no_claim }

pub fn Leaders.new(top: Size) -> Leaders {
  require top > 0

  claim result.top == top and result.ranks.is_empty()

  Leaders { top }
}

// It's one of them, or can't join them.
pub spec fn Leaders.have_seen(self, rank: Rank) -> Bool {
  @ranks.has(rank) or not rank.is_ahead_of(@cutoff)
}

pub inline fn Leaders.offer(edit self, rank: Rank) {
  proved require not @ranks.has(rank)

  claim @top == old @top, not (old @cutoff).is_ahead_of(@cutoff)
  claim every kept in @ranks { kept == rank or (old @ranks).has(kept) }
  claim every other: Rank {
    if other == rank or (old self).have_seen(other) { @have_seen(other) }
  }

  if not rank.is_ahead_of(@cutoff) { return }
  at = @ranks.partition_point(other => other.is_ahead_of(rank))
  @ranks.insert(at, rank)
  @ranks.truncate(@top)
  if @ranks.size == @top { @cutoff = @ranks[@top - 1] }
}

// A list in a proof may be of any length, but a Rank's position has to fit in a Size. Every list
// that the program can hold is this short, so it's no limit on the works.
pub spec fn can_be_ranked(work_count: Int) -> Bool { work_count <= Size.max_items() }

pub spec fn rank_at(settled: [Settlement], position: Size) -> Rank {
  require position < settled.size

  Rank { amount: settled[position].claim_amount, position }
}

pub spec fn Leaders.are_among(self, settled: [Settlement]) -> Bool {
  every rank in @ranks {
    rank.position < settled.size and rank == rank_at(settled, rank.position)
  }
}

pub fn Leaders.positions(self, settled: ProofOnly<List<Settlement>>) -> List<Size> {
  proved require can_be_ranked(settled.size), @are_among(settled)
  proved require every position in 0..settled.size { @have_seen(rank_at(settled, position)) }

  claim are_largest(result, @top, claim_amounts(settled))

  @ranks.map(rank => rank.position)
}
