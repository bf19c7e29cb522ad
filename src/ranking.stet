// Finds which works have a scenario's largest claims, while settling few of them.
//
// It starts with the works that could claim the most, which is usually enough. After a mild night
// it goes on to the bands where another work might claim as much.
import parallel
import ./bands { Bands }
import ./damage { Scenario }
import ./inventory { Packed }
import ./money { Francs, whole }
import ./policy
import ./vector { Block, Results, block_size }
import ./works { Work }

// About this many works are looked at to choose the dear ones.
const sample_size = 8192

// The cores share out this many stretches of the file.
const stretch_count = 8

// A claim, or a bound on one. Of two equal amounts, the earlier work's is ahead.
data Rank { amount: Francs, position: Size }

// Every claim is ahead of this.
const no_claim = Rank { amount: 0, position: 0 }

inline fn Rank.is_ahead_of(self, other: Rank) -> Bool {
  @amount > other.amount or (@amount == other.amount and @position < other.position)
}

// No claim for the work is ahead of this.
inline fn ceiling(work: Work, position: Size) -> Rank {
  claim result.position == position
  claim if work.deductible <= work.agreed_value {
    every scenario: Scenario { policy.settle(work, scenario).claim_amount <= result.amount }
  }

  Rank {
    amount: min(work.agreed_value - work.deductible, work.limit else work.agreed_value),
    position,
  }
}

// The `top` best claims so far, in order. Another has to be ahead of `cutoff` to join them.
type Leaders { top: Size, ranks: List<Rank> = [], cutoff: Rank = no_claim } where top > 0

inline fn Leaders.offer(edit self, rank: Rank) {
  if not rank.is_ahead_of(@cutoff) { return }
  @ranks.insert(@ranks.partition_point(other => other.is_ahead_of(rank)), rank)
  @ranks.truncate(@top)
  if @ranks.size == @top { @cutoff = @ranks[@top - 1] }
}

// What's known of a band's works, apart from the dear ones. `worst` is a made-up work with their
// highest value, their lowest shelf and their lowest threshold.
data Envelope { worst: Work, ceiling: Rank }

spec fn Envelope.holds(self, work: Work, position: Size) -> Bool {
  work.deductible <= work.agreed_value
    and damage.share_a_fire(work, @worst)
    and work.agreed_value <= @worst.agreed_value
    and work.shelf_cm >= @worst.shelf_cm
    and work.write_off_percent >= @worst.write_off_percent
    and not ceiling(work, position).is_ahead_of(@ceiling)
}

// No claim in the envelope can beat a cutoff that it's passed over for.
pub proof fn passed_over_rightly(
  envelope: Envelope,
  cutoff: Rank,
  scenario: Scenario,
  work: Work,
  position: Size,
) {
  require envelope.holds(work, position), not envelope.may_beat(cutoff, scenario)
  require 0 <= cutoff.amount <= money.max_work_amount, cutoff.amount > 0 or cutoff.position == 0

  spec settled = policy.settle(work, scenario)
  claim not Rank { amount: settled.claim_amount, position }.is_ahead_of(cutoff)

  damage.lower_is_worse(work, envelope.worst, scenario)
  damage.damage_grows(
    work,
    envelope.worst,
    damage.harm(work, scenario),
    damage.harm(envelope.worst, scenario),
  )
  prove settled.loss.units * work.write_off_percent.units <= settled.damage.total().units * whole
  prove settled.loss.units * envelope.worst.write_off_percent.units
    <= settled.damage.total().units * whole
}

inline fn widen(edit envelope: Envelope?, other: Envelope) {
  if edit envelope is some(known) {
    known.worst.agreed_value = max(known.worst.agreed_value, other.worst.agreed_value)
    known.worst.shelf_cm = min(known.worst.shelf_cm, other.worst.shelf_cm)
    known.worst.write_off_percent =
      min(known.worst.write_off_percent, other.worst.write_off_percent)
    if other.ceiling.is_ahead_of(known.ceiling) { known.ceiling = other.ceiling }
  } else {
    envelope = other
  }
}

// No work's damage is more than `worst`'s, and one that's written off is worth no more than its
// damage divided by its threshold.
fn Envelope.may_beat(self, cutoff: Rank, scenario: Scenario) -> Bool {
  if not @ceiling.is_ahead_of(cutoff) { return false }
  most_damage = damage.estimate(@worst, scenario).total()
  most_damage > 0
    and most_damage.units * whole >= cutoff.amount.units * @worst.write_off_percent.units
}

// The dear works' ceilings, and each band's envelope for the others.
type Survey { dear: List<Rank>, envelopes: List<Envelope?> }

// About `dear_count` works have a ceiling that's ahead of the result.
fn boundary_of_dear(works: [Packed], dear_count: Size) -> Rank {
  stride = works.size / sample_size + 1
  if dear_count / stride >= works.size / stride { return no_claim }
  var leaders = Leaders { top: dear_count / stride + 1 }
  for position in 0..works.size by stride {
    leaders.offer(ceiling(works[position].work(), position))
  }

  leaders.cutoff
}

fn Survey.new(works: [Packed], bands: Bands, boundary: Rank) -> Survey {
  parallel.fold(
    works.size,
    stretch_count,
    Survey { dear: [], envelopes: List.filled(bands.levels.band_count, none) },
    (edit survey, position) => {
      work = works[position].work()
      most = ceiling(work, position)
      if most.is_ahead_of(boundary) {
        survey.dear.push(most)
      } else {
        band = bands.levels.band_of(works[position])
        widen(edit survey.envelopes[band], Envelope { worst: work, ceiling: most })
      }
    },
    (edit survey, take later) => {
      survey.dear.extend(later.dear)
      for band, envelope in later.envelopes {
        if envelope is some(other) { widen(edit survey.envelopes[band], other) }
      }
    },
  )
}

// `dear` is in order, and `blocks` has the same works. No other work is ahead of `boundary`.
pub type Ranking {
  boundary: Rank,
  dear: List<Rank>,
  blocks: List<Block>,
  envelopes: List<Envelope?>,
}

pub fn Ranking.new(works: [Packed], bands: Bands, dear_count: Size) -> Ranking {
  boundary = boundary_of_dear(works, dear_count)
  var survey = Survey(works, bands, boundary)
  survey.dear.sort_by_int(rank => -rank.amount.units)
  blocks =
    survey.dear.chunks(block_size).map(ranks => Block.of(ranks.map(rank => works[rank.position])))
  Ranking { boundary, dear: take survey.dear, blocks, envelopes: take survey.envelopes }
}

fn Ranking.offer_dear(self, edit leaders: Leaders, scenario: Scenario) {
  var results = Results()
  for number, block in @blocks {
    ceilings = @dear[number * block_size..].first_items(block_size)
    if not ceilings[0].is_ahead_of(leaders.cutoff) { return }
    if block.settle(scenario, edit results).largest_claim < leaders.cutoff.amount { continue }
    for slot, most in ceilings {
      if not most.is_ahead_of(leaders.cutoff) { return }
      leaders.offer(Rank { amount: results.claim_at(slot), position: most.position })
    }
  }
}

// Gives the positions of the `top` largest claims, starting with the largest. Returns none sooner
// than look at more than `budget` works besides the dear ones.
pub fn Ranking.largest(
  self,
  works: [Packed],
  bands: Bands,
  scenario: Scenario,
  top: Size,
  budget: Size,
) -> List<Size>? {
  if top == 0 { return [] }
  var leaders = Leaders { top }, looked_at = 0
  @offer_dear(edit leaders, scenario)
  for band, envelope in @envelopes {
    if not @boundary.is_ahead_of(leaders.cutoff) { break }
    if not (envelope is some(known) and known.may_beat(leaders.cutoff, scenario)) { continue }

    positions = bands.positions(band)
    looked_at += positions.size
    if looked_at > budget { return none }
    for position in positions { works.prefetch(position) }
    for position in positions {
      work = works[position].work()
      most = ceiling(work, position)
      if most.is_ahead_of(leaders.cutoff) and not most.is_ahead_of(@boundary) {
        leaders.offer(Rank { amount: policy.settle(work, scenario).claim_amount, position })
      }
    }
  }

  leaders.ranks.map(rank => rank.position)
}
