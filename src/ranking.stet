// Finds which works have a scenario's largest claims, while settling few of them.
//
// It starts with the works that could claim the most, which is usually enough. After a mild
// scenario it goes on to the bands where another work might claim as much.
import parallel
import ./bands { Bands, Levels }
import ./damage { Scenario }
import ./inventory { Packed, settle_packed }
import ./largest { are_largest }
import ./leaders { Leaders, Rank, are_in_order, can_be_ranked, no_claim, rank_at }
import ./money { whole }
import ./settling { Settlement }
import ./vector { Block, Results, block_size }
import ./work_claims { claim_amounts }
import ./works { Work }

// About this many works are looked at to choose the dear ones.
const sample_size = 8192

// The cores share out this many stretches of the file.
const stretch_count = 8

// No claim for the work is ahead of this.
inline fn ceiling(work: Work, position: Size) -> Rank {
  require work.deductible <= work.agreed_value

  claim result.position == position
  claim every scenario: Scenario {
    settling.settle(work, scenario).claim_amount <= result.amount
  }

  Rank {
    amount: min(work.agreed_value - work.deductible, work.limit else work.agreed_value),
    position,
  }
}

// What's known of a band's works, apart from the dear ones. `worst` is a made-up work with their
// highest value, their lowest shelf and their lowest threshold.
data Envelope { worst: Work, ceiling: Rank }

spec fn Envelope.contains(self, other: Envelope) -> Bool {
  damage.share_a_fire(other.worst, @worst)
    and other.worst.agreed_value <= @worst.agreed_value
    and other.worst.shelf_cm >= @worst.shelf_cm
    and other.worst.write_off_percent >= @worst.write_off_percent
    and not other.ceiling.is_ahead_of(@ceiling)
}

inline fn Envelope.of(works: [Packed], position: Size) -> Envelope {
  work = works[position].work()
  Envelope { worst: work, ceiling: ceiling(work, position) }
}

// No claim in the envelope can beat a cutoff that it's passed over for.
proof fn passed_over_rightly(
  envelope: Envelope,
  cutoff: Rank,
  scenario: Scenario,
  work: Work,
  position: Size,
) {
  require work.deductible <= work.agreed_value
  require envelope.contains(Envelope { worst: work, ceiling: ceiling(work, position) })
  require not envelope.may_beat(cutoff, scenario)
  require cutoff.amount > 0 or cutoff.position == 0

  spec settled = settling.settle(work, scenario)
  claim not Rank { amount: settled.claim_amount, position }.is_ahead_of(cutoff)

  damage.lower_is_worse(work, envelope.worst, scenario)
  damage.damage_grows(
    work,
    envelope.worst,
    damage.harm(work, scenario),
    damage.harm(envelope.worst, scenario),
  )
  prove settled.loss.units * envelope.worst.write_off_percent.units
    <= (settled.damage.total() + scenario.transport_rate).units * whole
}

inline fn widen(edit envelope: Envelope?, other: Envelope) {
  proved require if envelope is some(known) { damage.share_a_fire(known.worst, other.worst) }

  claim envelope is some(wider)
    and wider.contains(other)
    and if old envelope is some(known) { wider.contains(known) }

  if edit envelope is some(known) {
    known.worst.agreed_value = max(known.worst.agreed_value, other.worst.agreed_value)
    known.worst.shelf_cm = min(known.worst.shelf_cm, other.worst.shelf_cm)
    known.worst.write_off_percent =
      min(known.worst.write_off_percent, other.worst.write_off_percent)
    if other.ceiling.is_ahead_of(known.ceiling) { known.ceiling = other.ceiling }
  } else {
    envelope = other
  }
}

// No work's damage is more than `worst`'s, and one that's written off is worth no more than its
// damage divided by its threshold. One that's restored loses at most its damage and transport.
fn Envelope.may_beat(self, cutoff: Rank, scenario: Scenario) -> Bool {
  if not @ceiling.is_ahead_of(cutoff) { return false }
  most_damage = damage.estimate(@worst, scenario).total()
  most_cost = most_damage + scenario.transport_rate
  most_damage > 0
    and most_cost.units * whole >= cutoff.amount.units * @worst.write_off_percent.units
}

// The dear works' ceilings, and each band's envelope for the others.
type Survey { dear: List<Rank>, envelopes: List<Envelope?> }

spec fn ceiling_at(works: [Packed], position: Size) -> Rank {
  require position < works.size

  ceiling(works[position].work(), position)
}

// They're the ceilings that are ahead of the boundary, of the works from `start` up to `end`.
spec fn are_dear(dear: [Rank], works: [Packed], boundary: Rank, start: Int, end: Int) -> Bool {
  0 <= start <= end <= works.size
    and can_be_ranked(works.size)
    and (every rank in dear {
      start <= rank.position < end
        and rank == ceiling_at(works, rank.position)
        and rank.is_ahead_of(boundary)
    })
    and every position in start..end {
      if ceiling_at(works, position).is_ahead_of(boundary) { dear.has(ceiling_at(works, position)) }
    }
}

spec fn follow_the_file(ranks: [Rank]) -> Bool {
  every j in 0..ranks.size {
    every i in 0..j { ranks[i].position < ranks[j].position }
  }
}

// Each envelope is like the works of its band.
spec fn suit_their_bands(envelopes: [Envelope?], levels: Levels) -> Bool {
  envelopes.size == levels.band_count and every band, envelope in envelopes {
    if envelope is some(known) { levels.band_for(known.worst) == band }
  }
}

// Each of these works that isn't dear is in its band's envelope.
spec fn enclose(
  envelopes: [Envelope?],
  works: [Packed],
  levels: Levels,
  boundary: Rank,
  start: Int,
  end: Int,
) -> Bool {
  0 <= start <= end <= works.size
    and can_be_ranked(works.size)
    and suit_their_bands(envelopes, levels)
    and every position in start..end {
      ceiling_at(works, position).is_ahead_of(boundary)
        or (envelopes[levels.band_of(works[position])] is some(known)
          and known.contains(Envelope.of(works, position)))
    }
}

spec fn Survey.covers(
  self,
  works: [Packed],
  levels: Levels,
  boundary: Rank,
  start: Int,
  end: Int,
) -> Bool {
  are_dear(@dear, works, boundary, start, end)
    and follow_the_file(@dear)
    and enclose(@envelopes, works, levels, boundary, start, end)
}

// About `dear_count` works have a ceiling that's ahead of the result.
fn boundary_of_dear(works: [Packed], dear_count: Size) -> Rank {
  stride = works.size / sample_size + 1
  if dear_count / stride >= works.size / stride { return no_claim }
  var leaders = Leaders(dear_count / stride + 1)
  for position in 0..works.size by stride {
    invariant every rank in leaders.ranks { rank.position < position }

    leaders.offer(ceiling(works[position].work(), position))
  }

  leaders.cutoff
}

fn Survey.of_stretch(
  works: [Packed],
  levels: Levels,
  boundary: Rank,
  start: Size,
  end: Size,
) -> Survey {
  require start <= end <= works.size

  claim result.covers(works, levels, boundary, start, end)

  var dear = List<Rank>(), envelopes = List<Envelope?>.filled(levels.band_count, none)
  for position in start..end {
    invariant are_dear(dear, works, boundary, start, position), follow_the_file(dear)
    invariant enclose(envelopes, works, levels, boundary, start, position)

    own = Envelope.of(works, position)
    if own.ceiling.is_ahead_of(boundary) {
      dear.push(own.ceiling)
    } else {
      widen_band(edit envelopes, levels, levels.band_of(works[position]), own)
    }
  }

  Survey { dear, envelopes }
}

inline fn widen_band(edit envelopes: List<Envelope?>, levels: Levels, band: Size, other: Envelope) {
  proved require suit_their_bands(envelopes, levels), levels.band_for(other.worst) == band

  claim suit_their_bands(envelopes, levels), band < envelopes.size
  claim envelopes[band] is some(wider) and wider.contains(other)
  claim every number, envelope in old envelopes {
    if envelope is some(known) { envelopes[number] is some(wider) and wider.contains(known) }
  }

  // One made-up work can stand for a band, since a fire harms all of its works alike.
  proof if envelopes[band] is some(known) {
    bands.band_shares_a_fire(levels, known.worst, other.worst)
  }

  widen(edit envelopes[band], other)
}

// `later` is of the works from `start` up to `end`.
fn Survey.append(
  edit self,
  later: Survey,
  works: [Packed],
  levels: Levels,
  boundary: Rank,
  start: Size,
  end: Size,
) {
  proved require @covers(works, levels, boundary, 0, start),
    later.covers(works, levels, boundary, start, end)

  claim @covers(works, levels, boundary, 0, end)

  @dear.extend(later.dear)
  for band, envelope in later.envelopes {
    invariant enclose(@envelopes, works, levels, boundary, 0, start)
    invariant every done in 0..band {
      if later.envelopes[done] is some(known) {
        @envelopes[done] is some(wider) and wider.contains(known)
      }
    }

    if envelope is some(other) { widen_band(edit @envelopes, levels, band, other) }
  }
}

fn Survey.new(works: [Packed], levels: Levels, boundary: Rank) -> Survey {
  claim result.covers(works, levels, boundary, 0, works.size)

  stretch_size = works.size / stretch_count + 1
  stretches = parallel.filled_by(stretch_count, number => {
    Survey.of_stretch(
      works,
      levels,
      boundary,
      min(number * stretch_size, works.size),
      min((number + 1) * stretch_size, works.size),
    )
  })

  var survey = Survey.of_stretch(works, levels, boundary, 0, 0)
  for number, later in stretches {
    (start, end) =
      (min(number * stretch_size, works.size), min((number + 1) * stretch_size, works.size))
    survey.append(later, works, levels, boundary, start, end)
  }

  survey
}

// `dear` is in order, and `blocks` has the same works. No other work is ahead of `boundary`.
pub type Ranking {
  boundary: Rank,
  dear: List<Rank>,
  blocks: List<Block>,
  envelopes: List<Envelope?>,
  pub readonly bands: ProofOnly<Bands>,
}
  claim are_dear(@dear, @bands.works, @boundary, 0, @bands.works.size), are_in_order(@dear)
  claim enclose(@envelopes, @bands.works, @bands.levels, @boundary, 0, @bands.works.size)
  claim @blocks.size == @dear.size.ceil_div(block_size)
  claim every number, block in @blocks {
    block.works == @dear[number * block_size..min((number + 1) * block_size, @dear.size)].map(
      rank => @bands.works[rank.position]
    )
  }

pub fn Ranking.new(works: [Packed], bands: Bands, dear_count: Size) -> Ranking {
  proved require bands.works == works

  claim identical(result.bands, bands)

  boundary = boundary_of_dear(works, dear_count)
  Survey { dear: in_file_order, envelopes } = Survey(works, bands.levels, boundary)
  dear = in_order(in_file_order)
  blocks = List.filled_by(dear.size.ceil_div(block_size), number => {
    Block.of(
      dear[number * block_size..min((number + 1) * block_size, dear.size)].map(
        rank => works[rank.position]
      )
    )
  })

  Ranking { boundary, dear, blocks, envelopes, bands: proof_only(bands) }
}

fn in_order(take ranks: List<Rank>) -> List<Rank> {
  proved require follow_the_file(ranks)

  claim are_in_order(result), every rank: Rank { result.has(rank) == ranks.has(rank) }

  ranks.sort_by_int(rank => -rank.amount.units)
  ranks
}

// The leaders have seen the first `count` dear works, and hold no others.
spec fn Ranking.has_offered(self, count: Int, leaders: Leaders, settled: [Settlement]) -> Bool {
  0 <= count <= @dear.size
    and settled.size == @bands.works.size
    and leaders.are_among(settled)
    and (every k in 0..count { leaders.have_seen(rank_at(settled, @dear[k].position)) })
    and every rank in leaders.ranks {
      any k in 0..count { @dear[k].position == rank.position }
    }
}

fn Ranking.offer_dear(self, edit leaders: Leaders, scenario: Scenario) {
  proved require leaders.ranks.is_empty()

  spec settled = settle_packed(@bands.works, scenario)
  claim leaders.top == old leaders.top, @has_offered(@dear.size, leaders, settled)

  var results = Results()
  for number, block in @blocks {
    invariant leaders.top == old leaders.top,
      @has_offered(min(number * block_size, @dear.size), leaders, settled)

    (start, end) = (number * block_size, min((number + 1) * block_size, @dear.size))
    if not @dear[start].is_ahead_of(leaders.cutoff) {
      proof rest_are_behind(self, leaders, scenario, start)
      return
    }

    spec in_block = settle_packed(block.works, scenario)
    prove in_block.size == end - start
    prove every k in start..end { in_block[k - start] == settled[@dear[k].position] }
    if block.settle(scenario, edit results).largest_claim < leaders.cutoff.amount { continue }
    for k in start..end {
      invariant leaders.top == old leaders.top, @has_offered(k, leaders, settled)

      if not @dear[k].is_ahead_of(leaders.cutoff) { return }

      prove results.slot_is(k - start, settled[@dear[k].position])
      leaders.offer(Rank { amount: results.claim_at(k - start), position: @dear[k].position })
    }
  }
}

proof fn rest_are_behind(ranking: Ranking, leaders: Leaders, scenario: Scenario, count: Int) {
  spec settled = settle_packed(ranking.bands.works, scenario)

  require ranking.has_offered(count, leaders, settled), count < ranking.dear.size
  require not ranking.dear[count].is_ahead_of(leaders.cutoff)

  claim ranking.has_offered(ranking.dear.size, leaders, settled)
}

// The search comes to a work once it's past the dear ones, the earlier bands, and this band's
// works before `end`.
spec fn Ranking.has_passed(self, position: Size, band: Int, end: Int) -> Bool {
  require position < @bands.works.size

  own = @bands.levels.band_of(@bands.works[position])
  ceiling_at(@bands.works, position).is_ahead_of(@boundary)
    or own < band
    or (own == band and position < end)
}

// The leaders have seen all of the works that it has passed, and hold no others.
spec fn Ranking.has_searched(
  self,
  band: Int,
  end: Int,
  leaders: Leaders,
  settled: [Settlement],
) -> Bool {
  settled.size == @bands.works.size
    and leaders.are_among(settled)
    and (every position in 0..settled.size {
      if @has_passed(position, band, end) { leaders.have_seen(rank_at(settled, position)) }
    })
    and every rank in leaders.ranks { @has_passed(rank.position, band, end) }
}

fn Ranking.offer_band(
  self,
  edit leaders: Leaders,
  works: [Packed],
  scenario: Scenario,
  band: Size,
  positions: [Size],
) {
  spec settled = settle_packed(works, scenario)
  proved require @bands.works == works, @bands.has_at(band, positions, works.size)
  proved require @has_searched(band, 0, leaders, settled)

  claim leaders.top == old leaders.top, @has_searched(band + 1, 0, leaders, settled)

  for position in positions { works.prefetch(position) }
  for k, position in positions {
    invariant @has_searched(
      band,
      if k < positions.size { positions[k] } else { works.size },
      leaders,
      settled,
    )

    work = works[position].work()
    most = ceiling(work, position)
    if most.is_ahead_of(leaders.cutoff) and not most.is_ahead_of(@boundary) {
      leaders.offer(Rank { amount: settling.settle(work, scenario).claim_amount, position })
    }

    prove leaders.have_seen(rank_at(settled, position))
  }
}

proof fn band_is_behind(ranking: Ranking, leaders: Leaders, scenario: Scenario, band: Size) {
  spec works = ranking.bands.works
  spec settled = settle_packed(works, scenario)

  require ranking.has_searched(band, 0, leaders, settled), band < ranking.envelopes.size
  require not (ranking.envelopes[band] is some(known) and known.may_beat(leaders.cutoff, scenario))

  claim ranking.has_searched(band + 1, 0, leaders, settled)

  prove every position in 0..works.size {
    if ranking.has_passed(position, band + 1, 0) { leaders.have_seen(rank_at(settled, position)) }
  } by {
    if ranking.has_passed(position, band + 1, 0)
        and not ranking.has_passed(position, band, 0)
        and ranking.envelopes[band] is some(known) {
      passed_over_rightly(known, leaders.cutoff, scenario, works[position].work(), position)
    }
  }
}

// Gives the positions of the `top` largest claims, starting with the largest. Returns none sooner
// than look at more than `budget` works besides the dear ones.
pub fn Ranking.largest(
  self,
  works: [Packed],
  bands: Bands,
  scenario: Scenario,
  top: Size,
  budget: Size,
) -> List<Size>? {
  proved require identical(@bands, bands), bands.works == works

  spec settled = settle_packed(works, scenario)
  claim if result is some(positions) { are_largest(positions, top, claim_amounts(settled)) }

  if top == 0 { return [] }
  var leaders = Leaders(top), looked_at = 0
  @offer_dear(edit leaders, scenario)
  for band, envelope in @envelopes {
    invariant leaders.top == top, @has_searched(band, 0, leaders, settled)

    if not @boundary.is_ahead_of(leaders.cutoff) { break }
    if not (envelope is some(known) and known.may_beat(leaders.cutoff, scenario)) {
      proof band_is_behind(self, leaders, scenario, band)
      continue
    }

    positions = bands.positions(band)
    looked_at += positions.size
    if looked_at > budget { return none }
    @offer_band(edit leaders, works, scenario, band, positions)
  }

  leaders.positions(proof_only(settled))
}
