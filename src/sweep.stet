// Runs every scenario over every work with the vector code, on all cores.
import parallel
import ./contenders { Contenders }
import ./damage { Scenario }
import ./inventory { Packed, settle_packed }
import ./outcome { Outcome, Totals }
import ./settling { Settlement, claims_of }
import ./vector { Block, Results, block_size }
import ./work_claims { Claim, has_ties_in_order, include_largest }

// A block is unpacked once for this many scenarios.
pub const scenarios_per_pass = 64

// The cores share out this many stretches of the file.
const stretch_count = 8

// One scenario's outcome over the works so far.
type Tally { totals: Totals, contenders: Contenders }

spec fn Tally.covers(self, top: Int, settled: [Settlement], end: Int) -> Bool {
  @contenders.top == top and @contenders.cover(settled, end) and @totals.adds_up(settled[..end])
}

fn Tally.rank(
  edit self,
  results: Results,
  settled: ProofOnly<List<Settlement>>,
  start: Size,
  end: Size,
) {
  proved require start <= end <= settled.size, results.are(settled[start..end])
  proved require @contenders.cover(settled, start),
    @totals.claims.units == claims_of(settled[..start])

  claim @contenders.cover(settled, end),
    @contenders.top == old @contenders.top,
    @totals == old @totals

  var claims_before = @totals.claims
  for slot in 0..end - start {
    invariant @contenders.cover(settled, start + slot), @contenders.top == old @contenders.top
    invariant claims_before.units == claims_of(settled[..start + slot])

    amount = results.claim_at(slot)
    if amount > @contenders.cutoff {
      settlement = results.settlement_at(slot)
      @contenders.enter(Claim { position: start + slot, settlement, claims_before }, settled)
    }

    claims_before += amount
  }
}

// The block has the works from `start` up to `end`.
inline fn Tally.add(
  edit self,
  block: Block,
  scenario: Scenario,
  edit results: Results,
  settled: ProofOnly<List<Settlement>>,
  start: Size,
  end: Size,
) {
  proved require start <= end <= settled.size,
    settle_packed(block.works, scenario) == settled[start..end]
  proved require @covers(@contenders.top, settled, start)

  claim @covers(old @contenders.top, settled, end)

  summary = block.settle(scenario, edit results)

  // Few blocks hold one of the largest claims, so most are never read a lane at a time.
  if summary.largest_claim > @contenders.cutoff {
    @rank(results, settled, start, end)
  } else {
    proof contenders.pass_over(@contenders, settled, start, end)
  }

  prove settled[..end] == settled[..start] + settled[start..end]
  @totals.add_all(summary.totals)
}

// Gives each scenario's outcome for just these works, on one core.
fn sweep_stretch(works: [Packed], scenarios: [Scenario], top: Size) -> List<Outcome> {
  claim are_right(result, works, scenarios, top)

  var block = Block(), results = Results(), start: Size = 0
  var tallies =
    List.filled(scenarios.size, Tally { totals: Totals {}, contenders: Contenders(top) })
  while start < works.size {
    invariant every i, tally in tallies {
      tally.covers(top, settle_packed(works, scenarios[i]), start)
    }

    end = min(start + block_size, works.size)
    block.load(works[start..end])
    for i, scenario in scenarios {
      invariant every j, tally in tallies {
        tally.covers(top, settle_packed(works, scenarios[j]), if j < i { end } else { start })
      }

      tallies[i].add(
        block,
        scenario,
        edit results,
        proof_only(settle_packed(works, scenario)),
        start,
        end,
      )
    }

    start = end
  }

  var found = List<Outcome>()
  for i, tally in take tallies {
    invariant are_right(found, works, scenarios[..i], top)

    found.push(Outcome {
      totals: tally.totals,
      largest: tally.contenders.finish(proof_only(settle_packed(works, scenarios[i]))),
    })
  }

  found
}

// Adds the outcome of the works from `start` up to `end` to that of the earlier ones.
fn append(
  edit totals: Totals,
  edit claims: List<Claim>,
  later: Outcome,
  top: Size,
  settled: ProofOnly<List<Settlement>>,
  start: Size,
  end: Size,
) {
  proved require start <= end <= settled.size, later.is_right(top, settled[start..end])
  proved require totals.adds_up(settled[..start]),
    include_largest(claims, top, settled[..start]),
    has_ties_in_order(claims)

  claim totals.adds_up(settled[..end]),
    include_largest(claims, top, settled[..end]),
    has_ties_in_order(claims)

  earlier_claims = totals.claims
  moved = later.largest.map(filed => Claim {
    ..filed,
    position: start + filed.position,
    claims_before: earlier_claims + filed.claims_before,
  })

  proof work_claims.joins(claims, later.largest, moved, top, settled[..start], settled[start..end])
  claims.append(moved)
  totals.add_all(later.totals)
}

fn sweep_pass(works: [Packed], scenarios: [Scenario], top: Size) -> List<Outcome> {
  claim are_right(result, works, scenarios, top)

  stretch_size = max(works.size.ceil_div(stretch_count), 1).round_up(block_size)
  by_stretch = parallel.filled_by(works.size.ceil_div(stretch_size), number => {
    sweep_stretch(
      works[number * stretch_size..min((number + 1) * stretch_size, works.size)],
      scenarios,
      top,
    )
  })

  parallel.filled_by(scenarios.size, i => join(by_stretch, i, stretch_size, top, works, scenarios))
}

// Joins the stretches' outcomes for scenario `i`.
fn join(
  by_stretch: [List<Outcome>],
  i: Size,
  stretch_size: Size,
  top: Size,
  works: [Packed],
  scenarios: [Scenario],
) -> Outcome {
  proved require i < scenarios.size,
    stretch_size > 0,
    by_stretch.size == works.size.ceil_div(stretch_size)
  proved require every number, found in by_stretch {
    are_right(
      found,
      works[number * stretch_size..min((number + 1) * stretch_size, works.size)],
      scenarios,
      top,
    )
  }

  spec settled = settle_packed(works, scenarios[i])
  claim result.is_right(top, settled)

  var totals = Totals {}, claims = List<Claim>()
  for number, found in by_stretch {
    spec done = settled[..min(number * stretch_size, works.size)]

    invariant totals.adds_up(done), include_largest(claims, top, done), has_ties_in_order(claims)

    start = number * stretch_size
    end = min((number + 1) * stretch_size, works.size)
    proof inventory.settled_in_parts(works, scenarios[i], start, end)
    append(edit totals, edit claims, found[i], top, proof_only(settled), start, end)
  }

  work_claims.finish(edit claims, top, proof_only(settled))
  Outcome { totals, largest: copy claims[..] }
}

// Each scenario has its totals and its `top` largest claims, by the plain code's settlements.
pub spec fn are_right(found: [Outcome], works: [Packed], scenarios: [Scenario], top: Int) -> Bool {
  found.size == scenarios.size
    and every i, scenario in scenarios { found[i].is_right(top, settle_packed(works, scenario)) }
}

proof fn only_one_is_right(
  first: [Outcome],
  second: [Outcome],
  works: [Packed],
  scenarios: [Scenario],
  top: Int,
) {
  require are_right(first, works, scenarios, top), are_right(second, works, scenarios, top)

  claim first == second

  prove every i, scenario in scenarios { first[i] == second[i] } by {
    outcome.outcome_is_unique(first[i], second[i], top, settle_packed(works, scenario))
  }
}

// The plain version of `outcomes`.
pub fn plain_outcomes(works: [Packed], scenarios: [Scenario], top: Size) -> List<Outcome> {
  claim are_right(result, works, scenarios, top)

  unpacked = works.map(packed => packed.work())
  outcome.plain_outcomes(unpacked, scenarios, top)
}

// Gives each scenario's totals and its `top` largest claims.
pub fn outcomes(works: [Packed], scenarios: [Scenario], top: Size) -> List<Outcome> {
  claim are_right(result, works, scenarios, top)
  claim if plain_outcomes(works, scenarios, top) returns plain { result == plain } by {
    only_one_is_right(result, plain_outcomes(works, scenarios, top), works, scenarios, top)
  }

  // This adds that it doesn't panic where the plain code wouldn't.
  tested claim same as plain_outcomes

  var found = List<Outcome>()
  while found.size < scenarios.size {
    found.append(sweep_pass(works, scenarios[found.size..].first_items(scenarios_per_pass), top))
  }

  found
}

// Gives just each scenario's totals, on one core.
pub fn add_up(works: [Packed], scenarios: [Scenario]) -> List<Totals> {
  claim result.size == scenarios.size
  claim every i, scenario in scenarios { result[i].adds_up(settle_packed(works, scenario)) }

  sweep_stretch(works, scenarios, 0).map(found => found.totals)
}
