// Runs every scenario over every work with the vector code, on all cores.
import parallel
import ./damage { Scenario }
import ./inventory { Packed }
import ./money { Amount, Francs }
import ./largest { Claim }
import ./outcome { Outcome, Totals }
import ./vector { Block, Results, block_size }

// A block is unpacked once for this many scenarios.
pub const scenarios_per_pass = 64

// The cores share out this many stretches of the file.
const stretch_count = 8

// One scenario's outcome over some consecutive works. A later claim has to be more than `cutoff` to
// be among the largest. Equal claims in `contenders` are in the file's order.
type Tally { top: Size, cutoff: Francs, totals: Totals = Totals {}, contenders: List<Claim> = [] }

fn Tally.new(top: Size) -> Tally {
  Tally { top, cutoff: if top == 0 { money.max_amount } else { 0 } }
}

fn Tally.keep_largest(edit self) {
  @contenders.sort_by_int(filed => -filed.settlement.claim_amount.units)
  @contenders.truncate(@top)
  if @contenders.size == @top and @contenders.last() is some(least) {
    @cutoff = least.settlement.claim_amount
  }
}

fn Tally.enter(edit self, filed: Claim) {
  @contenders.push(filed)
  if @contenders.size >= 2 * @top { @keep_largest() }
}

fn Tally.rank(edit self, results: Results, first_position: Size) {
  var claims_before = @totals.claims
  for slot in 0..block_size {
    amount = results.claim_at(slot)
    if amount > @cutoff {
      settlement = results.settlement_at(slot)
      @enter(Claim { position: first_position + slot, settlement, claims_before })
    }

    claims_before += amount
  }
}

fn Tally.append(edit self, later: Tally) {
  for filed in later.contenders {
    if filed.settlement.claim_amount > @cutoff {
      @enter(Claim { ..filed, claims_before: @totals.claims + filed.claims_before })
    }
  }

  @totals.add_all(later.totals)
}

fn Tally.finish(take self) -> Outcome {
  @keep_largest()
  Outcome { totals: @totals, largest: take @contenders }
}

fn add_block(edit tallies: [Tally], scenarios: [Scenario], works: [Packed], first_position: Size) {
  var block = Block(), results = Results()
  block.load(works[first_position..].first_items(block_size))
  for i, edit tally in tallies {
    summary = block.settle(scenarios[i], edit results)

    // Few blocks hold one of the largest claims, so most are never read a lane at a time.
    if summary.largest_claim > tally.cutoff { tally.rank(results, first_position) }
    tally.totals.add_all(summary.totals)
  }
}

// The plain version of `outcomes`.
pub fn plain_outcomes(works: [Packed], scenarios: [Scenario], top: Size) -> List<Outcome> {
  outcome.plain_outcomes(works.map(packed => packed.work()), scenarios, top)
}

// Gives each scenario's totals and its `top` largest claims.
pub fn outcomes(works: [Packed], scenarios: [Scenario], top: Size) -> List<Outcome> {
  tested claim same as plain_outcomes

  var finished = List<Outcome>()
  for pass in scenarios.chunks(scenarios_per_pass) {
    tallies = parallel.fold(
      works.size.ceil_div(block_size),
      stretch_count,
      List.filled(pass.size, Tally(top)),
      (edit tallies, number) => add_block(edit tallies, pass, works, number * block_size),
      (edit tallies, take later) => for i, edit tally in tallies { tally.append(later[i]) },
    )
    for tally in take tallies { finished.push(tally.finish()) }
  }

  finished
}

// Gives just the total of each scenario's claims, on one core.
pub fn total_claims(works: [Packed], scenarios: [Scenario]) -> List<Amount> {
  var block = Block(), results = Results(), claims = List<Amount>.filled(scenarios.size, 0)
  for some_works in works.chunks(block_size) {
    block.load(some_works)
    for i, scenario in scenarios {
      claims[i] += block.settle(scenario, edit results).totals.claims
    }
  }

  claims
}
