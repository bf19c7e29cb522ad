// Runs every scenario over every work with the vector code, on all cores.
import parallel
import ./damage { Scenario }
import ./money { Francs }
import ./outcome { Claim, Outcome, Totals }
import ./vector { Block, Results, block_size }
import ./works { Work }

// A block is read from memory once for this many scenarios.
const scenarios_per_pass = 16

// One scenario's outcome over the blocks so far. The heap starts with the claim that would be the
// next to drop out.
type Tally { top: Size, totals: Totals = Totals {}, largest: Heap<Claim> = Heap() }

fn ranks_below(a: Claim, b: Claim) -> Bool {
  (a.settlement.claim_amount, b.position) < (b.settlement.claim_amount, a.position)
}

// A later claim has to be more than this to be among the largest.
fn Tally.cutoff(self) -> Francs {
  if @largest.size < @top { return 0 }
  if @largest.peek() is some(least) { least.settlement.claim_amount } else { money.max_amount }
}

fn Tally.rank(edit self, results: Results, first_position: Size) {
  var claims_before = @totals.claims, cutoff = @cutoff()
  for slot in 0..block_size {
    amount = results.claim_at(slot)
    if amount > cutoff {
      if @largest.size == @top { @largest.pop(ranks_below) }
      settlement = results.settlement_at(slot)
      @largest.push(
        Claim { position: first_position + slot, settlement, claims_before },
        ranks_below,
      )
      cutoff = @cutoff()
    }

    claims_before += amount
  }
}

fn Tally.finish(take self) -> Outcome {
  var largest = (take @largest).into_list()
  largest.sort_with((a, b) => ranks_below(b, a))
  Outcome { totals: @totals, largest }
}

// Gives each scenario's totals and its `top` largest claims.
pub fn outcomes(works: [Work], scenarios: [Scenario], top: Size) -> List<Outcome> {
  tested claim same as outcome.plain_outcomes

  blocks = parallel.filled_by(
    works.size.ceil_div(block_size),
    i => Block(works[i * block_size..].first_items(block_size)),
  )
  var tallies = List.filled_by(scenarios.size, _ => Tally { top })
  tallies.parallel_chunks(scenarios_per_pass, (first, edit group) => {
    var results = Results()
    for number, block in blocks {
      for i, edit tally in group {
        summary = block.settle(scenarios[first + i], edit results)

        // Few blocks hold one of the largest claims, so most are never read a lane at a time.
        if summary.largest_claim > tally.cutoff() { tally.rank(results, number * block_size) }
        tally.totals.add_all(summary.totals)
      }
    }
  })

  var finished = List<Outcome>()
  for tally in take tallies { finished.push(tally.finish()) }
  finished
}
