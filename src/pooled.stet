// What each scenario does to all of the works, where policies cover whole collections.
import parallel
import ./contenders { Contenders }
import ./damage { Scenario }
import ./inventory { Packed, settle_packed }
import ./largest { Claim }
import ./money { Amount, WorkAmount }
import ./outcome { Outcome, Totals }
import ./policy { Settlement }
import ./schedule { Pool, Schedule }
import ./statement { Statement }
import ./vector { Block, Results, block_size }
import ./works { Work }

fn plain_outcome(works: [Work], schedule: Schedule, scenario: Scenario, top: Size) -> Outcome {
  alone = works.map(work => policy.settle(work, scenario))
  found = Outcome.of(schedule.apply(alone), settled => settled, top)
  Outcome { ..found, statement: Statement(Pool.of(schedule, alone), top) }
}

// The plain version of `outcomes`.
pub fn plain_outcomes(
  works: [Work],
  schedule: Schedule,
  scenarios: [Scenario],
  top: Size,
) -> List<Outcome> {
  scenarios.map(scenario => plain_outcome(works, schedule, scenario, top))
}

// Settles each work by its own terms with the vector code, so the totals' claims are the dues.
fn add_works(edit pool: Pool, works: [Packed], scenario: Scenario) -> Totals {
  var totals = Totals {}, block = Block(), results = Results(), start: Size = 0
  while start < works.size {
    end = min(start + block_size, works.size)
    block.load(works[start..end])
    totals.add_all(block.settle(scenario, edit results).totals)
    for slot in 0..end - start { pool.add(results.loss_at(slot), results.claim_at(slot)) }
    start = end
  }

  totals
}

// Gives the total of the works' final claims, and the `top` largest.
fn rank(
  claims: [WorkAmount],
  works: [Packed],
  scenario: Scenario,
  top: Size,
  settled: ProofOnly<List<Settlement>>,
) -> (Amount, List<Claim>) {
  var contenders = Contenders(top), claims_before: Amount = 0
  for position, claim_amount in claims {
    if claim_amount > contenders.cutoff {
      settlement = Settlement { ..policy.settle(works[position].work(), scenario), claim_amount }
      contenders.enter(Claim { position, settlement, claims_before }, settled)
    }

    claims_before += claim_amount
  }

  (claims_before, contenders.finish(settled))
}

fn vector_outcome(works: [Packed], schedule: Schedule, scenario: Scenario, top: Size) -> Outcome {
  var pool = Pool(schedule)
  totals = add_works(edit pool, works, scenario)
  statement = Statement(pool, top)
  spec settled = schedule.apply(settle_packed(works, scenario))
  (claims, largest) = rank(pool.claims(), works, scenario, top, proof_only(settled))
  Outcome { totals: Totals { ..totals, claims }, largest, statement }
}

// Gives each scenario's totals, and its `top` largest claims and policies.
//
// A work's claim isn't known until its policy's last work is settled, so each core takes a whole
// scenario, and holds the dues of just that one.
pub fn outcomes(
  works: [Packed],
  schedule: Schedule,
  scenarios: [Scenario],
  top: Size,
) -> List<Outcome> {
  parallel.map(scenarios, scenario => vector_outcome(works, schedule, scenario, top))
}
