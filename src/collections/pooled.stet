// What each scenario does to all of the works, where policies cover whole collections.
import parallel
import ../contenders { Contenders }
import ../damage { Scenario }
import ../inventory { Packed, settle_packed }
import ../money { Amount, WorkAmount }
import ../outcome { Outcome, Totals }
import ../settling { Settlement, claims_of, settle_all }
import ../vector { Block, Results, block_size }
import ../work_claims { Claim, are_largest_claims }
import ../works { Work }
import ./schedule { Pool, Schedule }
import ./statement { Statement }

// It has the totals of the works' final settlements, their `top` largest claims, and the policies'
// figures.
pub spec fn is_right(found: Outcome, schedule: Schedule, top: Int, alone: [Settlement]) -> Bool {
  settled = schedule.settle(alone)
  found.totals.adds_up(settled)
    and are_largest_claims(found.largest, top, settled)
    and found.statement is some(stated)
    and stated.is_right(schedule, top, alone)
}

// SIMD and the plain code each give a right outcome, so they give the same one.
pub proof fn only_one_is_right(
  first: Outcome,
  second: Outcome,
  schedule: Schedule,
  top: Int,
  alone: [Settlement],
) {
  require is_right(first, schedule, top, alone), is_right(second, schedule, top, alone)

  claim first == second

  work_claims.claims_are_unique(first.largest, second.largest, top, schedule.settle(alone))
  if first.statement is some(one) and second.statement is some(other) {
    statement.statement_is_unique(one, other, schedule, top, alone)
  }
}

pub spec fn are_right(
  found: [Outcome],
  works: [Packed],
  schedule: Schedule,
  scenarios: [Scenario],
  top: Int,
) -> Bool {
  found.size == scenarios.size and every i, scenario in scenarios {
    is_right(found[i], schedule, top, settle_packed(works, scenario))
  }
}

fn plain_outcome(works: [Work], schedule: Schedule, scenario: Scenario, top: Size) -> Outcome {
  claim is_right(result, schedule, top, settle_all(works, scenario))

  alone = works.map(work => settling.settle(work, scenario))
  found = Outcome.of(schedule.apply(alone), settled => settled, top)
  Outcome { ..found, statement: Statement(Pool.of(schedule, alone), top) }
}

// The plain version of `outcomes`.
pub fn plain_outcomes(
  works: [Work],
  schedule: Schedule,
  scenarios: [Scenario],
  top: Size,
) -> List<Outcome> {
  claim result.size == scenarios.size
  claim every i, scenario in scenarios {
    is_right(result[i], schedule, top, settle_all(works, scenario))
  }

  scenarios.map(scenario => plain_outcome(works, schedule, scenario, top))
}

// Settles each work by its own terms with the vector code, so the totals' claims are the dues.
fn add_works(edit pool: Pool, works: [Packed], scenario: Scenario) -> Totals {
  spec alone = settle_packed(works, scenario)
  proved require pool.alone == alone, pool.dues.is_empty()

  claim identical(pool.schedule, old pool.schedule), pool.alone == alone, pool.is_full()
  claim result.adds_up(alone)

  var totals = Totals {}, block = Block(), results = Results(), start: Size = 0
  while start < works.size {
    // The totals count each work of the earlier blocks once.
    invariant start <= works.size, totals.adds_up(alone[..start])

    end = min(start + block_size, works.size)
    proof inventory.settled_in_parts(works, scenario, start, end)
    prove alone[..end] == alone[..start] + alone[start..end]
    block.load(works[start..end])
    totals.add_all(block.settle(scenario, edit results).totals)
    for slot in 0..end - start {
      invariant identical(pool.schedule, old pool.schedule),
        pool.alone == alone,
        pool.dues.size == start + slot

      pool.add(results.loss_at(slot), results.claim_at(slot))
    }

    start = end
  }

  totals
}

// Gives the total of the works' final claims, and the `top` largest.
fn rank(
  claims: [WorkAmount],
  works: [Packed],
  scenario: Scenario,
  top: Size,
  settled: ProofOnly<List<Settlement>>,
) -> (Amount, List<Claim>) {
  spec alone = settle_packed(works, scenario)
  proved require claims.size == works.size, settled.size == works.size
  proved require every i, one in settled {
    one.claim_amount == claims[i]
      and one.damage == alone[i].damage
      and one.is_written_off == alone[i].is_written_off
      and one.loss == alone[i].loss
  }

  claim result.0.units == claims_of(settled), are_largest_claims(result.1, top, settled)

  var contenders = Contenders(top), claims_before: Amount = 0
  for position, claim_amount in claims {
    invariant contenders.cover(settled, position), contenders.top == top
    invariant claims_before.units == claims_of(settled[..position])

    if claim_amount > contenders.cutoff {
      settlement = Settlement { ..settling.settle(works[position].work(), scenario), claim_amount }
      contenders.enter(Claim { position, settlement, claims_before }, settled)
    }

    claims_before += claim_amount
  }

  (claims_before, contenders.finish(settled))
}

fn vector_outcome(works: [Packed], schedule: Schedule, scenario: Scenario, top: Size) -> Outcome {
  spec alone = settle_packed(works, scenario)
  claim is_right(result, schedule, top, alone)

  var pool = Pool(schedule, proof_only(alone))
  totals = add_works(edit pool, works, scenario)
  statement = Statement(pool, top)
  spec settled = schedule.settle(alone)
  (claims, largest) = rank(pool.claims(), works, scenario, top, proof_only(settled))
  Outcome { totals: Totals { ..totals, claims }, largest, statement }
}

// Gives each scenario's totals, and its `top` largest claims and policies.
//
// A work's claim isn't known until its policy's last work is settled, so each core takes a whole
// scenario, and holds the dues of just that one.
pub fn outcomes(
  works: [Packed],
  schedule: Schedule,
  scenarios: [Scenario],
  top: Size,
) -> List<Outcome> {
  claim are_right(result, works, schedule, scenarios, top)

  parallel.map(scenarios, scenario => vector_outcome(works, schedule, scenario, top))
}
