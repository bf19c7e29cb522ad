// What each scenario does to all of the works, where policies cover whole collections.
import ./damage { Scenario }
import ./outcome { Outcome }
import ./policy
import ./schedule { Pool, Schedule }
import ./statement { Statement }
import ./works { Work }

fn plain_outcome(works: [Work], schedule: Schedule, scenario: Scenario, top: Size) -> Outcome {
  alone = works.map(work => policy.settle(work, scenario))
  found = Outcome.of(schedule.apply(alone), settled => settled, top)
  Outcome { ..found, statement: Statement(Pool.of(schedule, alone), top) }
}

// Gives each scenario's totals, and its `top` largest claims and policies.
pub fn plain_outcomes(
  works: [Work],
  schedule: Schedule,
  scenarios: [Scenario],
  top: Size,
) -> List<Outcome> {
  scenarios.map(scenario => plain_outcome(works, schedule, scenario, top))
}
