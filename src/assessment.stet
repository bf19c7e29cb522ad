// All that a run has read and worked out, which the report and the ledger are both written from.
import ./collections/policies { Policies }
import ./collections/schedule { Schedule }
import ./damage { Scenario }
import ./inventory { Inventory }
import ./outcome { Outcome }
import ./reinsurance { Cover }

// `policies` is none in a run without --policies.
pub data Assessment {
  inventory: Inventory,
  policies: Policies?,
  cover: Cover,
  scenarios: List<Scenario>,
  outcomes: List<Outcome>,
} where outcomes.size == scenarios.size

pub fn Assessment.schedule(self) -> Schedule? { schedule_of(@inventory, @policies) }

pub fn schedule_of(inventory: Inventory, policies: Policies?) -> Schedule? {
  Schedule { policies: (try policies).list, numbers: inventory.policy_numbers }
}
