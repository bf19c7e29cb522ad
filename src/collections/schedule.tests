import ../fixtures { paid_in_full }
import ../money { max_work_amount }

fn claims_for(policies: [Policy], works: [(Size?, WorkAmount)]) -> List<WorkAmount> {
  numbers = works.map(work => work.0)
  settled = Schedule { policies, numbers }.apply(works.map(work => paid_in_full(work.1)))
  settled.map(one => one.claim_amount)
}

test "CHF 100 over three equal works loses no centime" {
  expect claims_for([Policy { name: "Thirds", limit: 100 }], [(0, 100), (0, 100), (0, 0), (0, 100)])
    == [33.33, 33.33, 0, 33.34]
}

test "each policy is spread by itself, and a work that's insured alone claims its due" {
  policies = [Policy { name: "Half", limit: 150 }, Policy { name: "Crumb", deductible: 1.99 }]
  expect claims_for(policies, [(0, 100), (1, 1), (none, 20), (0, 200), (1, 1)])
    == [50, 0, 20, 100, 0.01]
}

test "a policy with no due, or no works, pays nothing" {
  expect claims_for([Policy { name: "Dry" }, Policy { name: "Unused" }], [(0, 0)]) == [0]
}

test "the dearest works are spread exactly" {
  policies = [Policy { name: "Museum", deductible: 0.01 }]
  expect claims_for(policies, [(0, max_work_amount), (0, max_work_amount)])
    == [max_work_amount - 0.01, max_work_amount]
}
