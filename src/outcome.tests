import ./fixtures { painting }

fn flooded(works: [Work], top: Size) -> Outcome {
  plain_outcomes(works, [Scenario { name: "flood", water_cm: 25 }], top)[0]
}

// One work is dry, two are restored and one is written off.
fn four_works() -> List<Work> {
  [
    Work { ..painting(), shelf_cm: 25 },
    Work { ..painting(), limit: 100_000 },
    Work { ..painting(), write_off_percent: 10 },
    Work { ..painting(), deductible: 48_750 },
  ]
}

test "the totals keep write-offs apart from restorations" {
  totals = flooded(four_works(), 0).totals
  expect totals == Totals {
    damaged_count: 3,
    written_off_count: 1,
    restoration: 52_500,
    lost_value: 245_000,
    write_offs: 1_000_000,
    claims: 1_200_000,
  }

  expect totals.loss() == 1_297_500
}

test "the totals count the transport of just the works that are restored" {
  flood = Scenario { name: "flood", water_cm: 25, transport_rate: 1500 }
  totals = plain_outcomes(four_works(), [flood], 0)[0].totals
  expect totals == Totals { ..flooded(four_works(), 0).totals, transport: 3000, claims: 1_201_500 }
  expect totals.loss() == 1_300_500
}

test "the largest claims come first, and equal ones keep the file's order" {
  largest = flooded(four_works(), 9).largest
  expect largest.map(filed => filed.position) == [2, 1, 3]
  expect largest.map(filed => filed.claims_before) == [100_000, 0, 1_100_000]
  expect flooded(four_works(), 2).largest == largest[..2]
}

test "dropping the smaller claims along the way keeps the largest, and their order" {
  var works = List.filled(spare_claims + 100, painting())
  works[spare_claims + 50].agreed_value += 1000
  expect flooded(works, 3).largest.map(filed => filed.position) == [spare_claims + 50, 0, 1]
}

test "an empty building has no loss" {
  expect flooded([], 9) == Outcome { totals: Totals {}, largest: [] }
}
