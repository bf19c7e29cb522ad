import random
import ./fixtures { painting, random_scenario, random_works }
import ./money { max_amount, max_work_amount }
import ./outcome
import ./settling
import ./works { Material, Work }

fn expect_same_as_plain(works: [Work], scenario: Scenario) {
  var results = Results()
  summary = Block.of(works.map(work => Packed(work))).settle(scenario, edit results)
  plain = works.map(work => settling.settle(work, scenario))
  for slot, settlement in plain { expect results.settlement_at(slot) == settlement }
  expect summary.totals == outcome.plain_outcomes(works, [scenario], 0)[0].totals
  expect summary.largest_claim == (plain.map(settled => settled.claim_amount).max() else 0)
}

test "any work gets the plain amounts" (work: Work, scenario: Scenario) {
  expect_same_as_plain([work], scenario)
}

test "a block of lifelike works gets the plain amounts" (seed: u32, size: u8) {
  var rng = random.new(seed)
  expect_same_as_plain(random_works(edit rng, Int(size) + 1), random_scenario(edit rng))
}

test "a full block of the dearest works gets the plain amounts" {
  work = Work {
    ..painting(),
    agreed_value: max_work_amount - each(0, 0.01),
    material: each(Material.all),
    packing: each(:unpacked, :climate_crate),
    owner_percent: 99.99,
    limit: max_amount,
    write_off_percent: 100,
  }

  for heat_celsius in [20, 333, 2000] {
    scenario = Scenario { name: "fire", water_cm: 37, smoke_percent: 99, heat_celsius }
    expect_same_as_plain(List.filled(block_size, work), scenario)
  }
}

test "the lanes write off a work at its threshold, and not a centime below" {
  at = Work { ..painting(), agreed_value: 875_000, write_off_percent: 15 }
  below = Work { ..at, agreed_value: 875_000.01 }
  expect_same_as_plain([at, below], Scenario { name: "flood", water_cm: 25 })
}

test "the lanes add transport up to the agreed value, and only for a work that's restored" {
  works = [
    painting(),
    Work { ..painting(), deductible: 1_000_000.01 },
    Work { ..painting(), shelf_cm: 25 },
    Work { ..painting(), write_off_percent: 10 },
  ]
  transport_rate: TransportRate = each(0.01, 851_249.99, 851_250, 851_250.01, 1_000_000)
  expect_same_as_plain(works, Scenario { name: "flood", water_cm: 25, transport_rate })
}
