import random
import ./fixtures { painting, random_perils, random_works }
import ./works { Height, Listing, Work }

fn without_transport(scenarios: [Scenario]) -> List<Scenario> {
  scenarios.map(scenario => Scenario { ..scenario, transport_rate: 0 })
}

fn banded(
  works: [Work],
  scenarios: [Scenario],
  top: Size,
  dear_count: u8,
  budget: u8,
  cohort_size: u8,
) -> List<Outcome> {
  require top <= 1000

  tested claim result == outcome.plain_outcomes(works, without_transport(scenarios), top)

  (packed, distinct) =
    (works.map(work => Packed(work)), DistinctScenarios(without_transport(scenarios)))
  effort = Effort { dear_count, budget, cohort_size: Int(cohort_size) + 1 }
  bands = Bands(packed, Levels(distinct.highest_water_cm()))
  by_scenario(distinct, by_bands(packed, bands, distinct, top, effort))
}

test "crowded bands get the plain outcomes" (seed: u32) {
  var rng = random.new(seed)
  var works = random_works(edit rng, rng.below(150))
  lowest = rng.below(300)
  for edit work in works {
    (work.material, work.packing) = (Material.all[rng.below(2)], :unpacked)
    work.shelf_cm = lowest + rng.below(30)
  }

  var scenarios = List.filled_by(rng.below(50), _ => random_perils(edit rng))
  for edit scenario in scenarios {
    if rng.below(2) == 0 { scenario.water_cm = lowest + rng.below(90) }
  }

  top = rng.below(12)
  expect banded(works, scenarios, top, u8(rng.below(40)), u8(rng.below(256)), u8(rng.below(30)))
    == outcome.plain_outcomes(works, scenarios, top)
}

test "every depth of water gets the plain outcome, on each shelf of a band" {
  lowest = each(0, 245, 250)
  works = List.filled_by(26, i => Work { ..painting(), shelf_cm: lowest + i * 7 % 26 })
  floods = List.filled_by(80, i => Scenario { name: "flood", water_cm: lowest + i })
  expect banded(works, floods, 3, 5, 255, 255) == outcome.plain_outcomes(works, floods, 3)
}

test "a store that's large enough for bands gets the plain outcomes, and so does a smaller one" {
  set_time_limit(120s)
  var rng = random.new(1)
  works = random_works(edit rng, each(10, 9 * Levels(0).band_count)).map(work => {
    Work { ..work, agreed_value: min(work.agreed_value, 50_000_000) }
  })

  fires = List.filled_by(fewest_scenarios + 1, i => Scenario {
    name: "fire",
    heat_celsius: 100 + 30 * (i % fewest_scenarios),
  })

  inventory = Inventory.of(Listing { ids: List.filled(works.size, "id"), works })
  expect outcomes(inventory, fires, 1) == outcome.plain_outcomes(works, fires, 1)
}

fn floods_up_to(water_cm: Height, count: Size) -> DistinctScenarios {
  DistinctScenarios(List.filled_by(count, i => Scenario { name: "flood", water_cm: water_cm - i }))
}

// If this fails, that script has to grow, or it would quietly test just the sweep.
test "the large store in test/model.py is worked out by bands" {
  expect levels_if_worthwhile(30_000, 30_000 * money.max_work_amount, floods_up_to(300, 20), 5)
    is not none
}

test "bands are left out where their books couldn't hold the total exactly" {
  distinct = floods_up_to(300, 20)
  expect levels_if_worthwhile(1_000_000, Francs.units(1 << 53), distinct, 5) is not none
  expect levels_if_worthwhile(1_000_000, Francs.units((1 << 53) + 1), distinct, 5) is none
}

test "bands are left out if a scenario has transport" {
  var floods = copy floods_up_to(300, 20).scenarios
  floods[7].transport_rate = 0.01
  expect levels_if_worthwhile(1_000_000, 1_000_000, DistinctScenarios(floods), 5) is none
}

test "scenarios that differ only in transport are distinct" {
  floods = [0, 1500].map(transport_rate => {
    Scenario { name: "flood", water_cm: 25, transport_rate: Francs(transport_rate) }
  })

  inventory = Inventory.of(Listing { ids: ["id"], works: [painting()] })
  expect outcomes(inventory, floods, 1).map(found => found.totals.transport) == [0, 1500]
}

// An Inventory can't be generated, so the tested claim on `outcomes` needs these calls.
test "any store gets the plain outcomes, with scenarios that repeat" (
  works: List<Work>,
  scenarios: List<Scenario>,
  top: u8,
) {
  inventory = Inventory.of(Listing { ids: List.filled(works.size, "id"), works })
  twice = scenarios + scenarios.reversed()
  expect outcomes(inventory, twice, top) == outcome.plain_outcomes(works, twice, top)
}
