import random
import ./fixtures { painting, random_scenario, random_works }
import ./outcome

fn ranked(
  works: [Work],
  scenario: Scenario,
  top: Size,
  dear_count: Size,
  budget: Size = 10_000,
) -> List<Size>? {
  packed = works.map(work => Packed(work))
  bands = Bands(packed, Levels(scenario.water_cm))
  Ranking(packed, bands, dear_count).largest(packed, bands, scenario, top, budget)
}

fn plainly_ranked(works: [Work], scenario: Scenario, top: Size) -> List<Size> {
  outcome.plain_outcomes(works, [scenario], top)[0].largest.map(filed => filed.position)
}

test "lifelike works are ranked as the plain code does, however many are dear" (seed: u32) {
  var rng = random.new(seed)
  var works = random_works(edit rng, rng.below(3 * block_size))
  if rng.below(2) == 0 {
    for edit work in works { (work.material, work.packing) = (:paper, :wrapped) }
  }

  (scenario, top, dear_count) =
    (random_scenario(edit rng), rng.below(30), rng.below(2) * rng.below(900))
  expect ranked(works, scenario, top, dear_count) == plainly_ranked(works, scenario, top)
}

test "any works are ranked as the plain code does" (
  works: List<Work>,
  scenario: Scenario,
  top: u8,
) {
  expect ranked(works, scenario, top % 4, 1) == plainly_ranked(works, scenario, top % 4)
}

test "equal claims keep the file's order, whether or not they're dear" {
  works = List.filled_by(9, i => Work { ..painting(), shelf_cm: 80 - 10 * i, limit: 5000 })
  flood = Scenario { name: "flood", water_cm: 75 }
  expect ranked(works, flood, 3, each(0..10)) == [1, 2, 3]
}

test "a cheap work with a low threshold can beat a dear one that's barely harmed" {
  frail = Work { ..painting(), agreed_value: 100_000, write_off_percent: 0.01 }
  sturdy = Work { ..frail, write_off_percent: 100 }
  expect ranked([painting(), sturdy, frail], Scenario { name: "leak", water_cm: 1 }, 1, 1) == [2]
}

test "the search gives up at its budget" {
  leak = Scenario { name: "leak", water_cm: 1 }
  expect ranked(List.filled(10, painting()), leak, 1, 0, budget: 9) == none
  expect ranked(List.filled(10, painting()), leak, 1, 0, budget: 10) == [0]
}
