import random
import ../fixtures { painting, random_policies, random_scenario, random_works }
import ./policies { Policy }
import ./schedule { Account }

const inferno = Scenario { name: "inferno", heat_celsius: 2000 }

test "claims are ranked by what's finally paid, and equal policies keep their file's order" {
  policies = [
    Policy { name: "Capped", limit: 4000 },
    Policy { name: "West", deductible: 995_000 },
    Policy { name: "East", limit: 5000 },
    Policy { name: "Nil", limit: 0 },
  ]
  numbers: List<Size?> = [0, 2, 1, 3, none]
  found = plain_outcome(List.filled(5, painting()), Schedule { policies, numbers }, inferno, 10)
  expect found.largest.map(filed => filed.position) == [4, 1, 2, 0]

  stated = try found.statement
  expect stated.largest.map(filed => filed.number) == [1, 2, 0]
  expect stated.largest[0].account == Account { damaged_count: 1, loss: 1_000_000, due: 1_000_000 }
  expect stated.due == 5_000_000 and stated.deducted == 995_000 and stated.over_limits == 2_991_000
  expect found.totals.claims == 1_014_000
}

test "reordering the works changes no policy's figures and no total" (seed: u32) {
  var rng = random.new(seed)
  works = random_works(edit rng, rng.below(60))
  (policies, numbers) = random_policies(edit rng, works.size)
  scenario = random_scenario(edit rng)
  first = plain_outcome(works, Schedule { policies, numbers }, scenario, policies.size)

  var order = List.filled_by(works.size, i => i)
  rng.shuffle(edit order)
  (moved, moved_numbers) = (order.map(i => works[i]), order.map(i => numbers[i]))
  second =
    plain_outcome(moved, Schedule { policies, numbers: moved_numbers }, scenario, policies.size)
  expect second.totals == first.totals
  expect second.statement == first.statement
}

fn expect_same_as_plain(edit rng: random.Rng, work_count: Size, top: Size) {
  works = random_works(edit rng, work_count)
  (policies, numbers) = random_policies(edit rng, work_count)
  (schedule, scenarios) = (Schedule { policies, numbers }, [random_scenario(edit rng), inferno])
  expect outcomes(works.map(work => Packed(work)), schedule, scenarios, top)
    == plain_outcomes(works, schedule, scenarios, top)
}

test "lifelike buildings get the plain outcomes" (seed: u32, top: u8) {
  var rng = random.new(seed)
  work_count = rng.below(3 * block_size)
  expect_same_as_plain(edit rng, work_count, top)
}

test "no work is lost at the edge of a block" {
  var rng = random.new(1)
  expect_same_as_plain(
    edit rng,
    each(0, 1, block_size - 1, block_size, block_size + 1),
    each(0, 1, 1000),
  )
}
