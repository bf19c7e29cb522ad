import random
import ./fixtures { painting, random_scenario, random_works }

test "lifelike buildings get the plain outcomes" (seed: u32, top: u8) {
  var rng = random.new(seed)
  works = random_works(edit rng, rng.below(3 * block_size))
  scenarios = List.filled_by(rng.below(4), _ => random_scenario(edit rng))
  expect outcomes(works, scenarios, top) == outcome.plain_outcomes(works, scenarios, top)
}

test "no work or scenario is lost at the edge of a block or a pass" {
  var rng = random.new(1)
  works = random_works(edit rng, each(0, 1, block_size - 1, block_size, block_size + 1))
  scenarios = List.filled_by(scenarios_per_pass + 1, _ => random_scenario(edit rng))
  top: Size = each(0, 1, 1000)
  expect outcomes(works, scenarios, top) == outcome.plain_outcomes(works, scenarios, top)
}

test "equal claims keep the file's order across blocks" {
  var works = List.filled(2 * block_size, painting())
  works[300].agreed_value += 1000
  [flood] =
    outcomes(works, [Scenario { name: "flood", water_cm: 25 }], 3) else panic("one scenario")
  expect flood.largest.map(filed => filed.position) == [300, 0, 1]
}
