import random
import ./fixtures { painting, random_scenario, random_works }
import ./works { Work }

fn swept(works: [Work], scenarios: [Scenario], top: Size) -> List<Outcome> {
  tested claim same as outcome.plain_outcomes

  outcomes(works.map(work => Packed(work)), scenarios, top)
}

test "lifelike buildings get the plain outcomes" (seed: u32, top: u8) {
  var rng = random.new(seed)
  works = random_works(edit rng, rng.below(3 * block_size))
  scenarios = List.filled_by(rng.below(4), _ => random_scenario(edit rng))
  expect swept(works, scenarios, top) == outcome.plain_outcomes(works, scenarios, top)
}

test "no work or scenario is lost at the edge of a block or a pass" {
  var rng = random.new(1)
  works = random_works(edit rng, each(0, 1, block_size - 1, block_size, block_size + 1))
  scenarios = List.filled_by(scenarios_per_pass + 1, _ => random_scenario(edit rng))
  top: Size = each(0, 1, 1000)
  expect swept(works, scenarios, top) == outcome.plain_outcomes(works, scenarios, top)
}

test "equal claims keep the file's order across blocks" {
  var works = List.filled(2 * block_size, painting())
  works[300].agreed_value += 1000
  [flood] = swept(works, [Scenario { name: "flood", water_cm: 25 }], 3) else panic("one scenario")
  expect flood.largest.map(filed => filed.position) == [300, 0, 1]
}

test "stretches of several blocks are joined in the file's order" {
  var rng = random.new(2)
  works = random_works(edit rng, (2 * stretch_count + 1) * block_size)
  scenarios = [Scenario { name: "fire", water_cm: 60, smoke_percent: 50, heat_celsius: 150 }]
  top: Size = each(3, 300)
  expect swept(works, scenarios, top) == outcome.plain_outcomes(works, scenarios, top)
}
