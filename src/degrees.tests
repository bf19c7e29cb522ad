type Harm = u16 where it <= whole

fn expect_sorted_out(edit degrees: Degrees, harms: [u16]) {
  degrees.harms = copy harms
  degrees.sort_out()
  var found = List.filled(harms.size, u16(0))
  for tile in 1..degrees.tile_count() {
    degrees.each_scenario(tile, (scenario, number) => {
      found[scenario] += degrees.in_tile(tile)[number - tile * tile_size]
    })
  }

  expect found == harms
  different = Set.of(harms.filter(harm => harm > 0))
  expect degrees.tile_count() == 1 + different.size.ceil_div(tile_size)
  for limit in [u16(1), 64, 5000, whole] {
    expect degrees.number_of(limit) == tile_size + different.count(harm => harm < limit)
  }
}

test "each harmful scenario is in one tile, at its own degree" (
  first: List<Harm>,
  second: List<Harm>,
) {
  var degrees = Degrees()
  expect_sorted_out(edit degrees, first.map(harm => u16(harm)))
  expect_sorted_out(edit degrees, second.map(harm => u16(harm)))
}

test "every degree may be done at once" {
  var degrees = Degrees()
  expect_sorted_out(edit degrees, List.filled_by(whole + 1, harm => u16(whole - harm)))
}
