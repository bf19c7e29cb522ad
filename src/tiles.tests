import random
import ./fixtures { painting, random_works }
import ./money { Francs, max_work_amount }
import ./outcome
import ./policy
import ./works { Celsius }

// Compares the totals and the running claims with the plain code's. The works are made to stand on
// one shelf, so that each night harms them equally.
fn expect_same_as_plain(mixed: [Work], nights: [damage.Scenario]) {
  first = mixed[0]
  works = mixed.map(work => {
    Work { ..work, material: first.material, packing: first.packing, shelf_cm: first.shelf_cm }
  })

  var harms = List.filled(tile_size, u16(1))
  for k, night in nights { harms[k] = u16(damage.harm(first, night).units) }
  var running = List.filled(works.size, [0.0; tile_size]), sums = [[0.0; 8]; tile_size]
  rows = List.filled_by(works.size, i => u16(i))
  settle(works.map(work => Terms(work)), rows, harms, edit running, edit sums)

  for k, night in nights {
    if harms[k] == 0 { continue }
    expect to_totals(sums[k]) == outcome.plain_outcomes(works, [night], 0)[0].totals
    var claims: Francs = 0
    for i, work in works {
      claims += policy.settle(work, night).claim_amount
      expect vector.to_francs(running[i][k] - anchor) == claims
    }
  }
}

test "any work gets the plain amounts" (work: Work, night: damage.Scenario) {
  expect_same_as_plain([work], [night])
}

test "lifelike works get the plain amounts" (seed: u32) {
  var rng = random.new(seed)
  nights = List.filled_by(tile_size, _ => fixtures.random_scenario(edit rng))
  expect_same_as_plain(random_works(edit rng, 1 + rng.below(40)), nights)
}

fn fire(heat_celsius: Celsius) -> damage.Scenario {
  damage.Scenario { name: "fire", smoke_percent: 7, heat_celsius }
}

test "the most of the dearest works get the plain amounts" {
  work = Work { ..painting(), agreed_value: max_work_amount, write_off_percent: 100 }
  expect_same_as_plain(List.filled(max_works, work), [fire(450), fire(2000)])
}

test "a work is written off at its threshold, and not a centime below" {
  at = Work {
    ..painting(),
    agreed_value: 875_000,
    write_off_percent: 15,
    deductible: each(0, 900_000),
  }

  below = Work { ..at, agreed_value: 875_000.01 }
  expect_same_as_plain([at, below], [damage.Scenario { name: "flood", water_cm: 25 }])
}

// An error would show first at the largest amounts, with the least and the greatest remainder.
// Over all the shares, an amount that ends in 1 or 9 leaves every remainder.
test "the anchor rounds exactly, for every share" {
  for units in 0..=whole {
    share = F64(units) / F64(whole)
    for amount in [0, 1, 2, 9999].flat_map(less => [
      max_work_amount.units - less,
      (1 << 37) - less,
    ]) {
      expect (anchor + F64(amount).mul_add(share, down)) - anchor == F64(amount * units / whole)
      expect (anchor + F64(amount).mul_add(share, up)) - anchor
        == F64((amount * units).ceil_div(whole))
    }
  }
}
