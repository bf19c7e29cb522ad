import random
import ./damage
import ./fixtures { painting, random_works }
import ./floats { to_francs }
import ./money { Francs, max_work_amount }
import ./outcome
import ./works { Celsius, Work }

// Compares the totals and the running claims with the plain code's. The works are made to stand on
// one shelf, so that each scenario harms them equally.
fn expect_same_as_plain(mixed: [Work], scenarios: [damage.Scenario]) {
  first = mixed[0]
  works = mixed.map(work => {
    Work { ..work, material: first.material, packing: first.packing, shelf_cm: first.shelf_cm }
  })

  var harms = List.filled(tile_size, u16(1))
  for k, scenario in scenarios { harms[k] = u16(damage.harm(first, scenario).units) }
  var terms = List<TileTerms>(), running = List.filled(works.size, [0.0; tile_size])
  add_terms(edit terms, works.map(work => Packed(work)))
  for i, edit work in terms { work.row = u16(i) }
  var tile = Tile {}
  settle(terms, harms, edit running, edit tile)

  for k, scenario in scenarios {
    totals = outcome.plain_outcomes(works, [scenario], 0)[0].totals
    expect to_francs(tile.restorations[k]) == totals.restoration
    expect to_francs(tile.lost_values[k]) == totals.lost_value
    expect to_francs(tile.claims[k]) == totals.claims
    var claims: Francs = 0
    for i, work in works {
      settled = settling.settle(work, scenario)
      claims += settled.claim_amount
      expect to_francs(running[i][k] - anchor) == claims
      expect (harms[k] >= terms[i].write_off_harm) == settled.is_written_off
    }
  }
}

test "any work gets the plain amounts" (work: Work, scenario: damage.Scenario) {
  expect_same_as_plain([work], [damage.Scenario { ..scenario, transport_rate: 0 }])
}

test "lifelike works get the plain amounts" (seed: u32) {
  var rng = random.new(seed)
  scenarios = List.filled_by(tile_size, _ => fixtures.random_perils(edit rng))
  expect_same_as_plain(random_works(edit rng, 1 + rng.below(40)), scenarios)
}

fn fire(heat_celsius: Celsius) -> damage.Scenario {
  damage.Scenario { name: "fire", smoke_percent: 7, heat_celsius }
}

test "the most of the dearest works get the plain amounts" {
  work = Work {
    ..painting(),
    agreed_value: max_work_amount - each(0, 0.01),
    write_off_percent: 100,
  }

  expect_same_as_plain(List.filled(max_works, work), [fire(450), fire(2000)])
}

test "a work is written off at its threshold, and not a centime below" {
  at = Work {
    ..painting(),
    agreed_value: 875_000,
    write_off_percent: 15,
    deductible: each(0, 900_000),
  }

  below = Work { ..at, agreed_value: 875_000.01 }
  expect_same_as_plain([at, below], [damage.Scenario { name: "flood", water_cm: 25 }])
}

// An error would show first at the largest amounts, with the least and the greatest remainder.
// Over all the shares, an amount that ends in 1 or 9 leaves every remainder.
test "the anchor rounds exactly, for every share" {
  for units in 0..=whole {
    share = F64(units) / F64(whole)
    for amount in [0, 1, 2, 9999].flat_map(less => [
      max_work_amount.units - less,
      (1 << 37) - less,
    ]) {
      expect (anchor + F64(amount).mul_add(share, down)) - anchor == F64(amount * units / whole)
      for deductible in [0, 1, amount - 9999, amount - 1, amount] {
        covered = F64(amount).mul_add(share, F64(-deductible).mul_add(share, up))
        expect (anchor + covered) - anchor == F64(((amount - deductible) * units).ceil_div(whole))
      }
    }
  }
}

test "the write-off harm is the least whose damage reaches the threshold" (seed: u32, odd: Work) {
  var rng = random.new(seed), terms = List<TileTerms>()
  works = random_works(edit rng, rng.below(20)) + [odd]
  add_terms(edit terms, works.map(work => Packed(work)))
  for i, work in works {
    expect is_written_off_at(work, terms[i].write_off_harm)
    expect not is_written_off_at(work, Int(terms[i].write_off_harm) - 1)
  }
}

fn is_written_off_at(work: Work, harm: Int) -> Bool {
  value = work.agreed_value.units
  total = damage.full_restoration(work).units * harm / whole + value * (harm * harm / whole) / whole
  total * whole >= value * work.write_off_percent.units
}
