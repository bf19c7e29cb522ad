import random
import ./fixtures { random_perils, random_works }
import ./outcome
import ./works { Work }

// A test runs the cores' jobs one after another, so there one clerk would do them all.
test "the books of several clerks add up to the plain totals and earlier claims" (seed: u32) {
  var rng = random.new(seed)
  works = random_works(edit rng, 1 + rng.below(60)).map(work => {
    Work { ..work, material: :paper, packing: :wrapped, shelf_cm: 100 + work.shelf_cm % 5 }
  })

  distinct = DistinctScenarios(List.filled_by(1 + rng.below(5), _ => random_perils(edit rng)))
  plain = outcome.plain_outcomes(works, distinct.scenarios, 3)
  cuts = Cuts(works.size, 3, plain.map(found => found.largest.map(filed => filed.position)))
  (packed, clerk_of) = (works.map(work => Packed(work)), works.map(_ => rng.below(3)))

  var books = Books(distinct, cuts)
  for clerk in 0..3 {
    positions = List.filled_by(works.size, i => Size(i)).filter(i => clerk_of[i] == clerk)
    var own = Books(distinct, cuts), bench = Bench()
    if not positions.is_empty() { bench.add_to(edit own, packed, positions, distinct, cuts) }
    books.add(own)
  }

  for scenario, found in plain {
    expect books.totals(scenario) == found.totals
    for k, filed in found.largest {
      expect to_francs(books.claims_before[scenario * 3 + k]) == filed.claims_before
    }
  }
}
