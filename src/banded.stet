// Runs many scenarios over many works, by what the works of a band have in common.
//
// It first finds each night's largest claims, since their reinsurers' shares depend on the total of
// the claims before them in the file. One pass over the bands then adds up those and the totals.
import parallel
import ./bands { Bands, Levels }
import ./cohorts { Bench, Books, Cuts }
import ./damage { Scenario }
import ./inventory { Inventory, Packed }
import ./money { Francs, whole }
import ./nights { Nights }
import ./outcome { Claim, Outcome }
import ./policy
import ./ranking { Ranking }
import ./sweep
import ./tiles
import ./vector
import ./works { Material }

// The bands are dealt out in this many hands, for the cores to share.
const hand_count = 12

// With fewer nights than this, sorting the works takes longer than it saves.
const fewest_nights = 16

// The books are floats.
const max_total_value: Francs = Francs.units(1 << 53)

// The tiles count every harmed work as damaged, which needs its restoration to cost a centime.
const does_all_harm_cost = Material.all.all(material => material.fee.units >= whole)

// These only affect the speed. ranking.stet explains the first two.
data Effort { dear_count: Size, budget: Size, cohort_size: Size }

// Gives each scenario's totals and its `top` largest claims, by whichever way is quicker.
pub fn outcomes(inventory: Inventory, scenarios: [Scenario], top: Size) -> List<Outcome> {
  (works, nights) = (inventory.works, Nights(scenarios))
  if nights.size() >= fewest_nights
      and inventory.total_value <= max_total_value
      and does_all_harm_cost {
    // A band costs about as much for each night as settling 8 works, and one more for each claim.
    levels = Levels(nights.highest_water_cm())
    if works.size / levels.band_count >= top + 8 {
      effort = Effort {
        dear_count: 2048 + 16 * top,
        budget: works.size / 16,
        cohort_size: tiles.max_works,
      }

      return by_bands(works, Bands(works, levels), nights, top, effort)
    }
  }

  by_scenario(nights, sweep.outcomes(works, nights.scenarios, top))
}

fn by_scenario(nights: Nights, by_night: [Outcome]) -> List<Outcome> {
  nights.numbers.map(night => copy by_night[night])
}

fn by_bands(
  works: [Packed],
  bands: Bands,
  nights: Nights,
  top: Size,
  effort: Effort,
) -> List<Outcome> {
  ranking = Ranking(works, bands, effort.dear_count)
  largest = parallel.map(
    nights.scenarios,
    night => ranking.largest(works, bands, night, top, effort.budget),
  )
  cuts = Cuts(works.size, top, largest.map(positions => positions else []))
  books = add_up(works, bands, nights, cuts, effort.cohort_size)

  var by_night = parallel.filled_by(nights.size(), night => Outcome {
    totals: tiles.to_totals(books.sums[night]),
    largest: claims_at(
      largest[night] else [],
      works,
      nights.scenarios[night],
      books.claims_before.chunk(night, top),
    ),
  })

  unranked = List.filled_by(nights.size(), night => night).filter(night => largest[night] is none)
  swept = sweep.outcomes(works, unranked.map(night => copy nights.scenarios[night]), top)
  for i, night in unranked { by_night[night] = swept[i] }
  by_scenario(nights, by_night)
}

fn claims_at(
  positions: [Size],
  works: [Packed],
  scenario: Scenario,
  claims_before: [F64],
) -> List<Claim> {
  List.filled_by(positions.size, k => Claim {
    position: positions[k],
    settlement: policy.settle(works[positions[k]].work(), scenario),
    claims_before: vector.to_francs(claims_before[k]),
  })
}

fn add_up(works: [Packed], bands: Bands, nights: Nights, cuts: Cuts, cohort_size: Size) -> Books {
  parallel.fold(
    hand_count,
    hand_count,
    Books(nights, cuts),
    (edit books, hand) => {
      var bench = Bench()
      for band in hand..bands.levels.band_count by hand_count {
        for positions in bands.positions(band).chunks(cohort_size) {
          bench.add_to(edit books, works, positions, nights, cuts)
        }
      }
    },
    (edit books, take other) => books.add(other),
  )
}
