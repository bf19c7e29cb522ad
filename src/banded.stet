// Runs many scenarios over many works, by what the works of a band have in common.
//
// It first finds each scenario's largest claims, since their reinsurers' shares depend on the total
// of the claims before them in the file. One pass over the bands then adds up those and the totals.
import cores
import parallel
import ./bands { Bands, Levels }
import ./cohorts { Bench, Books, Cuts }
import ./damage { Scenario }
import ./floats
import ./inventory { Inventory, Packed, names_are_ignored, settle_packed }
import ./money { Francs, whole }
import ./distinct_scenarios { DistinctScenarios }
import ./outcome { Outcome }
import ./ranking { Ranking }
import ./settling
import ./sweep
import ./tiles
import ./work_claims { Claim }
import ./works { Material }

const bands_per_job = 4

// With fewer distinct scenarios than this, sorting the works takes longer than it saves.
pub const fewest_scenarios = 16

// The books are floats.
const max_total_value: Francs = Francs.units(1 << 53)

// The cohorts count every harmed work as damaged, which needs its restoration to cost a centime.
const does_all_harm_cost = Material.all.all(material => material.fee.units >= whole)

// These only affect the speed. ranking.stet explains the first two.
data Effort { dear_count: Size, budget: Size, cohort_size: Size }

// The plain version of `outcomes`.
pub fn plain_outcomes(inventory: Inventory, scenarios: [Scenario], top: Size) -> List<Outcome> {
  sweep.plain_outcomes(inventory.works, scenarios, top)
}

// Gives each scenario's totals and its `top` largest claims, by whichever way is quicker.
pub fn outcomes(inventory: Inventory, scenarios: [Scenario], top: Size) -> List<Outcome> {
  claim each_lists_the_largest(result, inventory.works, scenarios, top)
  claim if scenarios.size < fewest_scenarios
      or scenarios.any(scenario => scenario.transport_rate > 0) {
    sweep.are_right(result, inventory.works, scenarios, top)
  }

  // Only the bands' totals are left to tests.
  claim if DistinctScenarios(scenarios) returns different
      and levels_if_worthwhile(
        inventory.works.size, inventory.total_value, different, top,
      ) returns none {
    sweep.are_right(result, inventory.works, scenarios, top)
  }

  tested claim same as plain_outcomes

  (works, distinct) = (inventory.works, DistinctScenarios(scenarios))
  prove every i, number in distinct.numbers {
    settle_packed(works, distinct.scenarios[number]) == settle_packed(works, scenarios[i])
  } by {
    names_are_ignored(works, distinct.scenarios[number], scenarios[i])
  }

  by_scenario(distinct, by_quicker_way(inventory, distinct, top))
}

fn by_quicker_way(inventory: Inventory, distinct: DistinctScenarios, top: Size) -> List<Outcome> {
  claim each_lists_the_largest(result, inventory.works, distinct.scenarios, top)
  claim if distinct.size() < fewest_scenarios
      or levels_if_worthwhile(inventory.works.size, inventory.total_value, distinct, top) is none {
    sweep.are_right(result, inventory.works, distinct.scenarios, top)
  }

  works = inventory.works
  levels = levels_if_worthwhile(works.size, inventory.total_value, distinct, top)
    else return sweep.outcomes(works, distinct.scenarios, top)

  effort = Effort {
    dear_count: 2048 + 16 * top,
    budget: works.size / 16,
    cohort_size: tiles.max_works,
  }

  by_bands(works, Bands(works, levels), distinct, top, effort)
}

// Returns none if bands would be slower than the sweep, or wouldn't be exact.
fn levels_if_worthwhile(
  work_count: Size,
  total_value: Francs,
  distinct: DistinctScenarios,
  top: Size,
) -> Levels? {
  if distinct.size() < fewest_scenarios or total_value > max_total_value or not does_all_harm_cost {
    return none
  }

  // The cohorts' books leave out transport.
  if distinct.have_transport() { return none }

  // A band costs about as much for each scenario as settling 8 works, and one more for each claim.
  levels = Levels(distinct.highest_water_cm())
  if work_count / levels.band_count >= top + 8 { levels } else { none }
}

// Unlike `sweep.are_right`, this leaves out the totals and each `claims_before`.
pub spec fn each_lists_the_largest(
  found: [Outcome],
  works: [Packed],
  scenarios: [Scenario],
  top: Int,
) -> Bool {
  found.size == scenarios.size and every i, scenario in scenarios {
    found[i].lists_the_largest(top, settle_packed(works, scenario))
  }
}

// An outcome is only copied for a scenario that repeats an earlier one.
fn by_scenario(distinct: DistinctScenarios, take by_distinct: List<Outcome>) -> List<Outcome> {
  proved require every number in distinct.numbers { number < by_distinct.size }

  claim result.size == distinct.numbers.size
  claim every i, number in distinct.numbers { result[i] == by_distinct[number] }

  spec given = by_distinct
  var found = List<Outcome>(), first_use = List<Size?>.filled(by_distinct.size, none)
  for i, number in distinct.numbers {
    invariant found.size == i, by_distinct.size == given.size, first_use.size == given.size
    invariant every other, used in first_use {
      if used is some(earlier) {
        earlier < i and found[earlier] == given[other]
      } else {
        by_distinct[other] == given[other]
      }
    }

    if first_use[number] is some(earlier) {
      found.push(copy found[earlier])
    } else {
      first_use[number] = i
      found.push(Outcome {
        totals: by_distinct[number].totals,
        largest: by_distinct[number].largest.take(),
        statement: by_distinct[number].statement.take(),
      })
    }
  }

  found
}

fn by_bands(
  works: [Packed],
  bands: Bands,
  distinct: DistinctScenarios,
  top: Size,
  effort: Effort,
) -> List<Outcome> {
  require not distinct.have_transport()
  proved require bands.works == works

  claim each_lists_the_largest(result, works, distinct.scenarios, top)

  ranking = Ranking(works, bands, effort.dear_count)
  largest = parallel.map(
    distinct.scenarios,
    scenario => ranking.largest(works, bands, scenario, top, effort.budget),
  )
  cuts = Cuts(works.size, top, largest.map(positions => positions else []))
  books = add_up(works, bands, distinct, cuts, effort.cohort_size)

  var by_distinct = parallel.filled_by(distinct.size(), number => Outcome {
    totals: books.totals(number),
    largest: claims_at(
      largest[number] else [],
      works,
      distinct.scenarios[number],
      books.claims_before.chunk(number, top),
    ),
  })

  unranked =
    List.filled_by(distinct.size(), number => number).filter(number => largest[number] is none)
  swept = sweep.outcomes(works, unranked.map(number => copy distinct.scenarios[number]), top)
  for i, number in unranked {
    invariant by_distinct.size == distinct.size() and every other, found in by_distinct {
      settled = settle_packed(works, distinct.scenarios[other])
      found.lists_the_largest(top, settled) or unranked[i..].has(other)
    }

    by_distinct[number] = swept[i]
  }

  by_distinct
}

fn claims_at(
  positions: [Size],
  works: [Packed],
  scenario: Scenario,
  claims_before: [F64],
) -> List<Claim> {
  claim result.map(filed => filed.position) == positions
  claim every filed in result {
    filed.position < works.size
      and filed.settlement == settle_packed(works, scenario)[filed.position]
  }

  List.filled_by(positions.size, k => Claim {
    position: positions[k],
    settlement: settling.settle(works[positions[k]].work(), scenario),
    claims_before: floats.to_francs(claims_before[k]),
  })
}

// One core's books and scratch space, and the bands that it's to add next.
type Clerk { books: Books, bench: Bench, first_band: Size }

type Office { idle: List<Clerk> = [], next_band: Size = 0 }

// Whole centimes add up exactly in any order, so it doesn't matter which clerk gets which bands.
fn add_up(
  works: [Packed],
  bands: Bands,
  distinct: DistinctScenarios,
  cuts: Cuts,
  cohort_size: Size,
) -> Books {
  band_count = bands.levels.band_count
  office = parallel.work_through(
    Office {},
    at_once: cores.count(),
    next: (edit office) => {
      if office.next_band >= band_count { return none }
      var clerk = office.idle.pop()
        else Clerk { books: Books(distinct, cuts), bench: Bench(), first_band: 0 }
      clerk.first_band = office.next_band
      office.next_band += bands_per_job
      clerk
    },
    run: (take clerk) => {
      for job in clerk.first_band..min(clerk.first_band + bands_per_job, band_count) {
        // The high bands have the most works, so they go first.
        for positions in bands.positions(band_count - 1 - job).chunks(cohort_size) {
          clerk.bench.add_to(edit clerk.books, works, positions, distinct, cuts)
        }
      }

      clerk
    },
    finish: (edit office, take clerk) => office.idle.push(clerk),
  )

  var books = Books(distinct, cuts)
  for clerk in office.idle { books.add(clerk.books) }
  books
}
