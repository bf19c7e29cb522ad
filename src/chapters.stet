// One scenario's part of the ledger, in batches of works that can be divided in any order.
import parallel
import ./damage { Scenario }
import ./inventory { Packed, settle_packed }
import ./money { Amount }
import ./outcome { Outcome, Totals }
import ./policy { Settlement, claims_of }
import ./reinsurance { Cover }
import ./shares { Cession, Shares }
import ./sweep

pub type BatchSize = Size where it > 0

// A batch's claims' total, and the earlier works'.
data Batch { claims_before: Amount, claims: Amount }

pub type Chapter {
  works: [Packed],
  pub readonly scenario: Scenario,
  pub readonly totals: Totals,
  pub readonly cession: Cession,
  pub readonly batch_size: BatchSize,
  batches: List<Batch>,
}
  claim @totals.adds_up(settle_packed(@works, @scenario)), @cession.claims == @totals.claims
  claim @batches.size == @works.size.ceil_div(@batch_size)
  claim every number, batch in @batches {
    batch.claims_before.units
      == claims_of(settle_packed(@works, @scenario)[..min(number * @batch_size, @works.size)])
  }

pub spec fn Chapter.settled(self) -> [Settlement] { settle_packed(@works, @scenario) }

inline fn batch_of(works: [Packed], batch_size: BatchSize, number: Size) -> [Packed] {
  works[number * batch_size..min((number + 1) * batch_size, works.size)]
}

// The vector code adds up each batch beforehand, for some scenarios at a time. `reported` has the
// report's outcomes, whose totals are only tested if they came from the bands.
pub fn each_chapter<E>(
  works: [Packed],
  scenarios: [Scenario],
  reported: [Outcome],
  cover: Cover,
  batch_size: BatchSize,
  visit: fn(Chapter) fails E,
) {
  require reported.size == scenarios.size

  for first in 0..scenarios.size by sweep.scenarios_per_pass {
    pass = scenarios[first..].first_items(sweep.scenarios_per_pass)
    by_batch = parallel.filled_by(works.size.ceil_div(batch_size), number => {
      sweep.add_up(batch_of(works, batch_size, number), pass)
    })

    for i, scenario in pass {
      chapter = Chapter(works, scenario, cover, batch_size, by_batch.map(totals => totals[i]))
      if chapter.totals != reported[first + i].totals {
        panic("the ledger's totals are the report's")
      }

      visit(chapter)
    }
  }
}

fn Chapter.new(
  works: [Packed],
  scenario: Scenario,
  cover: Cover,
  batch_size: BatchSize,
  by_batch: [Totals],
) -> Chapter {
  proved require by_batch.size == works.size.ceil_div(batch_size)
  proved require every number, totals in by_batch {
    totals.adds_up(
      settle_packed(
        works[number * batch_size..min((number + 1) * batch_size, works.size)],
        scenario,
      )
    )
  }

  claim result.settled() == settle_packed(works, scenario)
  claim result.cession == Cession(cover, result.totals.claims)

  spec settled = settle_packed(works, scenario)
  var totals = Totals {}, batches = List<Batch>()
  for number, of_batch in by_batch {
    invariant totals.adds_up(settled[..min(number * batch_size, works.size)]),
      batches.size == number
    invariant every earlier, batch in batches {
      batch.claims_before.units == claims_of(settled[..min(earlier * batch_size, works.size)])
    }

    spec (start, end) = (number * batch_size, min((number + 1) * batch_size, works.size))
    proof inventory.settled_in_parts(works, scenario, start, end)
    prove settled[..end] == settled[..start] + settled[start..end]
    batches.push(Batch { claims_before: totals.claims, claims: of_batch.claims })
    totals.add_all(of_batch)
  }

  Chapter { works, scenario, totals, cession: Cession(cover, totals.claims), batch_size, batches }
}

// Each work is in one batch.
pub fn Chapter.batch_count(self) -> Size {
  claim result == @settled().size.ceil_div(@batch_size)

  @batches.size
}

// The settlements and the shares of the works from position `start` on.
pub data Entries { start: Size, settlements: List<Settlement>, divided: List<Shares> }

// Settles a batch with the plain code. A work's shares don't depend on how the works are batched.
pub inline fn Chapter.entries(self, number: Size) -> Entries {
  require number < @batch_count()

  spec start = number * @batch_size
  spec settled = @settled()
  claim result.start == start
  claim result.settlements == settled[start..min(start + @batch_size, settled.size)]
  claim result.divided.size == result.settlements.size
  claim every i, shares in result.divided { shares.belong_at(start + i, settled, @cession) }

  settlements =
    batch_of(@works, @batch_size, number).map(work => policy.settle(work.work(), @scenario))
  if settlements.sum(one => one.claim_amount) != @batches[number].claims {
    panic("the vector code's totals are the plain code's")
  }

  proof inventory.settled_in_parts(@works, @scenario, start, start + settlements.size)
  prove every i in 0..settlements.size {
    settled[..start + i] == settled[..start] + settlements[..i]
  }

  divided = @cession.divide_all(settlements, @batches[number].claims_before)
  Entries { start: number * @batch_size, settlements, divided }
}
