// One scenario's part of the ledger, in batches of works that can be divided in any order.
import parallel
import ./assessment { Assessment }
import ./collections/schedule { Schedule }
import ./damage { Scenario }
import ./inventory { Packed, settle_packed }
import ./money { Amount }
import ./outcome { Outcome, Totals }
import ./reinsurance { Cover }
import ./settling { Settlement, claims_of }
import ./shares { Cession, Shares }
import ./sweep

pub type BatchSize = Size where it > 0

// A batch's claims' total, and the earlier works'.
data Batch { claims_before: Amount, claims: Amount }

// Under policies, a claim depends on other batches' works, so `pooled` has the whole scenario's
// settlements.
pub type Chapter {
  works: [Packed],
  pooled: List<Settlement>?,
  pub readonly scenario: Scenario,
  pub readonly totals: Totals,
  pub readonly cession: Cession,
  pub readonly batch_size: BatchSize,
  batches: List<Batch>,
  all_settled: ProofOnly<List<Settlement>>,
}
  claim are_from(@all_settled, @works, @scenario, @pooled)
  claim @settled().size == @works.size,
    @totals.adds_up(@settled()),
    @cession.claims == @totals.claims
  claim @batches.size == @works.size.ceil_div(@batch_size)
  claim every number, batch in @batches {
    batch.claims_before.units == claims_of(@settled()[..min(number * @batch_size, @works.size)])
  }

pub spec fn Chapter.settled(self) -> [Settlement] { @all_settled }

spec fn are_from(
  settled: [Settlement],
  works: [Packed],
  scenario: Scenario,
  pooled: List<Settlement>?,
) -> Bool {
  if pooled is some(all) { settled == all } else { settled == settle_packed(works, scenario) }
}

inline fn batch_of<T>(works: [T], batch_size: BatchSize, number: Size) -> [T] {
  works[number * batch_size..min((number + 1) * batch_size, works.size)]
}

// Each chapter is checked against the report's totals, which are only tested if they came from the
// bands.
pub fn each_chapter<E>(assessment: Assessment, batch_size: BatchSize, visit: fn(Chapter) fails E) {
  Assessment { inventory, cover, scenarios, outcomes, .. } = assessment
  works = inventory.works
  if assessment.schedule() is some(schedule) {
    for i, scenario in scenarios {
      chapter = Chapter.under(schedule, works, scenario, cover, batch_size)
      chapter.check_against(outcomes[i])
      visit(chapter)
    }

    return
  }

  // The vector code adds up each batch beforehand, for some scenarios at a time.
  for first in 0..scenarios.size by sweep.scenarios_per_pass {
    pass = scenarios[first..].first_items(sweep.scenarios_per_pass)
    by_batch = parallel.filled_by(works.size.ceil_div(batch_size), number => {
      sweep.add_up(batch_of(works, batch_size, number), pass)
    })

    for i, scenario in pass {
      chapter = Chapter.alone(works, scenario, cover, batch_size, by_batch.map(totals => totals[i]))
      chapter.check_against(outcomes[first + i])
      visit(chapter)
    }
  }
}

fn Chapter.check_against(self, reported: Outcome) {
  if @totals != reported.totals { panic("the ledger's totals are the report's") }
}

fn Chapter.alone(
  works: [Packed],
  scenario: Scenario,
  cover: Cover,
  batch_size: BatchSize,
  by_batch: [Totals],
) -> Chapter {
  from works

  proved require by_batch.size == works.size.ceil_div(batch_size)
  proved require every number, totals in by_batch {
    totals.adds_up(
      settle_packed(
        works[number * batch_size..min((number + 1) * batch_size, works.size)],
        scenario,
      )
    )
  }

  spec settled = settle_packed(works, scenario)
  claim result.settled() == settled

  Chapter(works, scenario, none, cover, batch_size, by_batch, proof_only(settled))
}

fn Chapter.under(
  schedule: Schedule,
  works: [Packed],
  scenario: Scenario,
  cover: Cover,
  batch_size: BatchSize,
) -> Chapter {
  claim result.settled() == schedule.settle(settle_packed(works, scenario))

  pooled = schedule.apply(parallel.map(works, work => settling.settle(work.work(), scenario)))
  by_batch = parallel.filled_by(works.size.ceil_div(batch_size), number => {
    Totals.of(batch_of(pooled, batch_size, number))
  })

  spec settled = pooled
  Chapter(works, scenario, pooled, cover, batch_size, by_batch, proof_only(settled))
}

fn Chapter.new(
  works: [Packed],
  scenario: Scenario,
  take pooled: List<Settlement>?,
  cover: Cover,
  batch_size: BatchSize,
  by_batch: [Totals],
  settled: ProofOnly<List<Settlement>>,
) -> Chapter {
  from works

  proved require are_from(settled, works, scenario, pooled)
  proved require settled.size == works.size, by_batch.size == works.size.ceil_div(batch_size)
  proved require every number, totals in by_batch {
    totals.adds_up(settled[number * batch_size..min((number + 1) * batch_size, works.size)])
  }

  claim result.settled() == settled
  claim result.cession == Cession(cover, result.totals.claims)

  var totals = Totals {}, batches = List<Batch>()
  for number, of_batch in by_batch {
    invariant totals.adds_up(settled[..min(number * batch_size, works.size)]),
      batches.size == number
    invariant every earlier, batch in batches {
      batch.claims_before.units == claims_of(settled[..min(earlier * batch_size, works.size)])
    }

    spec (start, end) = (number * batch_size, min((number + 1) * batch_size, works.size))
    prove settled[..end] == settled[..start] + settled[start..end]
    batches.push(Batch { claims_before: totals.claims, claims: of_batch.claims })
    totals.add_all(of_batch)
  }

  Chapter {
    works,
    pooled,
    scenario,
    totals,
    cession: Cession(cover, totals.claims),
    batch_size,
    batches,
    all_settled: settled,
  }
}

// Each work is in one batch.
pub fn Chapter.batch_count(self) -> Size {
  claim result == @settled().size.ceil_div(@batch_size)

  @batches.size
}

// The settlements and the shares of the works from position `start` on.
pub data Entries { start: Size, settlements: List<Settlement>, divided: List<Shares> }

// Settles a batch with the plain code. A work's shares don't depend on how the works are batched.
pub inline fn Chapter.entries(self, number: Size) -> Entries {
  require number < @batch_count()

  spec start = number * @batch_size
  spec settled = @settled()
  claim result.start == start
  claim result.settlements == settled[start..min(start + @batch_size, settled.size)]
  claim result.divided.size == result.settlements.size
  claim every i, shares in result.divided { shares.belong_at(start + i, settled, @cession) }

  settlements = if @pooled is some(all) {
    copy batch_of(all, @batch_size, number)
  } else {
    batch_of(@works, @batch_size, number).map(work => settling.settle(work.work(), @scenario))
  }

  if settlements.sum(one => one.claim_amount) != @batches[number].claims {
    panic("the vector code's totals are the plain code's")
  }

  proof inventory.settled_in_parts(@works, @scenario, start, start + settlements.size)
  prove every i in 0..settlements.size {
    settled[..start + i] == settled[..start] + settlements[..i]
  }

  divided = @cession.divide_all(settlements, @batches[number].claims_before)
  Entries { start: number * @batch_size, settlements, divided }
}
