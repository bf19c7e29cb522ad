// The different scenarios, from the driest up, and the harm that each does to a work.
import ./damage { Scenario, soaking_cm, water_depth }
import ./exposure { Exposure, Perils }
import ./money
import ./works { Height, Work }

// Scenarios that differ only by name count as one. For each scenario in the file, `numbers` has its
// place in `scenarios`.
pub type DistinctScenarios {
  pub readonly scenarios: List<Scenario>,
  pub readonly numbers: List<Size>,
  water_cm: List<F64>,
  smoke_percent: List<F64>,
  warming: List<F64>,
}
  claim every j in 0..@scenarios.size {
    every i in 0..j { @scenarios[i].water_cm <= @scenarios[j].water_cm }
  }
  claim @water_cm.size == @scenarios.size,
    @smoke_percent.size == @scenarios.size,
    @warming.size == @scenarios.size
  claim every i, scenario in @scenarios {
    identical(
      Perils { water_cm: @water_cm[i], smoke_percent: @smoke_percent[i], warming: @warming[i] },
      Perils(scenario),
    )
  }

pub spec fn DistinctScenarios.stand_for(self, all: [Scenario]) -> Bool {
  @numbers.size == all.size and every i, number in @numbers {
    number < @scenarios.size and @scenarios[number].is_like(all[i])
  }
}

fn key(scenario: Scenario) -> Int {
  (scenario.water_cm << 48)
    + (scenario.heat_celsius << 36)
    + (scenario.smoke_percent << 28)
    + scenario.transport_rate.units
}

pub fn DistinctScenarios.new(all: [Scenario]) -> DistinctScenarios {
  claim result.stand_for(all), result.size() <= all.size

  var order = List.filled_by(all.size, i => i)
  order.sort_by_int(i => key(all[i]))

  var scenarios = List<Scenario>(), numbers = List<Size>.filled(all.size, 0)
  for at, i in order {
    invariant every scenario in scenarios {
      every later in order[at..] { key(scenario) <= key(all[later]) }
    }

    invariant every done in order[..at] {
      numbers[done] < scenarios.size and scenarios[numbers[done]].is_like(all[done])
    }

    if scenarios.last().map(key) != key(all[i]) { scenarios.push(all[i]) }
    numbers[i] = scenarios.size - 1
  }

  perils = scenarios.map(scenario => Perils(scenario))
  DistinctScenarios {
    scenarios,
    numbers,
    water_cm: perils.map(one => one.water_cm),
    smoke_percent: perils.map(one => one.smoke_percent),
    warming: perils.map(one => one.warming),
  }
}

pub fn DistinctScenarios.size(self) -> Size { @scenarios.size }

pub fn DistinctScenarios.highest_water_cm(self) -> Height { @scenarios.last()?.water_cm else 0 }

pub fn DistinctScenarios.have_transport(self) -> Bool {
  @scenarios.any(scenario => scenario.transport_rate > 0)
}

// The range of scenarios whose water doesn't harm works on these two shelves equally.
pub fn DistinctScenarios.with_water_between(self, lowest: Height, highest: Height) -> (Size, Size) {
  claim every i, scenario in @scenarios {
    every shelf_cm in lowest..=highest {
      result.0 <= i < result.1
        or water_depth(shelf_cm, scenario.water_cm) == water_depth(lowest, scenario.water_cm)
    }
  }

  if lowest == highest { return (0, 0) }
  (
    @scenarios.partition_point(scenario => scenario.water_cm <= lowest),
    @scenarios.partition_point(scenario => scenario.water_cm < highest + soaking_cm),
  )
}

// Gives the harm of each scenario from `from` up to `to`, in hundredths of a percent.
pub simd fn DistinctScenarios.find_harms(
  self,
  exposure: Exposure,
  from: Size,
  to: Size,
  edit harms: List<u16>,
) {
  claim harms.size == to - from
  claim every work: Work {
    if exposure.is_of(work) {
      every i, harm in harms { harm == damage.harm(work, @scenarios[from + i]).units }
    }
  }

  harms.truncate(to - from)
  harms.grow_to(to - from, 0)
  (water_cm, smoke_percent, warming) =
    (@water_cm[from..to], @smoke_percent[from..to], @warming[from..to])
  for i in 0..to - from {
    perils = Perils { water_cm: water_cm[i], smoke_percent: smoke_percent[i], warming: warming[i] }
    harms[i] = u16(exposure.harm(perils).to_int_clamped(0, money.whole))
  }
}
