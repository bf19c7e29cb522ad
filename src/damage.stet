// What a scenario does to one work, before any insurance.
import ./money { Francs, Percent, WorkAmount, portion, whole }
import ./works { Celsius, Height, WholePercent, Work }

pub const room_celsius = 20

// A work is fully soaked under this much water.
pub const soaking_cm = 50

// What it costs to take one work to the restorer and back.
pub type TransportRate = Francs where 0 <= it <= 1_000_000

// One bad night. The smoke and the heat are those under the ceiling.
//
// `transport_rate` comes from --transport, so it's the same for all of a run's scenarios. It's here
// so that a work and a scenario are all that it takes to settle a loss, in the code and its claims.
pub data Scenario {
  name: Text,
  water_cm: Height = 0,
  smoke_percent: WholePercent = 0,
  heat_celsius: Celsius = room_celsius,
  transport_rate: TransportRate = 0,
}

pub spec fn Scenario.is_like(self, other: Scenario) -> Bool {
  @water_cm == other.water_cm
    and @smoke_percent == other.smoke_percent
    and @heat_celsius == other.heat_celsius
    and @transport_rate == other.transport_rate
}

pub spec fn Scenario.without_transport(self) -> Scenario { Scenario { ..self, transport_rate: 0 } }

pub data Damage { restoration: WorkAmount, lost_value: WorkAmount }

// This may be more than the work is worth.
pub fn Damage.total(self) -> Francs { @restoration + @lost_value }

// Smoke and heat rise. Half of them reaches the floor, and all of them a shelf at 250 cm.
pub fn fire_reach(shelf_cm: Height) -> WholePercent { 50 + min(shelf_cm, 250) / 5 }

// Deeper water than `soaking_cm` does no more harm.
pub fn water_depth(shelf_cm: Height, water_cm: Height) -> Int {
  (water_cm - shelf_cm).clamp(0, soaking_cm)
}

// Each peril's harm is exact in millionths of a percent, so that their sum is rounded only once.
fn water_harm(work: Work, water_cm: Height) -> Int {
  water_depth(work.shelf_cm, water_cm) * (whole / soaking_cm) * work.packing.water
    * work.material.water
}

fn smoke_harm(work: Work, smoke_percent: WholePercent) -> Int {
  smoke_percent * fire_reach(work.shelf_cm) * work.packing.smoke * work.material.smoke
}

fn heat_harm(work: Work, heat_celsius: Celsius) -> Int {
  // These are in ten-thousandths of a degree above the room's temperature.
  warming = max(heat_celsius - room_celsius, 0) * fire_reach(work.shelf_cm) * work.packing.heat
  tolerated = (work.material.safe - room_celsius) * whole
  max(warming - tolerated, 0) * work.material.per_degree.units
}

// 0% is untouched, and 100% is destroyed.
pub fn harm(work: Work, scenario: Scenario) -> Percent {
  // Nothing happens to a work that stays dry, clean and cool.
  claim if scenario.water_cm <= work.shelf_cm
      and scenario.smoke_percent == 0
      and scenario.heat_celsius <= work.material.safe {
    result == 0
  }

  total = water_harm(work, scenario.water_cm)
    + smoke_harm(work, scenario.smoke_percent)
    + heat_harm(work, scenario.heat_celsius)
  Percent.units(min(total / whole, whole))
}

// A precious work takes more care, so this much of its value is added to the material's fee.
pub const care_percent: Percent = 5

pub fn full_restoration(work: Work) -> WorkAmount {
  work.material.fee + portion(work.agreed_value, care_percent)
}

// The lost value grows as the square of the harm: light harm can mostly be restored, and a
// destroyed work has lost everything.
pub inline fn at_harm(work: Work, share: Percent) -> Damage {
  Damage {
    restoration: portion(full_restoration(work), share),
    lost_value: portion(work.agreed_value, Percent.units(share.units * share.units / whole)),
  }
}

pub fn estimate(work: Work, scenario: Scenario) -> Damage {
  // A scenario matters only by its harm.
  claim result == at_harm(work, harm(work, scenario))
  claim if harm(work, scenario) == 0 { result.restoration == 0 and result.lost_value == 0 }
  claim if harm(work, scenario) == 100 { result.lost_value == work.agreed_value }

  at_harm(work, harm(work, scenario))
}

// A worse scenario never does less harm.
pub proof fn harm_grows(work: Work, mild: Scenario, severe: Scenario) {
  require mild.water_cm <= severe.water_cm, mild.smoke_percent <= severe.smoke_percent
  require mild.heat_celsius <= severe.heat_celsius

  claim harm(work, mild) <= harm(work, severe)
}

// The bands rely on the rest of this file. If a new formula breaks one of these, they can't be
// used.

pub spec fn share_a_fire(first: Work, second: Work) -> Bool {
  first.material == second.material
    and first.packing == second.packing
    and fire_reach(first.shelf_cm) == fire_reach(second.shelf_cm)
}

// Harm depends only on the material, the packing, the fire's reach and the water's depth.
pub proof fn harm_is_shared(first: Work, second: Work, scenario: Scenario) {
  require share_a_fire(first, second)
  require water_depth(first.shelf_cm, scenario.water_cm)
    == water_depth(second.shelf_cm, scenario.water_cm)

  claim harm(first, scenario) == harm(second, scenario)
}

// Where a fire's reach is the same, a lower shelf is never safer.
pub proof fn lower_is_worse(high: Work, low: Work, scenario: Scenario) {
  require share_a_fire(high, low), low.shelf_cm <= high.shelf_cm

  claim harm(high, scenario) <= harm(low, scenario)
}

// Damage never falls as the harm or the agreed value rises.
pub proof fn damage_grows(cheap: Work, dear: Work, less: Percent, more: Percent) {
  require cheap.material == dear.material, cheap.agreed_value <= dear.agreed_value, less <= more

  claim at_harm(cheap, less).restoration <= at_harm(dear, more).restoration
  claim at_harm(cheap, less).lost_value <= at_harm(dear, more).lost_value
}

// If a fee is at least CHF 100, the least harm costs a centime.
pub proof fn harm_costs(work: Work, share: Percent) {
  require work.material.fee.units >= whole, share > 0

  claim at_harm(work, share).restoration > 0
}
