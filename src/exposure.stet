// The harm to a work, in floats. damage.stet is the plain version of this.
import ./damage { Scenario, room_celsius, soaking_cm }
import ./floats { greater, holds, lesser, per_whole }
import ./inventory { Packed }
import ./money { whole }
import ./works { Material, Packing, Work }

// `warming` is the heat above the room's temperature.
pub data Perils { water_cm: F64, smoke_percent: F64, warming: F64 }

pub inline fn Perils.new(scenario: Scenario) -> Perils {
  Perils {
    water_cm: F64(scenario.water_cm),
    smoke_percent: F64(scenario.smoke_percent),
    warming: F64(max(scenario.heat_celsius - room_celsius, 0)),
  }
}

// The harm that each peril does to a work, in millionths of a percent.
pub data Exposure {
  shelf_cm: F64,
  per_water_cm: F64,
  per_smoke_percent: F64,
  per_degree: F64,
  tolerated_heat: F64,
}

// What a material and a packing give a work, if 1% of a fire reaches it.
data Rates { exposure: Exposure, fee: F64 }

fn Rates.new(material: Material, packing: Packing) -> Rates {
  Rates {
    exposure: Exposure {
      shelf_cm: 0.0,
      per_water_cm: F64(whole / soaking_cm * packing.water * material.water),
      per_smoke_percent: F64(packing.smoke * material.smoke),
      per_degree: F64(packing.heat * material.per_degree.units),
      tolerated_heat: F64((material.safe - room_celsius) * whole * material.per_degree.units),
    },
    fee: F64(material.fee.units),
  }
}

const rates_by_kind: List<Rates> =
  inventory.kinds.map(((material, packing)) => Rates(material, packing))

inline fn rates_of(work: Packed) -> Rates {
  claim result == Rates(work.work().material, work.work().packing)

  proof kind_has_its_rates(work.work().material, work.work().packing)
  rates_by_kind[work.kind()]
}

// A conservator's fee, in centimes.
pub inline fn fee_of(work: Packed) -> F64 {
  claim holds(result, work.work().material.fee.units)

  rates_of(work).fee
}

// In every scenario, it gives the plain code's harm to this work.
pub spec fn Exposure.is_of(self, work: Work) -> Bool {
  opaque
  every scenario: Scenario {
    holds(@harm(Perils(scenario)), damage.harm(work, scenario).units)
  }
}

pub spec fn Exposure.is_zero(self) -> Bool {
  self == Exposure {
    shelf_cm: 0.0,
    per_water_cm: 0.0,
    per_smoke_percent: 0.0,
    per_degree: 0.0,
    tolerated_heat: 0.0,
  }
}

pub proof fn zero_is_unharmed(exposure: Exposure, scenario: Scenario) {
  require exposure.is_zero()

  claim holds(exposure.harm(Perils(scenario)), 0)

  floats.quotient_is_exact(exposure.sum_of_harms(Perils(scenario)), 0)
}

pub inline fn Exposure.new(work: Packed) -> Exposure {
  claim result.is_of(work.work())

  exposure = rates_of(work).exposure.on_shelf(work.shelf_cm())
  prove exposure.is_of(work.work()) by {
    prove every scenario: Scenario {
      holds(exposure.harm(Perils(scenario)), damage.harm(work.work(), scenario).units)
    } by {
      harm_is_exact(rates_of(work), work.work(), scenario)
    }
  }

  exposure
}

inline fn Exposure.on_shelf(self, shelf_cm: works.Height) -> Exposure {
  reach = F64(damage.fire_reach(shelf_cm))
  Exposure {
    ..self,
    shelf_cm: F64(shelf_cm),
    per_smoke_percent: reach * @per_smoke_percent,
    per_degree: reach * @per_degree,
  }
}

// In millionths of a percent.
inline fn Exposure.sum_of_harms(self, perils: Perils) -> F64 {
  depth = lesser(greater(perils.water_cm - @shelf_cm, 0.0), F64(soaking_cm))
  heat = greater(perils.warming.mul_add(@per_degree, -@tolerated_heat), 0.0)
  fire = perils.smoke_percent.mul_add(@per_smoke_percent, heat)
  depth.mul_add(@per_water_cm, fire)
}

// In hundredths of a percent.
pub inline fn Exposure.harm(self, perils: Perils) -> F64 {
  lesser(per_whole(@sum_of_harms(perils)), F64(whole))
}

proof fn harm_is_exact(rates: Rates, work: Work, scenario: Scenario) {
  require rates == Rates(work.material, work.packing)

  spec exposure = rates.exposure.on_shelf(work.shelf_cm)
  claim holds(exposure.harm(Perils(scenario)), damage.harm(work, scenario).units)

  (material, packing, perils) = (work.material, work.packing, Perils(scenario))
  reach = damage.fire_reach(work.shelf_cm)
  water = max(scenario.water_cm - work.shelf_cm, 0)
  depth = min(water, soaking_cm)
  warming = max(scenario.heat_celsius - room_celsius, 0)
  per_cm = whole / soaking_cm * packing.water * material.water
  per_percent = reach * (packing.smoke * material.smoke)
  per_degree = reach * (packing.heat * material.per_degree.units)
  tolerated = (material.safe - room_celsius) * whole * material.per_degree.units
  heat = max(warming * per_degree - tolerated, 0)
  fire = scenario.smoke_percent * per_percent + heat
  sum = depth * per_cm + fire
  prove damage.harm(work, scenario).units == min(sum / whole, whole)

  // The same in floats, a step at a time.
  lane_water = greater(perils.water_cm - exposure.shelf_cm, 0.0)
  lane_excess = perils.warming.mul_add(exposure.per_degree, -exposure.tolerated_heat)
  lane_heat = greater(lane_excess, 0.0)
  lane_fire = perils.smoke_percent.mul_add(exposure.per_smoke_percent, lane_heat)
  lane_sum = exposure.sum_of_harms(perils)
  floats.subtracts_exactly(perils.water_cm, exposure.shelf_cm, scenario.water_cm, work.shelf_cm)
  floats.compares_exactly(lane_water, F64(soaking_cm), water, soaking_cm)
  product_is_near(exposure.per_smoke_percent, reach, packing.smoke * material.smoke)
  product_is_near(exposure.per_degree, reach, packing.heat * material.per_degree.units)
  sum_is_near(
    perils.warming,
    exposure.per_degree,
    -exposure.tolerated_heat,
    warming,
    per_degree,
    -tolerated,
    0.001,
  )
  excess_is_near(lane_excess, warming * per_degree - tolerated)
  sum_is_near(
    perils.smoke_percent,
    exposure.per_smoke_percent,
    lane_heat,
    scenario.smoke_percent,
    per_percent,
    heat,
    0.01,
  )
  sum_is_near(
    lesser(lane_water, F64(soaking_cm)),
    exposure.per_water_cm,
    lane_fire,
    depth,
    per_cm,
    fire,
    0.02,
  )
  floats.quotient_is_exact(lane_sum, sum)
  floats.compares_exactly(per_whole(lane_sum), F64(whole), sum / whole, whole)
}

// The limits in these three follow from the types of the tables' columns, so any rates meet them.
proof fn product_is_near(lane: F64, reach: Int, rate: Int) {
  require 0 <= reach <= 100, 0 <= rate <= 10_000, lane == F64(reach) * F64(rate)

  claim (lane - F64(reach * rate)).abs() <= 1e-8
}

proof fn sum_is_near(x: F64, y: F64, z: F64, a: Int, b: Int, c: Int, error: F64) {
  require 0 <= a <= 2000, 0 <= b <= 2_000_000, -3_000_000_000 <= c <= 3_000_000_000
  require x == F64(a), (y - F64(b)).abs() <= 1e-8, (z - F64(c)).abs() <= error, 0.0 <= error <= 0.1

  claim (x.mul_add(y, z) - F64(a * b + c)).abs() <= error + 0.001
}

proof fn excess_is_near(lane: F64, number: Int) {
  require -3_000_000_000 <= number <= 3_000_000_000, (lane - F64(number)).abs() <= 0.005

  claim (greater(lane, 0.0) - F64(max(number, 0))).abs() <= 0.01
}

proof fn kind_has_its_rates(material: Material, packing: Packing) {
  claim rates_by_kind[Int(material) * Packing.all.size + Int(packing)] == Rates(material, packing)

  cases material, packing
}
