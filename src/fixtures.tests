import random
import ./damage { Scenario }
import ./money { Francs, Percent }
import ./works { Material, Packing, Work }

// An unpacked painting on the floor, insured in full.
pub fn painting() -> Work {
  Work {
    agreed_value: 1_000_000,
    material: :painting,
    packing: :unpacked,
    shelf_cm: 0,
    deductible: 0,
    owner_percent: 0,
    limit: none,
    write_off_percent: 60,
  }
}

// Amounts of every size are equally likely, from a centime to the largest value.
fn random_amount(edit rng: random.Rng) -> Francs {
  Francs.units(1 + rng.below(2 * 10.pow(rng.below(12))))
}

// Generated values lean to the ends of their ranges, where a work is untouched or destroyed. These
// are mostly in between, and the round limits make equal claims.
pub fn random_works(edit rng: random.Rng, count: Size) -> List<Work> {
  List.filled_by(count, _ => Work {
    agreed_value: random_amount(edit rng),
    material: Material.all[rng.below(Material.all.size)],
    packing: Packing.all[rng.below(Packing.all.size)],
    shelf_cm: rng.below(300),
    deductible: if rng.below(2) == 0 { 0 } else { random_amount(edit rng) },
    owner_percent: Percent.units(rng.below(10_001)),
    limit: match rng.below(3) {
      0 => none
      1 => 5000
      else => random_amount(edit rng)
    },
    write_off_percent: Percent.units(1 + rng.below(10_000)),
  })
}

pub fn random_scenario(edit rng: random.Rng) -> Scenario {
  Scenario {
    name: "night",
    water_cm: rng.below(2) * rng.below(300),
    smoke_percent: rng.below(2) * rng.below(101),
    heat_celsius: rng.below(2) * rng.below(700),
  }
}
