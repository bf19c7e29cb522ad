import ./works { Work }

// An unpacked painting on the floor, insured in full.
pub fn painting() -> Work {
  Work {
    id: "painting",
    agreed_value: 1_000_000,
    material: :painting,
    packing: :unpacked,
    shelf_cm: 0,
    deductible: 0,
    owner_percent: 0,
    limit: none,
    write_off_percent: 60,
  }
}
