import ./fixtures { painting }

// This does 148,750 of damage to the painting.
fn flood() -> Scenario { Scenario { name: "flood", water_cm: 25 } }

test "a work that can be restored loses its restoration cost and its lost value" {
  settled = settle(painting(), flood())
  expect not settled.is_written_off
  expect settled.loss == 148_750
  expect settled.claim_amount == 148_750
}

test "a work is written off at its threshold, and not a centime below" {
  // At this value, the damage is exactly 15%.
  work = Work { ..painting(), agreed_value: 875_000, write_off_percent: 15 }
  expect settle(work, flood()).damage.total() == 131_250
  expect settle(work, flood()).is_written_off
  expect settle(work, flood()).loss == 875_000

  // The damage stays the same, and the threshold rises by less than a centime.
  dearer = Work { ..work, agreed_value: 875_000.01 }
  expect settle(dearer, flood()).loss == 131_250
}

test "a cheap work that would cost more to restore loses only its agreed value" {
  settled = settle(Work { ..painting(), agreed_value: 500, write_off_percent: 100 }, flood())
  expect settled.damage.restoration == 8758.75
  expect settled.loss == 500
}

test "the deductible, the owner's percentage and the limit apply in that order" {
  work = Work { ..painting(), deductible: 48_750, owner_percent: 10 }
  expect settle(work, flood()).claim_amount == 90_000
  expect settle(Work { ..work, limit: 85_000 }, flood()).claim_amount == 85_000
  expect settle(Work { ..work, limit: 0 }, flood()).claim_amount == 0
  expect settle(Work { ..work, deductible: 200_000 }, flood()).claim_amount == 0
}

test "an odd centime goes to the owner" {
  work = Work { ..painting(), deductible: 148_749.99, owner_percent: 50 }
  expect settle(work, flood()).claim_amount == 0.01
}

fn flood_with(transport_rate: TransportRate) -> Scenario { Scenario { ..flood(), transport_rate } }

test "transport is added to a restored work's loss, before its terms apply" {
  settled = settle(Work { ..painting(), deductible: 149_000 }, flood_with(1500))
  expect settled.damage == settle(painting(), flood()).damage
  expect settled.transport() == 1500 and settled.loss == 150_250 and settled.claim_amount == 1250
}

test "an undamaged work has no transport, and nor has a write-off" {
  work = each(Work { ..painting(), shelf_cm: 25 }, Work { ..painting(), write_off_percent: 10 })
  expect settle(work, flood_with(1500)) == settle(work, flood())
  expect settle(work, flood_with(1500)).transport() == 0
}

test "transport stops at the agreed value, and doesn't write the work off" {
  expect settle(painting(), flood_with(851_249.99)).loss == 999_999.99

  settled = settle(painting(), flood_with(each(851_250, 851_250.01, 1_000_000)))
  expect settled.loss == 1_000_000 and settled.transport() == 851_250
  expect not settled.is_written_off
}
