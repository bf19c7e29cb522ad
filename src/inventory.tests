import ./fixtures { painting }
import ./money { max_amount, max_work_amount }
import ./scan

test "a packed work is settled like the original" (work: Work, scenario: Scenario) {
  expect settling.settle(Packed(work).work(), scenario) == settling.settle(work, scenario)
}

test "the largest terms don't spill into one another" {
  work = Work {
    agreed_value: max_work_amount,
    material: each(Material.all),
    packing: each(Packing.all),
    shelf_cm: each(0, 10_000),
    deductible: max_work_amount - 0.01,
    owner_percent: each(0, 100),
    limit: max_work_amount - 0.02,
    write_off_percent: 100,
  }

  expect Packed(work).work() == work
}

test "a deductible or a limit above the agreed value becomes that value" {
  expect Packed(Work { ..painting(), deductible: max_amount, limit: each(none, max_amount) }).work()
    == Work { ..painting(), deductible: 1_000_000, limit: 1_000_000 }
}

test "pieces aren't joined if their agreed values add up to more than the totals hold" {
  piece = Inventory.of(Listing { ids: ["a"], works: [painting()] })
  var full = Inventory { total_value: max_amount - 1_000_000 }
  scan.join(edit full, piece)
  expect full.total_value == max_amount
  expect scan.join(edit full, piece) fails :not_scanned
}
