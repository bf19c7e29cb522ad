import ./fixtures { painting }

fn flood(water_cm: Height) -> Scenario { Scenario { name: "flood", water_cm } }

test "water harms a work by its depth over the shelf" {
  work = Work { ..painting(), shelf_cm: 40 }
  expect harm(work, flood(40)) == 0
  expect harm(work, flood(41)) == 1.4
  expect harm(work, flood(90)) == 70
  expect harm(work, flood(900)) == 70
  expect harm(Work { ..work, packing: :crate }, flood(90)) == 42
}

test "smoke is worse on a high shelf" {
  smoke = Scenario { name: "smoke", smoke_percent: 80 }
  expect harm(painting(), smoke) == 20
  expect harm(Work { ..painting(), shelf_cm: 125 }, smoke) == 30
  expect harm(Work { ..painting(), shelf_cm: 600 }, smoke) == 40
}

test "heat harms a work above its material's safe temperature" {
  work = Work { ..painting(), shelf_cm: 250 }
  expect harm(work, Scenario { name: "frost", heat_celsius: 0 }) == 0
  expect harm(work, Scenario { name: "warm", heat_celsius: 50 }) == 0
  expect harm(work, Scenario { name: "hot", heat_celsius: 120 }) == 35
  expect harm(Work { ..work, packing: :crate }, Scenario { name: "hot", heat_celsius: 120 }) == 20
  expect harm(work, Scenario { name: "blaze", heat_celsius: 2000 }) == 100
}

test "the perils add up" {
  fire = Scenario { name: "fire", water_cm: 10, smoke_percent: 40, heat_celsius: 120 }
  expect harm(painting(), fire) == 14 + 10 + 10
}

test "the estimate has a restoration cost and a lost value" {
  // The harm is 35%, a full restoration costs 75,000, and 12.25% of the value is lost.
  expect estimate(painting(), flood(25)) == Damage { restoration: 26_250, lost_value: 122_500 }
}
