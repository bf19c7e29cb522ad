import ./money { Francs, max_work_amount }

fn written(amount: WorkAmount) -> Text {
  var out = [u8(0); room]
  size = put_francs(edit out, amount)
  out[..size].utf8_lossy()
}

test "an amount is written as the library writes it" (amount: WorkAmount) {
  expect written(amount) == amount.text()
}

test "so is one of any length" {
  amount = Francs.units(10.pow(each(0..=11)) - each(0, 1))
  expect written(amount) == amount.text()
  expect written(max_work_amount) == "2000000000.00"
}
