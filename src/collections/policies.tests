import ../money { max_amount }

test "the deductible comes off first, and the limit caps the rest" {
  policy = Policy { name: "Keller", deductible: 60, limit: 3000 }
  expect policy.pay(59.99) == Payout { deducted: 59.99, over_limit: 0, claim_amount: 0 }
  expect policy.pay(3060) == Payout { deducted: 60, over_limit: 0, claim_amount: 3000 }
  expect policy.pay(6000) == Payout { deducted: 60, over_limit: 2940, claim_amount: 3000 }
}

test "no limit pays everything, and a limit of 0 nothing" {
  expect Policy { name: "Open" }.pay(max_amount).claim_amount == max_amount
  expect Policy { name: "Nil", limit: 0 }.pay(max_amount).claim_amount == 0
}
