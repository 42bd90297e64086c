test "each step keeps what it gave away or added" {
  fees = total([Fees(100).after(:rates, 80).after(:rounding, 85), Fees(50).after(:rates, 45)])
  expect (fees.original, fees.billed) == (150, 130)
  expect Step.all.map(step => fees.reduction(step)) == [25, -5, 0, 0, 0, 0]
}

test "a reduction that doesn't fit is refused" {
  most: Amount = Money.units(Int.max_value())
  raised = Fees(0).after(:rates, most).after(:caps, 0)
  expect total([raised, raised]) fails TooLarge {}
}
