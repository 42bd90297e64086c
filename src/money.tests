test "time is priced to the nearest cent" {
  expect fee_for(90, 200) == 300
  expect fee_for(0, 200) == 0
  expect fee_for(1, 100) == 1.67
  expect fee_for(2, 100) == 3.33
  expect fee_for(30, 0.01) == 0.01
}

test "an amount that doesn't fit is refused" {
  expect fee_for(Int.max_value(), 100) fails TooLarge {}
  expect add(Money.units(Int.max_value()), 0.01) fails TooLarge {}
}

test "a percentage is taken to the nearest cent" {
  expect share(200, 12.5) == 25
  expect share(0.01, 50) == 0.01
  expect share(0.01, 49.99) == 0
  expect share(Money.units(Int.max_value()), 100).units == Int.max_value()
}
