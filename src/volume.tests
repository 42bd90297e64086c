test "each band has its own percentage, in whatever order the tiers are given" {
  rising: List<Tier> = [Tier { above: 1000, percent: 5 }, Tier { above: 2000, percent: 10 }]
  tiers = each(rising, rising.reversed())
  expect discount(tiers, 0) == 0
  expect discount(tiers, 1000) == 0
  expect discount(tiers, 1500) == 25
  expect discount(tiers, 2000) == 50
  expect discount(tiers, 3000) == 150
  expect discount([], 3000) == 0
}

test "the discount is rounded once, and not for each band" {
  expect discount([Tier { above: 0, percent: 50 }, Tier { above: 0.01, percent: 50 }], 0.02) == 0.01
}

test "the largest fees can be waived in full" {
  most: Amount = Money.units(Int.max_value())
  expect discount([Tier { above: 0, percent: 100 }], most) == most
}
