test "each band has its own percentage, in whatever order the tiers are given" {
  rising: List<Tier> = [Tier { above: 1000, percent: 5 }, Tier { above: 2000, percent: 10 }]
  tiers = each(rising, rising.reversed())
  expect discount(tiers, 0) == 0
  expect discount(tiers, 1000) == 0
  expect discount(tiers, 1500) == 25
  expect discount(tiers, 2000) == 50
  expect discount(tiers, 3000) == 150
  expect discount([], 3000) == 0
}

test "the discount is rounded once, and not for each band" {
  expect discount([Tier { above: 0, percent: 50 }, Tier { above: 0.01, percent: 50 }], 0.02) == 0.01
}

test "the largest fees can be waived in full" {
  most: Amount = Money.units(Int.max_value())
  expect discount([Tier { above: 0, percent: 100 }], most) == most
}

test "added fees are discounted in the bands that they reach, and no cent drifts" {
  five_percent = [Tier { above: 100_000, percent: 5 }]
  expect added_discount(five_percent, 56_000, 28_000) == 0
  expect added_discount(five_percent, 84_000, 28_000) == 600
  expect added_discount(five_percent, 112_000, 28_000) == 1400
  expect added_discount(five_percent, 100_000, 0.10) == 0.01
  expect added_discount(five_percent, 100_000.10, 0.10) == 0
}
