// Volume discounts, which work like tax brackets: each percentage applies only to its own band.

import ./money { Amount, Money, Percent, TooLarge }

// A tier's band runs from `above` to the next tier's threshold.
pub data Tier { above: Amount, percent: Percent }

// Returns the discount on `fees`, rounded once to the nearest cent. The tiers may be in any order.
pub fn discount(tiers: [Tier], fees: Amount) -> Amount {
  claim result <= fees
  claim result.units == (exact_discount(by_threshold(tiers), fees.units) + 50_00) / 100_00

  rising = by_threshold(tiers)
  var exact: i128 = 0, rest = fees
  for at, tier in reverse rising {
    invariant rest <= fees and 0 <= exact <= (fees.units - rest.units) * 100_00
    invariant exact + exact_discount(rising[..at], rest.units) == exact_discount(rising, fees.units)

    if rest <= tier.above { continue }
    exact += i128((rest - tier.above).units) * i128(tier.percent.units)
    rest = tier.above
  }

  Money.units(Int((exact + 50_00) / 100_00))
}

// Returns what `fees` add to the discount on the fees `before` them. Both discounts are rounded
// before one is taken from the other, so the parts of a ledger add up to the discount on the whole.
pub fn added_discount(tiers: [Tier], before: Amount, fees: Amount) -> Amount fails TooLarge {
  claim fails == (before.units + fees.units > Int.max_value())
  claim if succeeds {
    result <= fees and result == discount(tiers, before + fees) - discount(tiers, before)
  }

  proof discount_grows_with_fees(by_threshold(tiers), before.units, before.units + fees.units)
  discount(tiers, money.add(before, fees)) - discount(tiers, before)
}

fn by_threshold(tiers: [Tier]) -> List<Tier> {
  claim is_permutation(result, tiers)
  claim every at in 1..result.size { result[at - 1].above <= result[at].above }

  tiers.sorted_by(tier => tier.above)
}

// The discount in ten-thousandths of a cent.
spec fn exact_discount(rising: [Tier], cents: Int) -> Int {
  top = rising.last() else return 0
  max(cents - top.above.units, 0) * top.percent.units
    + exact_discount(rising[..rising.size - 1], min(cents, top.above.units))
}

// There's no cliff at a threshold: more fees never leave the client with less to pay.
pub proof fn more_fees_never_cost_less(tiers: [Tier], less: Amount, more: Amount) {
  require less <= more
  claim less - discount(tiers, less) <= more - discount(tiers, more)

  discount_grows_with_fees(by_threshold(tiers), less.units, more.units)
}

proof fn discount_grows_with_fees(rising: [Tier], less: Int, more: Int) {
  require less <= more
  claim 0 <= exact_discount(rising, more) - exact_discount(rising, less) <= (more - less) * 100_00

  if rising.last() is some(top) {
    discount_grows_with_fees(
      rising[..rising.size - 1],
      min(less, top.above.units),
      min(more, top.above.units),
    )
  }
}
