// Exact amounts of money, and the arithmetic on them that can round or overflow.
//
// Each rounding has two specs, and the code is proved to meet both. One is a formula, since a claim
// about a ledger has to take one rounded figure from another. The other says how near the answer is
// to the exact one, so it would catch a slip that the formula and the code had in common.

// Only a difference between two amounts can be negative.
pub type Money = Decimal(2)
pub type Amount = Money where it >= 0

pub type Hundredths = Decimal(2)
pub type Percent = Hundredths where 0 <= it <= 100

pub type Minutes = Int where it >= 0

// A total or a product doesn't fit in 64 bits.
pub data TooLarge {}

TooLarge is Shown {
  fn text(self) -> Text { "the minutes or amounts are too large to add up" }
}

pub fn add(a: Amount, b: Amount) -> Amount fails TooLarge {
  claim fails == (a.units + b.units > Int.max_value())
  claim if succeeds { result == a + b }

  a.checked_add(b) else fail TooLarge {}
}

pub fn total(amounts: [Amount]) -> Amount fails TooLarge {
  claim fails == (amounts.sum(amount => amount.units) > Int.max_value())
  claim if succeeds { result == amounts.sum() }

  var sum: Amount = 0
  for amount in amounts { sum = add(sum, amount) }
  sum
}

pub fn total_minutes(parts: [Minutes]) -> Minutes fails TooLarge {
  claim fails == (parts.sum() > Int.max_value())
  claim if succeeds { result == parts.sum() }

  var sum: Minutes = 0
  for minutes in parts { sum = sum.checked_add(minutes) else fail TooLarge {} }
  sum
}

// Prices time at an hourly rate, to the nearest cent. Half a cent rounds up.
pub fn fee_for(minutes: Minutes, hourly: Amount) -> Amount fails TooLarge {
  claim fails == ((hourly.units * minutes + 30) / 60 > Int.max_value())
  claim if succeeds { is_fee_for(result.units, minutes, hourly) }
  claim if succeeds { result.units == cents_for(minutes, hourly) }

  hourly.mul_div(minutes, 60, :half_up) else fail TooLarge {}
}

pub spec fn cents_for(minutes: Int, hourly: Amount) -> Int { (hourly.units * minutes + 30) / 60 }

// The independent check on `cents_for`.
pub spec fn is_fee_for(cents: Int, minutes: Int, hourly: Amount) -> Bool {
  -30 < cents * 60 - hourly.units * minutes <= 30
}

// Takes a percentage to the nearest cent. Half a cent rounds up.
pub fn share(whole: Amount, percent: Percent) -> Amount {
  claim result <= whole and is_share(result.units, whole, percent)
  claim result.units == share_of(whole.units, percent)

  whole.mul_div(percent.units, 100_00, :half_up) else never
}

// Returns what `more` adds to the share of the amount `before` it. Both shares are rounded before
// one is taken from the other, so the parts add up to the share of the whole.
pub fn added_share(before: Amount, more: Amount, percent: Percent) -> Amount fails TooLarge {
  claim fails == (before.units + more.units > Int.max_value())
  claim if succeeds {
    result.units == share_of(before.units + more.units, percent) - share_of(before.units, percent)
  }

  claim if succeeds {
    result <= more and is_near_share(result.units, more, percent)
  }

  share(add(before, more), percent) - share(before, percent)
}

pub spec fn share_of(cents: Int, percent: Percent) -> Int {
  (cents * percent.units + 50_00) / 100_00
}

// The independent check on `share_of`.
pub spec fn is_share(cents: Int, whole: Amount, percent: Percent) -> Bool {
  -50_00 < cents * 100_00 - whole.units * percent.units <= 50_00
}

// It's less than a cent from the exact share.
pub spec fn is_near_share(cents: Int, whole: Amount, percent: Percent) -> Bool {
  -100_00 < cents * 100_00 - whole.units * percent.units < 100_00
}
