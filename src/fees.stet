// A fee together with its history: what it began as, and what each step of pricing gave away.

import ./money { Amount, Money, TooLarge }

// The steps, in the order that they're taken.
pub table Step | title: Str           | column: Str {
  rates        | "Negotiated rates"   | "Rates"
  rounding     | "Billing increments" | "Increments"
  travel       | "Travel time"        | "Travel"
  write_downs  | "Write-downs"        | "Write-downs"
  caps         | "Phase caps"         | "Caps"
  volume       | "Volume discount"    | "Volume"
}

pub type Fees { pub readonly original: Amount, pub readonly billed: Amount, by_step: [Money; 6] }
  // Billed fees plus reductions equal the original fees.
  claim @billed + @by_step.sum() == @original

pub fn Fees.new(original: Amount) -> Fees { Fees { original, billed: original, by_step: [0; 6] } }

// What a step gave away. It's negative if the step added to the bill.
pub fn Fees.reduction(self, step: Step) -> Money { @by_step[Int(step)] }

// Changes the billed amount, and puts the difference down to `step`.
pub fn Fees.after(self, step: Step, billed: Amount) -> Fees fails TooLarge {
  claim succeeds == fits(@reduction(step).units + @billed.units - billed.units)
  claim if succeeds {
    result.original == @original
      and result.billed == billed
      and result.reduction(step) == @reduction(step) + @billed - billed
      and every other: Step {
        other == step or result.reduction(other) == @reduction(other)
      }
  }

  var by_step = @by_step
  by_step[Int(step)] = @reduction(step).checked_add(@billed - billed) else fail TooLarge {}
  Fees { original: @original, billed, by_step }
}

fn Fees.plus(self, other: Fees) -> Fees fails TooLarge {
  claim if succeeds {
    result.original == @original + other.original
      and result.billed == @billed + other.billed
      and every step: Step {
        result.reduction(step) == @reduction(step) + other.reduction(step)
      }
  }

  var by_step = @by_step
  for at in 0..by_step.size {
    by_step[at] = by_step[at].checked_add(other.by_step[at]) else fail TooLarge {}
  }

  Fees {
    original: money.add(@original, other.original),
    billed: money.add(@billed, other.billed),
    by_step,
  }
}

pub fn total(parts: [Fees]) -> Fees fails TooLarge {
  claim succeeds
    == (fits(parts.sum(part => part.original.units))
      and fits(parts.sum(part => part.billed.units))
      and every step: Step { fits(parts.sum(part => part.reduction(step).units)) })

  claim if succeeds {
    result.original == parts.sum(part => part.original)
      and result.billed == parts.sum(part => part.billed)
      and every step: Step {
        result.reduction(step) == parts.sum(part => part.reduction(step))
      }
  }

  var sum = Fees(0)
  for part in parts { sum = sum.plus(part) }
  sum
}

spec fn fits(cents: Int) -> Bool { Int.min_value() <= cents <= Int.max_value() }

// The rule again, in terms of what a caller can read.
pub proof fn fees_balance(fees: Fees) {
  claim fees.billed
      + fees.reduction(:rates)
      + fees.reduction(:rounding)
      + fees.reduction(:travel)
      + fees.reduction(:write_downs)
      + fees.reduction(:caps)
      + fees.reduction(:volume)
    == fees.original
}
