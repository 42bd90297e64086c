// A fee together with its history: what it began as, and what each step of pricing gave away.

import json { Json }
import ./money { Amount, Money, TooLarge }

// The steps, in the order that they're taken.
pub table Step | title: Str           | column: Str {
  rates        | "Negotiated rates"   | "Rates"
  rounding     | "Billing increments" | "Increments"
  travel       | "Travel time"        | "Travel"
  write_downs  | "Write-downs"        | "Write-downs"
  caps         | "Phase caps"         | "Caps"
  volume       | "Volume discount"    | "Volume"
}

pub type Fees { pub readonly original: Amount, pub readonly billed: Amount, by_step: [Money; 6] }
  // Billed fees plus reductions equal the original fees.
  claim @billed + @by_step.sum() == @original

pub Fees is Json

pub fn Fees.new(original: Amount) -> Fees { Fees { original, billed: original, by_step: [0; 6] } }

// What a step gave away. It's negative if the step added to the bill.
pub fn Fees.reduction(self, step: Step) -> Money { @by_step[Int(step)] }

// Changes the billed amount, and puts the difference down to `step`.
pub fn Fees.after(self, step: Step, billed: Amount) -> Fees fails TooLarge {
  claim succeeds == fits(@reduction(step).units + @billed.units - billed.units)
  claim if succeeds {
    result.original == @original
      and result.billed == billed
      and result.reduction(step) == @reduction(step) + @billed - billed
      and every other: Step {
        other == step or result.reduction(other) == @reduction(other)
      }
  }

  var by_step = @by_step
  by_step[Int(step)] = @reduction(step).checked_add(@billed - billed) else fail TooLarge {}
  Fees { original: @original, billed, by_step }
}

pub fn total(parts: [Fees]) -> Fees fails TooLarge {
  claim succeeds
    == (fits(parts.sum(part => part.original.units))
      and fits(parts.sum(part => part.billed.units))
      and every step: Step { fits(parts.sum(part => part.reduction(step).units)) })

  claim if succeeds {
    result.original == parts.sum(part => part.original)
      and result.billed == parts.sum(part => part.billed)
      and every step: Step {
        result.reduction(step) == parts.sum(part => part.reduction(step))
      }
  }

  original = money.total(parts.map(part => part.original))
  billed = money.total(parts.map(part => part.billed))
  var by_step: [Money; 6] = [0; 6]
  for step in Step.all { by_step[Int(step)] = total_reduction(parts, step) }
  proof totals_balance(parts)
  Fees { original, billed, by_step }
}

// Gains and losses cancel out, so a running sum may need more bits than the total does.
fn total_reduction(parts: [Fees], step: Step) -> Money fails TooLarge {
  claim succeeds == fits(parts.sum(part => part.reduction(step).units))
  claim if succeeds { result == parts.sum(part => part.reduction(step)) }

  var cents: i128 = 0
  for part in parts { cents += part.reduction(step).units }
  Money.units(Int.of(cents) else fail TooLarge {})
}

spec fn fits(cents: Int) -> Bool { Int.min_value() <= cents <= Int.max_value() }

// The rule again, in terms of what a caller can read.
pub proof fn fees_balance(fees: Fees) {
  claim fees.billed
      + fees.reduction(:rates)
      + fees.reduction(:rounding)
      + fees.reduction(:travel)
      + fees.reduction(:write_downs)
      + fees.reduction(:caps)
      + fees.reduction(:volume)
    == fees.original
}

proof fn totals_balance(parts: [Fees]) {
  claim parts.sum(part => part.billed)
      + parts.sum(part => part.reduction(:rates))
      + parts.sum(part => part.reduction(:rounding))
      + parts.sum(part => part.reduction(:travel))
      + parts.sum(part => part.reduction(:write_downs))
      + parts.sum(part => part.reduction(:caps))
      + parts.sum(part => part.reduction(:volume))
    == parts.sum(part => part.original)

  if not parts.is_empty() { totals_balance(parts[..parts.size - 1]) }
}
