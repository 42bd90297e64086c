// Works out what one daily task's write-downs add to those that were issued. If any are given, they
// are its whole total so far.

import ./credits { NeedsCredit }
import ./lines { WriteDown }
import ./money { Amount, Money, TooLarge }
import ./timesheet { DailyTask }

// Returns the write-downs that are added, each cut down to the part of it that's new. Only the
// totals decide how much that is. The reasons decide which rows the report puts it on.
pub fn new_rows(work: DailyTask, issued: [WriteDown], given: [WriteDown]) -> List<WriteDown> {
  claim if succeeds { written_down(result) == increase(issued, given) }
  claim if succeeds { result.is_empty() or written_down(result) > 0 }

  amount = added_amount(work, issued, given)
  if amount == 0 { [] } else { earliest(unmatched(issued, given), amount) }
}

pub fn added_amount(work: DailyTask, issued: [WriteDown], given: [WriteDown]) -> Amount {
  claim if succeeds { result == increase(issued, given) }

  if given.is_empty() { return 0 }

  (before, whole) = (total(issued), total(given))
  if whole < before { fail NeedsCredit.lower_write_downs(work, whole, before) }
  whole - before
}

// Takes what was issued for each reason off the first given rows with that reason, and returns what
// is left of them. A reworded reason matches nothing, so this may be more than was really added.
fn unmatched(issued: [WriteDown], given: [WriteDown]) -> List<WriteDown> fails TooLarge {
  claim if succeeds {
    written_down(result) >= written_down(given) - written_down(issued)
  }

  var to_match = totals_by_reason(issued), rows = List<WriteDown>()
  for at, row in given {
    invariant written_down(rows)
      == written_down(given[..at]) - written_down(issued) + to_match.values().sum()

    same_reason = to_match.get(row.reason) else 0
    matched = min(same_reason, row.amount)
    to_match[row.reason] = same_reason - matched
    if matched < row.amount { rows.push(WriteDown { ..row, amount: row.amount - matched }) }
  }

  rows
}

fn totals_by_reason(write_downs: [WriteDown]) -> Map<Text, Amount> fails TooLarge {
  claim if succeeds { result.values().sum() == written_down(write_downs) }

  var totals = Map<Text, Amount>()
  for write_down in write_downs {
    totals[write_down.reason] = money.add(totals.get(write_down.reason) else 0, write_down.amount)
  }

  totals
}

// Returns the first rows that make up `amount`, with the last of them cut to fit.
fn earliest(take rows: List<WriteDown>, amount: Amount) -> List<WriteDown> {
  claim written_down(result) == min(amount, written_down(old rows))

  var kept = List<WriteDown>(), left = amount
  for at, row in take rows {
    invariant written_down(kept) == min(amount, written_down((old rows)[..at]))
    invariant left == amount - written_down(kept)

    share = min(row.amount, left)
    left -= share
    if share > 0 { kept.push(WriteDown { ..row, amount: share }) }
  }

  kept
}

pub fn total(write_downs: [WriteDown]) -> Amount fails TooLarge {
  money.total(write_downs.map(write_down => write_down.amount))
}

pub spec fn increase(issued: [WriteDown], given: [WriteDown]) -> Money {
  if given.is_empty() { 0 } else { written_down(given) - written_down(issued) }
}

spec fn written_down(write_downs: [WriteDown]) -> Money {
  write_downs.sum(write_down => write_down.amount)
}
