// Works out what one daily task's write-downs add to those that were issued. If any are given, they
// are its whole total so far.

import ./credits { NeedsCredit }
import ./lines { WriteDown }
import ./money { Amount, Money, TooLarge }
import ./timesheet { DailyTask }

// Only the totals decide how much is added. The reasons decide which rows the report puts it on.
pub fn new_rows(work: DailyTask, issued: [WriteDown], given: [WriteDown]) -> List<WriteDown> {
  claim if succeeds { written_down(result) == increase(issued, given) }
  claim if succeeds { result.is_empty() or written_down(result) > 0 }

  if given.is_empty() { return [] }

  (before, whole) = (total(issued), total(given))
  if whole < before { fail NeedsCredit.lower_write_downs(work, whole, before) }

  var unmatched = Map<Text, Amount>()
  for write_down in issued {
    so_far = unmatched.get(write_down.reason) else 0
    unmatched[write_down.reason] = money.add(so_far, write_down.amount)
  }

  var added = List<WriteDown>(), left: Amount = whole - before
  for at, write_down in given {
    invariant written_down(added) + left == whole - before
    invariant left == 0 or left <= written_down(given[at..]) - unmatched.values().sum()

    same_reason = unmatched.get(write_down.reason) else 0
    matched = min(same_reason, write_down.amount)
    unmatched[write_down.reason] = same_reason - matched
    amount = min(write_down.amount - matched, left)
    left -= amount
    if amount > 0 { added.push(WriteDown { ..write_down, amount }) }
  }

  added
}

pub fn total(write_downs: [WriteDown]) -> Amount fails TooLarge {
  money.total(write_downs.map(write_down => write_down.amount))
}

pub spec fn increase(issued: [WriteDown], given: [WriteDown]) -> Money {
  if given.is_empty() { 0 } else { written_down(given) - written_down(issued) }
}

spec fn written_down(write_downs: [WriteDown]) -> Money {
  write_downs.sum(write_down => write_down.amount)
}
