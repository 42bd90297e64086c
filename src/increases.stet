// Works out what the records add to those that were issued. The files give the whole total so far
// of whatever they name, and what they leave out stays as it was.

import ./agreement { Agreement }
import ./expenses { Expense, ExpenseId, cents_on }
import ./ledger { IssuedLine }
import ./lines { Line, Unpriced, WriteDown }
import ./money { Amount, Minutes, Money, TooLarge }
import ./rates { RateCard }
import ./timesheet { DailyTask, Entry }

// Billing the record would take back some of what was issued, and there are no credits.
pub type NeedsCredit =
  | fewer_minutes(work: DailyTask, given: Minutes, issued: Minutes)
  | lower_write_downs(work: DailyTask, given: Amount, issued: Amount)
  | written_down_beyond(work: DailyTask, added: Amount, fee: Amount)
  | lower_expense(id: ExpenseId, given: Amount, issued: Amount)

NeedsCredit is Shown {
  fn text(self) -> Text {
    match self {
      :fewer_minutes(work, given, issued) =>
        "{work}: the minutes come to {given}, which is less than the {issued} already issued"
      :lower_write_downs(work, given, issued) =>
        "{work}: the write-downs come to {given}, which is less than the {issued} already issued"
      :written_down_beyond(work, added, fee) =>
        "{work}: the added write-downs of {added} are more than the added fee of {fee}"
      :lower_expense(id, given, issued) =>
        "{id}: the expenses come to {given}, which is less than the {issued} already issued"
    }
  }
}

// Returns a line for each daily task that's new or has grown, in order.
pub fn new_lines(
  issued: [IssuedLine],
  terms: Agreement,
  entries: [Entry],
  write_downs: [WriteDown],
) -> List<Line> {
  claim if succeeds {
    every line in result {
      is_next_line(line, issued, terms, entries, write_downs) and line.is_consistent()
    }
  }

  claim if succeeds {
    every entry in entries {
      ledger.has_work(issued, entry.work) or result.any(line => line.work == entry.work)
    }
  }

  claim if succeeds {
    every work: DailyTask {
      lines.minutes_on(result, work) == added_minutes(issued, entries, work)
    }
  }

  days = timesheet.merge(entries)
  history = issued.group_by(line => line.work)
  by_work = write_downs.group_by(write_down => write_down.work)
  prove every work: DailyTask {
    (history.get(work) else []) == issued.filter(line => line.work == work)
  }

  prove every work: DailyTask {
    (by_work.get(work) else []) == write_downs.filter(write_down => write_down.work == work)
  }

  // Write-downs that come without their time can't make a line, but they can be refused.
  worked = Set.of(days.map(day => day.work))
  for work, given in by_work {
    if worked.has(work) { continue }
    own = history.get(work) else fail Unpriced { work, reason: :written_down_without_time }
    _ = late_line(own, none, given)
  }

  card = RateCard(terms.rates)
  var priced = List<Line>()
  for at, day in days {
    invariant every line in priced {
      is_next_line(line, issued, terms, entries, write_downs) and line.is_consistent()
    }

    invariant every done in days[..at] {
      ledger.has_work(issued, done.work) or priced.any(line => line.work == done.work)
    }

    invariant every work: DailyTask {
      lines.minutes_on(priced, work)
        == if timesheet.has_work(days[..at], work) {
          added_minutes(issued, entries, work)
        } else {
          0
        }
    }

    own = history.get(day.work) else []
    prove own.sum(line => line.minutes) == ledger.minutes_on(issued, day.work)
    prove not timesheet.has_work(days[..at], day.work)
    if next_line(terms, card, own, day, by_work.get(day.work) else []) is some(line) {
      priced.push(line)
    }
  }

  priced
}

fn next_line(
  terms: Agreement,
  card: RateCard,
  issued: [IssuedLine],
  day: Entry,
  write_downs: [WriteDown],
) -> Line? {
  proved require card.rates == terms.rates, every line in issued { line.work == day.work }
  claim if succeeds {
    match result {
      none => not issued.is_empty() and issued.sum(line => line.minutes) == day.minutes
      some(line) =>
        line.work == day.work and follows_on(line, issued, terms, day.minutes, write_downs)
    }
  }

  if issued.is_empty() {
    lines.price(terms, card, day, write_downs)
  } else {
    late_line(issued, day.minutes, write_downs)
  }
}

// `issued` are the lines that one daily task has had, and the rest is what's given for it now.
// Today's agreement has no say, so it doesn't matter if the rates or the staff have changed.
fn late_line(issued: [IssuedLine], minutes: Minutes?, write_downs: [WriteDown]) -> Line? {
  proved require not issued.is_empty()
  claim if succeeds {
    match result {
      none => minutes is none or minutes == issued.sum(line => line.minutes)
      some(line) => minutes is some(whole)
        and line.work == issued[0].work
        and is_late_line(line, issued, whole, write_downs)
    }
  }

  first = issued[0]
  before = money.total_minutes(issued.map(line => line.minutes))
  whole = minutes else before
  if whole < before { fail NeedsCredit.fewer_minutes(first.work, whole, before) }

  added = added_write_downs(first.work, issued.flat_map(line => line.write_downs), write_downs)
  if whole == before and added.is_empty() { return none }

  first.terms.price(Entry { work: first.work, minutes: whole }, added, before) catch Unpriced {
    reason: :written_down_beyond(fee),
    ..,
  } {
    fail NeedsCredit.written_down_beyond(first.work, total_amount(added), fee)
  }
}

// Only the totals decide how much is added. The reasons decide which rows the report puts it on.
fn added_write_downs(work: DailyTask, issued: [WriteDown], given: [WriteDown]) -> List<WriteDown> {
  claim if succeeds { written_down(result) == increase(issued, given) }
  claim if succeeds { result.is_empty() or written_down(result) > 0 }

  if given.is_empty() { return [] }

  (before, whole) = (total_amount(issued), total_amount(given))
  if whole < before { fail NeedsCredit.lower_write_downs(work, whole, before) }

  var unmatched = Map<Text, Amount>()
  for write_down in issued {
    so_far = unmatched.get(write_down.reason) else 0
    unmatched[write_down.reason] = money.add(so_far, write_down.amount)
  }

  var added = List<WriteDown>(), left: Amount = whole - before
  for at, write_down in given {
    invariant written_down(added) + left == whole - before
    invariant left == 0 or left <= written_down(given[at..]) - unmatched.values().sum()

    same_reason = unmatched.get(write_down.reason) else 0
    matched = min(same_reason, write_down.amount)
    unmatched[write_down.reason] = same_reason - matched
    amount = min(write_down.amount - matched, left)
    left -= amount
    if amount > 0 { added.push(WriteDown { ..write_down, amount }) }
  }

  added
}

fn total_amount(write_downs: [WriteDown]) -> Amount fails TooLarge {
  money.total(write_downs.map(write_down => write_down.amount))
}

// Returns each expense that's new, and one row for the increase of each that has grown.
pub fn new_expenses(issued: [Expense], given: [Expense]) -> List<Expense> {
  claim if succeeds {
    every id: ExpenseId { cents_on(result, id) == added_cents(issued, given, id) }
  }

  before = totals_by_id(issued)
  whole = totals_by_id(given)
  var rows = List<Expense>(), seen = Set<ExpenseId>()
  for at, expense in given {
    invariant every id: ExpenseId {
      seen.has(id) == (before.has(id) and expenses.has_any(given[..at], id))
    }

    invariant every id: ExpenseId {
      cents_on(rows, id)
        == if not before.has(id) {
          cents_on(given[..at], id)
        } else if seen.has(id) {
          cents_on(given, id) - cents_on(issued, id)
        } else {
          0
        }
    }

    id = expense.id()
    billed = before.get(id) else {
      rows.push(expense)
      continue
    }

    if not seen.add(id) { continue }
    if whole[id] < billed { fail NeedsCredit.lower_expense(id, whole[id], billed) }
    if whole[id] > billed { rows.push(Expense { ..expense, amount: whole[id] - billed }) }
  }

  rows
}

fn totals_by_id(spent: [Expense]) -> Map<ExpenseId, Amount> fails TooLarge {
  claim if succeeds {
    every id: ExpenseId {
      result.has(id) == expenses.has_any(spent, id)
        and (result.get(id) else 0).units == cents_on(spent, id)
    }
  }

  var totals = Map<ExpenseId, Amount>()
  for expense in spent {
    id = expense.id()
    totals[id] = money.add(totals.get(id) else 0, expense.amount)
  }

  totals
}

// How far the entries take a daily task beyond what was issued. One that they leave out is as it
// was.
pub spec fn added_minutes(issued: [IssuedLine], entries: [Entry], work: DailyTask) -> Int {
  if timesheet.has_work(entries, work) {
    timesheet.minutes_on(entries, work) - ledger.minutes_on(issued, work)
  } else {
    0
  }
}

pub spec fn added_cents(issued: [Expense], given: [Expense], id: ExpenseId) -> Int {
  if expenses.has_any(given, id) { cents_on(given, id) - cents_on(issued, id) } else { 0 }
}

// The line is for a daily task that the entries name, and is the one that's due for it.
pub spec fn is_next_line(
  line: Line,
  issued: [IssuedLine],
  terms: Agreement,
  entries: [Entry],
  write_downs: [WriteDown],
) -> Bool {
  opaque

  timesheet.has_work(entries, line.work)
    and follows_on(
      line,
      issued.filter(earlier => earlier.work == line.work),
      terms,
      timesheet.minutes_on(entries, line.work),
      write_downs.filter(write_down => write_down.work == line.work),
    )
}

// The same, given just that task's lines and write-downs.
spec fn follows_on(
  line: Line,
  issued: [IssuedLine],
  terms: Agreement,
  minutes: Int,
  write_downs: [WriteDown],
) -> Bool {
  if issued.is_empty() {
    line.follows(terms)
      and line.adds_to(0)
      and line.recorded_minutes == minutes
      and line.write_downs == write_downs
  } else {
    is_late_line(line, issued, minutes, write_downs)
  }
}

// The task has grown, and the line is for the increase, on the terms of the task's first line.
spec fn is_late_line(
  line: Line,
  issued: [IssuedLine],
  minutes: Int,
  write_downs: [WriteDown],
) -> Bool {
  before = issued.sum(earlier => earlier.minutes)

  issued.first() is some(first)
    and line.is_on(first.terms)
    and minutes > before
    and line.recorded_minutes == minutes - before
    and line.adds_to(before)
    and line.fees.reduction(:write_downs)
      == increase(issued.flat_map(earlier => earlier.write_downs), write_downs)
}

spec fn increase(issued: [WriteDown], given: [WriteDown]) -> Money {
  if given.is_empty() { 0 } else { written_down(given) - written_down(issued) }
}

spec fn written_down(write_downs: [WriteDown]) -> Money {
  write_downs.sum(write_down => write_down.amount)
}
