// Works out what the records add to those that were issued. The files give the whole total so far
// of whatever they name, and what they leave out stays as it was.

import ./agreement { Agreement }
import ./expenses { Expense, ExpenseId }
import ./lines { Line, LineTerms, Unpriced, WriteDown }
import ./money { Amount, Minutes, TooLarge }
import ./rates { RateCard }
import ./timesheet { DailyTask, Entry }

// What one invoice billed of a daily task. The minutes are those that were recorded.
pub data IssuedLine {
  work: DailyTask,
  terms: LineTerms,
  minutes: Minutes,
  write_downs: List<WriteDown>,
}

pub fn IssuedLine.new(line: Line) -> IssuedLine {
  IssuedLine {
    work: line.work,
    terms: line.terms(),
    minutes: line.recorded_minutes,
    write_downs: line.write_downs,
  }
}

// Billing the record would take back some of what was issued, and there are no credits.
pub type NeedsCredit =
  | fewer_minutes(work: DailyTask, given: Minutes, issued: Minutes)
  | lower_write_downs(work: DailyTask, given: Amount, issued: Amount)
  | written_down_beyond(work: DailyTask, added: Amount, fee: Amount)
  | lower_expense(id: ExpenseId, given: Amount, issued: Amount)

NeedsCredit is Shown {
  fn text(self) -> Text {
    match self {
      :fewer_minutes(work, given, issued) =>
        "{work}: the minutes come to {given}, which is less than the {issued} already issued"
      :lower_write_downs(work, given, issued) =>
        "{work}: the write-downs come to {given}, which is less than the {issued} already issued"
      :written_down_beyond(work, added, fee) =>
        "{work}: the added write-downs of {added} are more than the added fee of {fee}"
      :lower_expense(id, given, issued) =>
        "{id}: the expenses come to {given}, which is less than the {issued} already issued"
    }
  }
}

// Returns a line for each daily task that's new or has grown, in order. `days` are merged.
pub fn new_lines(
  issued: [IssuedLine],
  terms: Agreement,
  days: [Entry],
  write_downs: [WriteDown],
) -> List<Line> {
  history = issued.group_by(line => line.work)
  by_work = write_downs.group_by(write_down => write_down.work)

  // Write-downs that come without their time can't make a line, but they can be refused.
  worked = Set.of(days.map(day => day.work))
  for work, given in by_work {
    if worked.has(work) { continue }
    own = history.get(work) else fail Unpriced { work, reason: :written_down_without_time }
    _ = late_line(own, none, given)
  }

  card = RateCard(terms.rates)
  days.filter_map(
    day => next_line(terms, card, history.get(day.work) else [], day, by_work.get(day.work) else [])
  )
}

fn next_line(
  terms: Agreement,
  card: RateCard,
  issued: [IssuedLine],
  day: Entry,
  write_downs: [WriteDown],
) -> Line? {
  if issued.is_empty() {
    lines.price(terms, card, day, write_downs)
  } else {
    late_line(issued, day.minutes, write_downs)
  }
}

// `issued` are the lines that one daily task has had, and the rest is what's given for it now.
// Today's agreement has no say, so it doesn't matter if the rates or the staff have changed.
fn late_line(issued: [IssuedLine], minutes: Minutes?, write_downs: [WriteDown]) -> Line? {
  first = try issued.first()
  before = money.total_minutes(issued.map(line => line.minutes))
  whole = minutes else before
  if whole < before { fail NeedsCredit.fewer_minutes(first.work, whole, before) }

  added = added_write_downs(first.work, issued.flat_map(line => line.write_downs), write_downs)
  if whole == before and added.is_empty() { return none }

  first.terms.price(Entry { work: first.work, minutes: whole }, added, before) catch Unpriced {
    reason: :written_down_beyond(fee),
    ..,
  } {
    fail NeedsCredit.written_down_beyond(first.work, total_amount(added), fee)
  }
}

// Only the totals decide how much is added. The reasons decide which rows the report puts it on.
fn added_write_downs(work: DailyTask, issued: [WriteDown], given: [WriteDown]) -> List<WriteDown> {
  if given.is_empty() { return [] }

  (before, whole) = (total_amount(issued), total_amount(given))
  if whole < before { fail NeedsCredit.lower_write_downs(work, whole, before) }

  var unmatched = Map<Text, Amount>()
  for write_down in issued {
    so_far = unmatched.get(write_down.reason) else 0
    unmatched[write_down.reason] = money.add(so_far, write_down.amount)
  }

  var added = List<WriteDown>(), left: Amount = whole - before
  for write_down in given {
    same_reason = unmatched.get(write_down.reason) else 0
    matched = min(same_reason, write_down.amount)
    unmatched[write_down.reason] = same_reason - matched
    amount = min(write_down.amount - matched, left)
    left -= amount
    if amount > 0 { added.push(WriteDown { ..write_down, amount }) }
  }

  added
}

fn total_amount(write_downs: [WriteDown]) -> Amount fails TooLarge {
  money.total(write_downs.map(write_down => write_down.amount))
}

// Returns each expense that's new, and one row for the increase of each that has grown.
pub fn new_expenses(issued: [Expense], given: [Expense]) -> List<Expense> {
  before = totals_by_id(issued)
  whole = totals_by_id(given)
  var rows = List<Expense>(), seen = Set<ExpenseId>()
  for expense in given {
    id = expense.id()
    billed = before.get(id) else {
      rows.push(expense)
      continue
    }

    if not seen.add(id) { continue }
    if whole[id] < billed { fail NeedsCredit.lower_expense(id, whole[id], billed) }
    if whole[id] > billed { rows.push(Expense { ..expense, amount: whole[id] - billed }) }
  }

  rows
}

fn totals_by_id(spent: [Expense]) -> Map<ExpenseId, Amount> fails TooLarge {
  var totals = Map<ExpenseId, Amount>()
  for expense in spent {
    id = expense.id()
    totals[id] = money.add(totals.get(id) else 0, expense.amount)
  }

  totals
}
