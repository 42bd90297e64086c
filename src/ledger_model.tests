// Issues generated months, and compares each with a slow model of the ledger's rules.

import ./billing { Bill }
import ./credits { NeedsCredit }
import ./deals { Cost, Deal, Few, Slot, Stage, Time }
import ./expenses { Expense }
import ./issuing { Unissued }
import ./ledger { Ledger }
import ./ledger_file
import ./lines { Unpriced, WriteDown }
import ./model {
  ModelBill, ModelLine, added, as_model, model_line, model_totals, nearest, slots_of, trail_of,
}
import ./money { Money }
import ./samples { march }
import ./timesheet

// An export that doesn't overlap has only this month's rows, so its totals may be too low. One that
// does also repeats some of the first rows, so that the same tasks grow again and again.
data Month {
  times: List<Time>,
  costs: List<Cost>,
  overlaps: Bool,
  repeats: Few,
  is_through_next_day: Bool,
}

type Months = List<Month> where it.size <= 8

data Export { times: List<Time>, costs: List<Cost>, is_through_next_day: Bool }

fn Export.write_downs(self) -> List<WriteDown> {
  @times.filter(time => time.write_downs > 1).map(time => WriteDown {
    work: time.slot.work(),
    amount: Money.units(Int(time.minutes) * time.write_downs),
    reason: "reason {time.minutes % 3}",
  })
}

fn Export.covers(self, slot: Slot) -> Bool { @is_through_next_day or not slot.is_next_day }

// The fees since the office charge's percentage last changed, and what they've been charged.
data Office { hundredths: Int = 0, fees: Int = 0, charged: Int = 0 }

// The model keeps running totals, where the library keeps each invoice.
data Books {
  tasks: Map<Slot, (Deal, ModelLine)> = Map(),  // The first terms, and the whole line so far.
  expenses: List<Expense> = [],
  phases: [Int; 3] = [0; 3],
  office: Office = Office {},
  is_through_next_day: Bool = false,
}

type Refusal = too_early | needs_credit | written_down_beyond | nothing_new

fn written_down(line: ModelLine) -> Int { line.trail[3] - line.trail[4] }

fn Books.line_for(edit self, today: Deal, slot: Slot, export: Export) -> ModelLine? fails Refusal {
  given = export.write_downs().filter(write_down => write_down.work == slot.work())
  (deal, was) = copy @tasks.get(slot) else {
    line = model_line(today, slot, export.times, given)
    if line.trail[4] < 0 { fail :written_down_beyond }
    @tasks[slot] = (today, line)
    return line
  }

  whole =
    model_line(deal, slot, export.times, if given.is_empty() { was.write_downs } else { given })
  if whole.recorded_minutes < was.recorded_minutes
      or written_down(whole) < written_down(was)
      or whole.trail[4] < was.trail[4] {
    fail :needs_credit
  }

  if whole.recorded_minutes == was.recorded_minutes { return none }
  @tasks[slot] = (deal, whole)
  ModelLine {
    ..whole,
    recorded_minutes: whole.recorded_minutes - was.recorded_minutes,
    billed_minutes: whole.billed_minutes - was.billed_minutes,
    time_fee: whole.time_fee - was.time_fee,
    trail: List.filled_by(7, at => whole.trail[at] - was.trail[at]),
  }
}

fn cents_like(like: Expense, all: [Expense]) -> List<Int> {
  all
    .filter(other => Expense { ..other, amount: like.amount } == like)
    .map(other => other.amount.units)
}

fn Books.expense_rows(self, given: [Expense]) -> List<Expense> fails Refusal {
  var rows = List<Expense>()
  for at, expense in given {
    was = cents_like(expense, @expenses)
    increase = cents_like(expense, given).sum() - was.sum()
    if increase < 0 { fail :needs_credit }
    if was.is_empty() {
      rows.push(expense)
    } else if increase > 0 and cents_like(expense, given[..at]).is_empty() {
      rows.push(Expense { ..expense, amount: Money.units(increase) })
    }
  }

  rows
}

fn Books.issue(take self, deal: Deal, export: Export) -> (ModelBill, Books) fails Refusal {
  if @is_through_next_day and not export.is_through_next_day { fail :too_early }

  var lines = List<(Stage, ModelLine)>()
  for slot in slots_of(export.times).filter(slot => export.covers(slot)) {
    if @line_for(deal, slot, export) is some(line) { lines.push((slot.what.stage, line)) }
  }

  rows =
    @expense_rows(export.costs.filter(cost => export.covers(cost.slot)).map(cost => cost.expense()))
  if lines.is_empty() and rows.is_empty() { fail :nothing_new }

  var bill = model_totals(deal, lines, rows, @phases)
  hundredths = deal.office_percent.units
  if hundredths != @office.hundredths { @office = Office { hundredths } }
  @office.fees += bill.trail[6]

  // This is the cent that it takes, if any, for the charges to add up to one invoice's.
  drift = nearest(@office.fees * hundredths, 100_00) - @office.charged - bill.office_charge
  expect drift.abs() <= 1
  bill.office_charge += drift
  bill.due += drift
  @office.charged += bill.office_charge

  for at, stage in Stage.all {
    for phase in bill.phases {
      if (phase.project, phase.name) == (stage.project, stage.phase) {
        @phases[at] += phase.trail[5]
      }
    }
  }

  @expenses.extend(rows)
  @is_through_next_day = export.is_through_next_day
  (bill, self)
}

// A line's trail has the total of its write-downs, and the model doesn't say which rows make it up.
fn without_reasons(take bill: ModelBill) -> ModelBill {
  for edit phase in bill.phases {
    for edit line in phase.lines { line.write_downs = [] }
  }

  bill
}

fn issue(book: Ledger, deal: Deal, export: Export) -> issuing.Issued fails Refusal {
  issuing.issue(
    book,
    march(if export.is_through_next_day { 3 } else { 2 }),
    deal.agreement(),
    export.times.map(time => time.entry()),
    export.write_downs(),
    export.costs.map(cost => cost.expense()),
  ) catch e {
    fail match e {
      Unissued(:before_previous(_, _)) => Refusal.too_early
      Unissued(:nothing_new(_)) => Refusal.nothing_new
      NeedsCredit(_) => Refusal.needs_credit
      Unpriced(Unpriced { reason: :written_down_beyond(_), .. }) => Refusal.written_down_beyond
      else => panic("nothing else is wrong with these records")
    }
  }
}

// The deals take turns. Returns the bills that were issued, and the model's books after them.
fn check_months(deals: [Deal], months: [Month]) -> (List<Bill>, Books) {
  var book = Ledger(deals[0].agreement()), books = Books {}, bills = List<Bill>()
  var last = Export { times: [], costs: [], is_through_next_day: false }
  for at, month in months {
    deal = deals[at % deals.size]
    var export = Export {
      times: month.times,
      costs: month.costs,
      is_through_next_day: month.is_through_next_day,
    }

    if month.overlaps or month.repeats > 0 {
      export.times = last.times + last.times.first_items(month.repeats) + month.times
      export.costs = last.costs + last.costs.first_items(month.repeats) + month.costs
      if last.is_through_next_day { export.is_through_next_day = true }
    }

    (expected, next_books) = (copy books).issue(deal, export) catch refusal {
      _ = issue(book, deal, export) catch actual {
        expect actual == refusal
        continue
      }

      panic("this should have been refused as {refusal}")
    }

    next = issue(book, deal, export)
    expect without_reasons(as_model(next.bill)) == without_reasons(expected)
    bills.push(next.bill)

    period = next.bill.period else panic("it's in a ledger")
    waiting = export.times.filter(time => not export.covers(time.slot))
    expect (period.number, period.waiting_minutes)
      == (bills.size, waiting.sum(time => Int(time.minutes)))
    expect trail_of(period.fees_to_date) == added(bills.map(bill => trail_of(bill.fees)))

    book = ledger_file.read(ledger_file.write(next.ledger))
    expect book == next.ledger
    books = next_books
    last = export
  }

  (bills, books)
}

test "each invoice matches the model, while the agreement changes" (
  one: Deal,
  other: Deal,
  months: Months,
) {
  _ = check_months([one.untied(), other.untied()], months)
}

test "each invoice matches the model, while the office charge stays, goes and comes back" (
  deal: Deal,
  months: Months,
) {
  charged = deal.untied()
  _ = check_months([charged, charged, Deal { ..charged, office_percent: 0 }, charged], months)
}

test "under one agreement, the invoices add up to one invoice for the same records" (
  deal: Deal,
  months: Months,
) {
  (bills, books) = check_months([deal.untied()], months)
  wholes = books.tasks.values().map(task => task.1)
  once = billing.price(
    deal.untied().agreement(),
    wholes.map(line => timesheet.Entry { work: line.work, minutes: line.recorded_minutes }),
    wholes.flat_map(line => line.write_downs),
    books.expenses,
  )
  expect added(bills.map(bill => trail_of(bill.fees))) == trail_of(once.fees)
  expect bills.sum(bill => bill.amount_due) == once.amount_due
}
