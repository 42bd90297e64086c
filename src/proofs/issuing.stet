// Why nothing is billed twice or missed, and the steps that the other claims on `issue` need.

part of issuing

proof fn each_is_held_once(
  now: Ledger,
  before: Ledger,
  bill: Bill,
  through: time.Date,
  entries: [Entry],
  spent: [Expense],
) {
  require now.extends(before, bill, through)
  require every work: DailyTask {
    phases.minutes_on(bill.phases, work)
      == added_time.added_minutes(before.all_lines(), cutoff.due_entries(through, entries), work)
  }

  require every id: ExpenseId {
    expenses.cents_on(bill.expenses, id)
      == added_expenses.added_cents(before.all_expenses(), cutoff.due_expenses(through, spent), id)
  }

  claim holds_each_once(now, before, through, entries, spent)

  // The ledger grew by the bill, and leaving out what waits changes no total through the date.
  ledger.grows_by_the_bill(now, before, bill, through)
  due = cutoff.due_entries(through, entries)
  prove every work: DailyTask {
    timesheet.has_work(due, work)
        == (cutoff.is_due(through, work.date) and timesheet.has_work(entries, work))
      and if cutoff.is_due(through, work.date) {
        timesheet.minutes_on(due, work) == timesheet.minutes_on(entries, work)
      }
  }

  owed = cutoff.due_expenses(through, spent)
  prove every id: ExpenseId {
    expenses.has_any(owed, id) == (cutoff.is_due(through, id.date) and expenses.has_any(spent, id))
      and if cutoff.is_due(through, id.date) {
        expenses.cents_on(owed, id) == expenses.cents_on(spent, id)
      }
  }
}

// A new daily task's phase comes from the agreement, and a late line's from the ledger.
proof fn has_an_agreed_phase(
  line: Line,
  issued: [IssuedLine],
  terms: Agreement,
  entries: [Entry],
  write_downs: [WriteDown],
) {
  require terms.has_each_tasks_phase(), has_each_phase(terms, issued)
  require added_time.is_next_line(line, issued, terms, entries, write_downs)
  claim terms.phase(line.work.project, line.phase) is not none
}

spec fn is_total_of(total: Fees, earlier: [IssuedInvoice], latest: Fees) -> Bool {
  total.original == earlier.sum(invoice => invoice.fees.original) + latest.original
    and total.billed == earlier.sum(invoice => invoice.fees.billed) + latest.billed
    and every step: Step {
      total.reduction(step)
        == earlier.sum(invoice => invoice.fees.reduction(step)) + latest.reduction(step)
    }
}
