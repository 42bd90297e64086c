// Why nothing is billed twice or missed.

part of issuing

proof fn each_is_held_once(
  now: Ledger,
  before: Ledger,
  bill: Bill,
  through: time.Date,
  entries: [Entry],
  spent: [Expense],
) {
  require now.extends(before, bill, through)
  require every work: DailyTask {
    phases.minutes_on(bill.phases, work)
      == added_time.added_minutes(before.all_lines(), cutoff.due_entries(through, entries), work)
  }

  require every id: ExpenseId {
    expenses.cents_on(bill.expenses, id)
      == added_expenses.added_cents(before.all_expenses(), cutoff.due_expenses(through, spent), id)
  }

  claim holds_each_once(now, before, through, entries, spent)

  // The ledger grew by the bill, and leaving out what waits changes no total through the date.
  ledger.grows_by_the_bill(now, before, bill, through)
  due = cutoff.due_entries(through, entries)
  prove every work: DailyTask {
    timesheet.has_work(due, work)
        == (cutoff.is_due(through, work.date) and timesheet.has_work(entries, work))
      and if cutoff.is_due(through, work.date) {
        timesheet.minutes_on(due, work) == timesheet.minutes_on(entries, work)
      }
  }

  owed = cutoff.due_expenses(through, spent)
  prove every id: ExpenseId {
    expenses.has_any(owed, id) == (cutoff.is_due(through, id.date) and expenses.has_any(spent, id))
      and if cutoff.is_due(through, id.date) {
        expenses.cents_on(owed, id) == expenses.cents_on(spent, id)
      }
  }
}
