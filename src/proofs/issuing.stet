// Why nothing is billed twice or missed.

part of issuing

proof fn each_is_held_once(
  now: Ledger,
  before: Ledger,
  bill: Bill,
  through: time.Date,
  entries: [Entry],
  spent: [Expense],
) {
  require now.extends(before, bill, through)
  require every work: DailyTask {
    phases.minutes_on(bill.phases, work) == added_time.added_minutes(
      before.all_lines(),
      entries.filter(entry => entry.work.date <= through),
      work,
    )
  }

  require every id: ExpenseId {
    expenses.cents_on(bill.expenses, id) == added_expenses.added_cents(
      before.all_expenses(),
      spent.filter(expense => expense.date <= through),
      id,
    )
  }

  claim holds_each_once(now, before, through, entries, spent)

  // The ledger grew by the bill, and leaving out what waits changes no total through the date.
  ledger.grows_by_the_bill(now, before, bill, through)
  due = entries.filter(entry => entry.work.date <= through)
  prove every work: DailyTask {
    timesheet.has_work(due, work) == (work.date <= through and timesheet.has_work(entries, work))
      and if work.date <= through {
        timesheet.minutes_on(due, work) == timesheet.minutes_on(entries, work)
      }
  }

  owed = spent.filter(expense => expense.date <= through)
  prove every id: ExpenseId {
    expenses.has_any(owed, id) == (id.date <= through and expenses.has_any(spent, id))
      and if id.date <= through { expenses.cents_on(owed, id) == expenses.cents_on(spent, id) }
  }
}
