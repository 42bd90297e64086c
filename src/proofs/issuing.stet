// Why nothing is billed twice or missed.

part of issuing

proof fn each_is_held_once(
  now: Ledger,
  before: Ledger,
  bill: Bill,
  through: time.Date,
  entries: [Entry],
  spent: [Expense],
) {
  require now.extends(before, bill, through)
  require every work: DailyTask {
    phases.minutes_on(bill.phases, work) == increases.added_minutes(
      before.all_lines(),
      entries.filter(entry => entry.work.date <= through),
      work,
    )
  }

  require every id: ExpenseId {
    expenses.cents_on(bill.expenses, id) == increases.added_cents(
      before.all_expenses(),
      spent.filter(expense => expense.date <= through),
      id,
    )
  }

  claim holds_each_once(now, before, through, entries, spent)

  ledger.grows_by_the_bill(now, before, bill, through)
  due = entries.filter(entry => entry.work.date <= through)
  prove every work: DailyTask {
    timesheet.has_work(due, work) == (work.date <= through and timesheet.has_work(entries, work))
      and if work.date <= through {
        timesheet.minutes_on(due, work) == timesheet.minutes_on(entries, work)
      }
  } by {
    waiting_leaves_minutes(entries, through, work)
  }

  owed = spent.filter(expense => expense.date <= through)
  prove every id: ExpenseId {
    expenses.has_any(owed, id) == (id.date <= through and expenses.has_any(spent, id))
      and if id.date <= through { expenses.cents_on(owed, id) == expenses.cents_on(spent, id) }
  } by {
    waiting_leaves_cents(spent, through, id)
  }
}

proof fn waiting_leaves_minutes(entries: [Entry], through: time.Date, work: DailyTask) {
  claim if work.date <= through {
    timesheet.minutes_on(entries.filter(entry => entry.work.date <= through), work)
      == timesheet.minutes_on(entries, work)
  }

  if not entries.is_empty() {
    waiting_leaves_minutes(entries[..entries.size - 1], through, work)
  }
}

proof fn waiting_leaves_cents(spent: [Expense], through: time.Date, id: ExpenseId) {
  claim if id.date <= through {
    expenses.cents_on(spent.filter(expense => expense.date <= through), id)
      == expenses.cents_on(spent, id)
  }

  if not spent.is_empty() { waiting_leaves_cents(spent[..spent.size - 1], through, id) }
}
