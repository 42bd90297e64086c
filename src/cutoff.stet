// Splits the given records at an invoice's date. Those that are dated on or before it are due, and
// the rest are waiting for a later invoice.

import time
import ./expenses { Expense }
import ./lines { WriteDown }
import ./timesheet { Entry }

pub data Records { entries: List<Entry>, write_downs: List<WriteDown>, spent: List<Expense> }

pub fn due(
  through: time.Date,
  entries: [Entry],
  write_downs: [WriteDown],
  spent: [Expense],
) -> Records {
  claim result.entries == due_entries(through, entries)
    and result.write_downs == due_write_downs(through, write_downs)
    and result.spent == due_expenses(through, spent)

  select(entries, write_downs, spent, date => date <= through)
}

pub fn waiting(
  through: time.Date,
  entries: [Entry],
  write_downs: [WriteDown],
  spent: [Expense],
) -> Records {
  claim result.entries == waiting_entries(through, entries)
    and result.write_downs == waiting_write_downs(through, write_downs)
    and result.spent == waiting_expenses(through, spent)

  select(entries, write_downs, spent, date => date > through)
}

fn select(
  entries: [Entry],
  write_downs: [WriteDown],
  spent: [Expense],
  is_wanted: fn(time.Date) -> Bool,
) -> Records {
  Records {
    entries: entries.filter(entry => is_wanted(entry.work.date)),
    write_downs: write_downs.filter(write_down => is_wanted(write_down.work.date)),
    spent: spent.filter(expense => is_wanted(expense.date)),
  }
}

// The claims' own words for the same split, which share nothing with the code above.
pub spec fn is_due(through: time.Date, date: time.Date) -> Bool { date <= through }

pub spec fn due_entries(through: time.Date, entries: [Entry]) -> [Entry] {
  entries.filter(entry => is_due(through, entry.work.date))
}

pub spec fn due_write_downs(through: time.Date, write_downs: [WriteDown]) -> [WriteDown] {
  write_downs.filter(write_down => is_due(through, write_down.work.date))
}

pub spec fn due_expenses(through: time.Date, spent: [Expense]) -> [Expense] {
  spent.filter(expense => is_due(through, expense.date))
}

pub spec fn waiting_entries(through: time.Date, entries: [Entry]) -> [Entry] {
  entries.filter(entry => not is_due(through, entry.work.date))
}

pub spec fn waiting_write_downs(through: time.Date, write_downs: [WriteDown]) -> [WriteDown] {
  write_downs.filter(write_down => not is_due(through, write_down.work.date))
}

pub spec fn waiting_expenses(through: time.Date, spent: [Expense]) -> [Expense] {
  spent.filter(expense => not is_due(through, expense.date))
}
