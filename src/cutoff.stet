// Splits the given records at an invoice's date. Those that are dated on or before it are due, and
// the rest are waiting for a later invoice.

import time
import ./expenses { Expense }
import ./lines { WriteDown }
import ./money { Minutes, TooLarge }
import ./timesheet { Entry }

pub data Due { entries: List<Entry>, write_downs: List<WriteDown>, spent: List<Expense> }

// The lists are by date. The time is only totaled, since it may be most of a year's entries.
pub data Waiting { minutes: Minutes, write_downs: List<WriteDown>, spent: List<Expense> }

fn is_covered(through: time.Date, date: time.Date) -> Bool { date <= through }

pub fn due(
  through: time.Date,
  entries: [Entry],
  write_downs: [WriteDown],
  spent: [Expense],
) -> Due {
  claim result.entries == due_entries(through, entries)
    and result.write_downs == due_write_downs(through, write_downs)
    and result.spent == due_expenses(through, spent)

  Due {
    entries: entries.filter(entry => is_covered(through, entry.work.date)),
    write_downs: write_downs.filter(write_down => is_covered(through, write_down.work.date)),
    spent: spent.filter(expense => is_covered(through, expense.date)),
  }
}

pub fn waiting(
  through: time.Date,
  entries: [Entry],
  write_downs: [WriteDown],
  spent: [Expense],
) -> Waiting fails TooLarge {
  claim if succeeds {
    result.minutes == waiting_entries(through, entries).sum(entry => entry.minutes)
      and is_permutation(result.write_downs, waiting_write_downs(through, write_downs))
      and is_permutation(result.spent, waiting_expenses(through, spent))
  }

  claim if succeeds {
    every at in 1..result.write_downs.size {
      result.write_downs[at - 1].work.date <= result.write_downs[at].work.date
    }
  }

  claim if succeeds {
    every at in 1..result.spent.size { result.spent[at - 1].date <= result.spent[at].date }
  }

  later = entries.filter(entry => not is_covered(through, entry.work.date))
  Waiting {
    minutes: money.total_minutes(later.map(entry => entry.minutes)),
    write_downs: write_downs
      .filter(write_down => not is_covered(through, write_down.work.date))
      .sorted_by(write_down => write_down.work.date),
    spent: spent
      .filter(expense => not is_covered(through, expense.date))
      .sorted_by(expense => expense.date),
  }
}

// The claims' own words for the same split, which share nothing with the code above.
pub spec fn is_due(through: time.Date, date: time.Date) -> Bool { date <= through }

pub spec fn due_entries(through: time.Date, entries: [Entry]) -> [Entry] {
  entries.filter(entry => is_due(through, entry.work.date))
}

pub spec fn due_write_downs(through: time.Date, write_downs: [WriteDown]) -> [WriteDown] {
  write_downs.filter(write_down => is_due(through, write_down.work.date))
}

pub spec fn due_expenses(through: time.Date, spent: [Expense]) -> [Expense] {
  spent.filter(expense => is_due(through, expense.date))
}

pub spec fn waiting_entries(through: time.Date, entries: [Entry]) -> [Entry] {
  entries.filter(entry => not is_due(through, entry.work.date))
}

pub spec fn waiting_write_downs(through: time.Date, write_downs: [WriteDown]) -> [WriteDown] {
  write_downs.filter(write_down => not is_due(through, write_down.work.date))
}

pub spec fn waiting_expenses(through: time.Date, spent: [Expense]) -> [Expense] {
  spent.filter(expense => not is_due(through, expense.date))
}
