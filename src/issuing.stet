// Works out a ledger's next invoice.

import time
import ./agreement { Agreement }
import ./billing { Bill, Period }
import ./expenses { Expense }
import ./fees
import ./increases { IssuedLine }
import ./ledger { Ledger }
import ./lines { WriteDown }
import ./money
import ./phases { PhaseId }
import ./timesheet { Entry }

// An invoice's bill, and the ledger with that invoice added.
pub data Issued { bill: Bill, ledger: Ledger }

pub type Unissued =
  | other_client(ledgers: Text, agreed: Text)
  | other_currency(ledgers: Text, agreed: Text)
  | before_previous(through: time.Date, previous: time.Date)
  | missing_phase(id: PhaseId)
  | nothing_new(through: time.Date)

Unissued is Shown {
  fn text(self) -> Text {
    match self {
      :other_client(ledgers, agreed) => "the ledger is for {ledgers}, and not for {agreed}"
      :other_currency(ledgers, agreed) => "the ledger is in {ledgers}, and not in {agreed}"
      :before_previous(through, previous) =>
        "{through} is before the previous invoice's date, {previous}"
      :missing_phase(id) => "the ledger has billed the phase {id}, which the agreement doesn't have"
      :nothing_new(through) => "there's nothing new to bill through {through}"
    }
  }
}

pub fn issue(
  take book: Ledger,
  through: time.Date,
  terms: Agreement,
  entries: [Entry],
  write_downs: [WriteDown] = [],
  spent: [Expense] = [],
) -> Issued {
  terms.check()
  check_follows_on(book, through, terms)
  var bill = bill_increases(
    book,
    terms,
    timesheet.merge(entries.filter(entry => entry.work.date <= through)),
    write_downs.filter(write_down => write_down.work.date <= through),
    spent.filter(expense => expense.date <= through),
  )

  if bill.phases.is_empty() and bill.expenses.is_empty() { fail Unissued.nothing_new(through) }

  previous = book.invoices.last()?.through
  book.record(bill, through)
  waiting = entries.filter(entry => entry.work.date > through)
  bill.period = Period {
    number: book.invoices.size,
    through,
    previous,
    waiting_minutes: money.total_minutes(waiting.map(entry => entry.minutes)),
    fees_to_date: fees.total(book.invoices.map(invoice => invoice.fees)),
  }

  Issued { bill, ledger: book }
}

fn check_follows_on(book: Ledger, through: time.Date, terms: Agreement) fails Unissued {
  if book.client != terms.client { fail :other_client(book.client, terms.client) }
  if book.currency != terms.currency { fail :other_currency(book.currency, terms.currency) }
  if book.invoices.last() is some(previous) and through < previous.through {
    fail :before_previous(through, previous.through)
  }

  // A phase that had been renamed would get its whole cap again.
  for invoice in book.invoices {
    for line in invoice.lines {
      if terms.phase(line.work.project, line.terms.phase) is none {
        fail :missing_phase(PhaseId { project: line.work.project, name: line.terms.phase })
      }
    }
  }
}

// None of these records has to wait.
fn bill_increases(
  book: Ledger,
  terms: Agreement,
  days: [Entry],
  write_downs: [WriteDown],
  spent: [Expense],
) -> Bill {
  earlier = book.phases()
  by_phase =
    phases.gather(terms, increases.new_lines(book.lines(), terms, days, write_downs), earlier)
  billing.total_up(terms, by_phase, increases.new_expenses(book.expenses(), spent), earlier)
}
