// Works out a ledger's next invoice.

part proofs/issuing

import time
import ./added_expenses
import ./added_time
import ./agreement { Agreement }
import ./billing { Bill, Period }
import ./cutoff { Due, Waiting }
import ./expenses { Expense, ExpenseId }
import ./fees { Fees, Step }
import ./ledger { IssuedInvoice, IssuedLine, Ledger }
import ./lines { Line, WriteDown }
import ./phases { PhaseBill, PhaseId, PhaseTotal }
import ./timesheet { DailyTask, Entry }

// An invoice's bill, and the ledger with that invoice added.
pub data Issued { bill: Bill, ledger: Ledger }

pub type Unissued =
  | other_client(ledgers: Text, agreed: Text)
  | other_currency(ledgers: Text, agreed: Text)
  | before_previous(through: time.Date, previous: time.Date)
  | missing_phase(id: PhaseId)
  | nothing_new(through: time.Date)

Unissued is Shown {
  fn text(self) -> Text {
    match self {
      :other_client(ledgers, agreed) => "the ledger is for {ledgers}, and not for {agreed}"
      :other_currency(ledgers, agreed) => "the ledger is in {ledgers}, and not in {agreed}"
      :before_previous(through, previous) =>
        "{through} is before the previous invoice's date, {previous}"
      :missing_phase(id) => "the ledger has billed the phase {id}, which the agreement doesn't have"
      :nothing_new(through) => "there's nothing new to bill through {through}"
    }
  }
}

pub fn issue(
  take book: Ledger,
  through: time.Date,
  terms: Agreement,
  entries: [Entry],
  write_downs: [WriteDown] = [],
  spent: [Expense] = [],
) -> Issued {
  claim if succeeds { can_issue(old book, through, terms) }
  claim if succeeds { result.ledger.extends(old book, result.bill, through) }
  claim if succeeds {
    charges_what_is_new(
      result.bill,
      old book,
      terms,
      cutoff.due_entries(through, entries),
      cutoff.due_write_downs(through, write_downs),
      cutoff.due_expenses(through, spent),
    )
  }

  claim if succeeds { result.stands_after(old book, through, entries) }
  claim if succeeds { lists_waiting(result.bill, through, write_downs, spent) }
  claim if succeeds {
    holds_each_once(result.ledger, old book, through, entries, spent)
  }

  claim never panics

  terms.check()
  check_can_issue(book, through, terms)
  charges = price_due(book, terms, cutoff.due(through, entries, write_downs, spent))
  if charges.phases.is_empty() and charges.expenses.is_empty() {
    fail Unissued.nothing_new(through)
  }

  period =
    next_period(book, through, charges.fees, cutoff.waiting(through, entries, write_downs, spent))
  bill = Bill { ..charges, period }

  spec before = book
  book.record(bill, through)
  proof each_is_held_once(book, before, bill, through, entries, spent)
  Issued { bill, ledger: book }
}

fn check_can_issue(book: Ledger, through: time.Date, terms: Agreement) fails Unissued {
  claim succeeds == can_issue(book, through, terms)

  if book.client != terms.client { fail :other_client(book.client, terms.client) }
  if book.currency != terms.currency { fail :other_currency(book.currency, terms.currency) }
  if book.invoices.last() is some(previous) and through < previous.through {
    fail :before_previous(through, previous.through)
  }

  // A phase that had been renamed would get its whole cap again.
  for invoice in book.invoices {
    for line in invoice.lines {
      if terms.phase(line.work.project, line.terms.phase) is none {
        fail :missing_phase(PhaseId { project: line.work.project, name: line.terms.phase })
      }
    }
  }
}

// Prices what the records add to the ledger. The bill has no period, since that needs its fees.
fn price_due(book: Ledger, terms: Agreement, due: Due) -> Bill {
  proved require terms.has_each_tasks_phase(), has_each_phase(terms, book.all_lines())
  claim if succeeds {
    charges_what_is_new(result, book, terms, due.entries, due.write_downs, due.spent)
  }

  earlier = book.phases()
  priced = added_time.new_lines(book.lines(), terms, due.entries, due.write_downs)
  prove every line in priced { terms.phase(line.work.project, line.phase) is not none } by {
    has_an_agreed_phase(line, book.all_lines(), terms, due.entries, due.write_downs)
  }

  by_phase = phases.gather(terms, priced, earlier)
  billing.total_up(
    terms,
    by_phase,
    added_expenses.new_rows(book.expenses(), due.spent),
    earlier,
    book.fees_charged_at(terms.office_charge_percent),
  )
}

// Says where the ledger's next invoice stands, if it bills `charged`.
fn next_period(book: Ledger, through: time.Date, charged: Fees, take waiting: Waiting) -> Period {
  claim if succeeds { is_total_of(result.fees_to_date, book.invoices, charged) }

  Period {
    number: book.invoices.size + 1,
    through,
    previous: book.invoices.last()?.through,
    waiting_minutes: waiting.minutes,
    waiting_write_downs: waiting.write_downs,
    waiting_expenses: waiting.spent,
    fees_to_date: fees.total(book.invoices.map(invoice => invoice.fees) + [charged]),
  }
}

// The ledger can take an invoice with this date, under this agreement.
pub spec fn can_issue(book: Ledger, through: time.Date, terms: Agreement) -> Bool {
  book.client == terms.client
    and book.currency == terms.currency
    and (if book.invoices.last() is some(previous) { previous.through <= through })
    and has_each_phase(terms, book.all_lines())
}

spec fn has_each_phase(terms: Agreement, issued: [IssuedLine]) -> Bool {
  every line in issued { terms.phase(line.work.project, line.terms.phase) is not none }
}

// Nothing is billed twice or missed: the ledger now has the total that's given for each daily task
// and each expense through the date, and what it had before for every other.
pub spec fn holds_each_once(
  now: Ledger,
  before: Ledger,
  through: time.Date,
  entries: [Entry],
  spent: [Expense],
) -> Bool {
  (every work: DailyTask {
    ledger.minutes_on(now.all_lines(), work)
      == if cutoff.is_due(through, work.date) and timesheet.has_work(entries, work) {
        timesheet.minutes_on(entries, work)
      } else {
        ledger.minutes_on(before.all_lines(), work)
      }
  })
    and every id: ExpenseId {
      expenses.cents_on(now.all_expenses(), id)
        == if cutoff.is_due(through, id.date) and expenses.has_any(spent, id) {
          expenses.cents_on(spent, id)
        } else {
          expenses.cents_on(before.all_expenses(), id)
        }
    }
}

// The bill has something on it, has the next number, and says what's waiting and what the ledger
// now comes to.
pub spec fn Issued.stands_after(
  self,
  before: Ledger,
  through: time.Date,
  entries: [Entry],
) -> Bool {
  all = @ledger.invoices

  (@bill.phases.size > 0 or @bill.expenses.size > 0)
    and @bill.period is some(period)
    and period.number == before.invoices.size + 1
    and period.through == through
    and period.previous == before.invoices.last()?.through
    and period.waiting_minutes
      == cutoff.waiting_entries(through, entries).sum(entry => entry.minutes)
    and period.fees_to_date.original == all.sum(invoice => invoice.fees.original)
    and period.fees_to_date.billed == all.sum(invoice => invoice.fees.billed)
    and every step: Step {
      period.fees_to_date.reduction(step) == all.sum(invoice => invoice.fees.reduction(step))
    }
}

// Each write-down and expense that's too late for this bill is listed once as waiting, by date.
pub spec fn lists_waiting(
  bill: Bill,
  through: time.Date,
  write_downs: [WriteDown],
  spent: [Expense],
) -> Bool {
  period = bill.period else return false
  (waived, owed) = (period.waiting_write_downs, period.waiting_expenses)

  is_permutation(waived, cutoff.waiting_write_downs(through, write_downs))
    and (every at in 1..waived.size { waived[at - 1].work.date <= waived[at].work.date })
    and is_permutation(owed, cutoff.waiting_expenses(through, spent))
    and every at in 1..owed.size { owed[at - 1].date <= owed[at].date }
}

// The bill is for just what these records add to the ledger, with its caps, its volume discount and
// the rounding of its office charge running on from the ledger's.
pub spec fn charges_what_is_new(
  bill: Bill,
  book: Ledger,
  terms: Agreement,
  entries: [Entry],
  write_downs: [WriteDown],
  spent: [Expense],
) -> Bool {
  bill.is_for(terms)
    and has_next_lines(bill.phases, book.all_lines(), terms, entries, write_downs)
    and are_capped_after(bill.phases, book.all_phases(), terms)
    and bill.adds_up(terms, bill.expenses, book.all_phases())
    and bill.has_office_charge(
      terms,
      ledger.cents_charged_at(book.invoices, terms.office_charge_percent),
    )
    and bill.is_consistent()
    and every id: ExpenseId {
      expenses.cents_on(bill.expenses, id)
        == added_expenses.added_cents(book.all_expenses(), spent, id)
    }
}

spec fn has_next_lines(
  bills: [PhaseBill],
  issued: [IssuedLine],
  terms: Agreement,
  entries: [Entry],
  write_downs: [WriteDown],
) -> Bool {
  (every phase in bills {
    phase.lines.size > 0 and every line in phase.lines {
      added_time.is_next_line(line, issued, terms, entries, write_downs)
        and phases.phase_of(line) == phase.id
    }
  })
    and (every entry in entries {
      ledger.has_work(issued, entry.work) or billing.has_line_for(bills, entry.work)
    })
    and every work: DailyTask {
      phases.minutes_on(bills, work) == added_time.added_minutes(issued, entries, work)
    }
}

// Each phase appears once, and its cap counts the `earlier` totals.
spec fn are_capped_after(bills: [PhaseBill], earlier: [PhaseTotal], terms: Agreement) -> Bool {
  phases.has_each_phase_once(bills)
    and (every phase in bills { phase.follows(terms, phases.billed_on(earlier, phase.id)) })
    and billing.keep_to_caps(bills, terms, earlier)
}
