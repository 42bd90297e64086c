// One client's issued invoices. It holds internal figures, so it isn't for the client's eyes.

import json { Json }
import time
import ./agreement { Agreement }
import ./billing { Bill }
import ./expenses { Expense }
import ./fees { Fees }
import ./increases { IssuedLine }
import ./phases { PhaseTotal }

// An invoice's number is its position, counting from 1.
pub type Ledger {
  pub readonly client: Text,
  pub readonly currency: Text,
  pub readonly invoices: List<IssuedInvoice>,
}

pub Ledger is Json { is_saved = true }

// What one invoice billed. A late line or expense is here with just its increase.
pub data IssuedInvoice {
  through: time.Date,
  lines: List<IssuedLine>,
  phases: List<PhaseTotal>,
  fees: Fees,
  expenses: List<Expense>,
}

pub fn Ledger.new(terms: Agreement) -> Ledger {
  Ledger { client: terms.client, currency: terms.currency, invoices: [] }
}

internal fn Ledger.record(edit self, bill: Bill, through: time.Date) {
  @invoices.push(IssuedInvoice {
    through,
    lines: bill.phases.flat_map(phase => phase.lines.map(line => IssuedLine(line))),
    phases: bill.phases.map(phase => PhaseTotal { id: phase.id, billed: phase.fees.billed }),
    fees: bill.fees,
    expenses: bill.expenses,
  })
}

internal fn Ledger.lines(self) -> List<IssuedLine> { @invoices.flat_map(invoice => invoice.lines) }

internal fn Ledger.phases(self) -> List<PhaseTotal> {
  @invoices.flat_map(invoice => invoice.phases)
}

internal fn Ledger.expenses(self) -> List<Expense> {
  @invoices.flat_map(invoice => invoice.expenses)
}
