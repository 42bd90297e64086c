// One client's issued invoices. It holds internal figures, so it isn't for the client's eyes.

part proofs/ledger

import json { Json }
import time
import ./agreement { Agreement }
import ./billing { Bill }
import ./expenses { Expense }
import ./fees { Fees }
import ./lines { Line, LineTerms, WriteDown }
import ./money { Amount, Minutes, Percent }
import ./phases { PhaseBill, PhaseTotal }
import ./timesheet { DailyTask }

// An invoice's number is its position, counting from 1.
pub type Ledger {
  pub readonly client: Text,
  pub readonly currency: Text,
  pub readonly invoices: List<IssuedInvoice>,
}

pub Ledger is Json { is_saved = true }

// What one invoice billed. A late line or expense is here with just its increase.
pub data IssuedInvoice {
  through: time.Date,
  lines: List<IssuedLine>,
  phases: List<PhaseTotal>,
  fees: Fees,
  expenses: List<Expense>,
  office_charge_percent: Percent = 0,
}

// Without an office charge, a ledger is written just as it was before there was one.
pub IssuedInvoice is Json { omits_defaults = true }

// What one invoice billed of a daily task. The minutes are those that were recorded.
pub data IssuedLine {
  work: DailyTask,
  terms: LineTerms,
  minutes: Minutes,
  write_downs: List<WriteDown>,
}

pub fn IssuedLine.new(line: Line) -> IssuedLine {
  claim result.is_record_of(line)

  IssuedLine {
    work: line.work,
    terms: line.terms(),
    minutes: line.recorded_minutes,
    write_downs: line.write_downs,
  }
}

pub fn Ledger.new(terms: Agreement) -> Ledger {
  claim result.invoices.is_empty()

  Ledger { client: terms.client, currency: terms.currency, invoices: [] }
}

internal fn Ledger.record(edit self, bill: Bill, through: time.Date) {
  claim @extends(old self, bill, through)

  billed = bill.phases.flat_map(phase => phase.lines)
  recorded = billed.map(line => IssuedLine(line))
  prove every work: DailyTask {
    minutes_on(recorded, work) == phases.minutes_on(bill.phases, work)
  } by {
    joining_keeps_minutes(bill.phases, work)
  }

  @invoices.push(IssuedInvoice {
    through,
    lines: recorded,
    phases: bill.phases.map(phase => PhaseTotal { id: phase.id, billed: phase.fees.billed }),
    fees: bill.fees,
    expenses: bill.expenses,
    office_charge_percent: bill.office_charge_percent,
  })
}

internal fn Ledger.lines(self) -> List<IssuedLine> {
  claim result == @all_lines()

  @invoices.flat_map(invoice => invoice.lines)
}

internal fn Ledger.phases(self) -> List<PhaseTotal> {
  claim result == @all_phases()

  @invoices.flat_map(invoice => invoice.phases)
}

internal fn Ledger.expenses(self) -> List<Expense> {
  claim result == @all_expenses()

  @invoices.flat_map(invoice => invoice.expenses)
}

// Returns the fees that have been billed since the office charge last became `percent`.
internal fn Ledger.fees_charged_at(self, percent: Percent) -> Amount {
  claim if succeeds { result.units == cents_charged_at(@invoices, percent) }

  var total: Amount = 0
  for invoice in @invoices {
    total = if invoice.office_charge_percent == percent {
      money.add(total, invoice.fees.billed)
    } else {
      0
    }
  }

  total
}

pub spec fn Ledger.all_lines(self) -> [IssuedLine] { @invoices.flat_map(invoice => invoice.lines) }

pub spec fn Ledger.all_phases(self) -> [PhaseTotal] {
  @invoices.flat_map(invoice => invoice.phases)
}

pub spec fn Ledger.all_expenses(self) -> [Expense] {
  @invoices.flat_map(invoice => invoice.expenses)
}

// The fees of the latest invoices, back to the last that had another percentage.
pub spec fn cents_charged_at(invoices: [IssuedInvoice], percent: Percent) -> Int {
  last = invoices.last() else return 0
  if last.office_charge_percent != percent { return 0 }
  cents_charged_at(invoices[..invoices.size - 1], percent) + last.fees.billed.units
}

// The ledger is the earlier one with one more invoice, which has just what the bill does.
pub spec fn Ledger.extends(self, earlier: Ledger, bill: Bill, through: time.Date) -> Bool {
  @client == earlier.client
    and @currency == earlier.currency
    and @invoices.last() is some(invoice)
    and @invoices == earlier.invoices + [invoice]
    and invoice.through == through
    and invoice.is_record_of(bill)
}

spec fn IssuedInvoice.is_record_of(self, bill: Bill) -> Bool {
  billed = bill.phases.flat_map(phase => phase.lines)

  @fees == bill.fees
    and @expenses == bill.expenses
    and @office_charge_percent == bill.office_charge_percent
    and @phases.size == bill.phases.size
    and (every at, phase in bill.phases {
      @phases[at].id == phase.id and @phases[at].billed == phase.fees.billed
    })
    and @lines.size == billed.size
    and (every at, line in billed { @lines[at].is_record_of(line) })
    and every work: DailyTask {
      minutes_on(@lines, work) == phases.minutes_on(bill.phases, work)
    }
}

pub spec fn IssuedLine.is_record_of(self, line: Line) -> Bool {
  @work == line.work
    and line.is_on(@terms)
    and @minutes == line.recorded_minutes
    and @write_downs == line.write_downs
}

pub spec fn has_work(issued: [IssuedLine], work: DailyTask) -> Bool {
  issued.any(line => line.work == work)
}

pub spec fn minutes_on(issued: [IssuedLine], work: DailyTask) -> Int {
  issued.sum(line => if line.work == work { line.minutes } else { 0 })
}
