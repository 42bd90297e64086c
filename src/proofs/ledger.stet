// Why a ledger's totals grow by just what an invoice billed.

part of ledger

proof fn records_keep_minutes(recorded: [IssuedLine], billed: [Line], work: DailyTask) {
  require recorded.size == billed.size, every at, line in billed { recorded[at].is_record_of(line) }
  claim increases.minutes_on(recorded, work) == lines.minutes_on(billed, work)

  if not billed.is_empty() {
    records_keep_minutes(recorded[..billed.size - 1], billed[..billed.size - 1], work)
  }
}

proof fn joining_keeps_minutes(bills: [PhaseBill], work: DailyTask) {
  claim lines.minutes_on(bills.flat_map(phase => phase.lines), work)
    == phases.minutes_on(bills, work)

  if not bills.is_empty() { joining_keeps_minutes(bills[..bills.size - 1], work) }
}

pub proof fn grows_by_the_bill(now: Ledger, earlier: Ledger, bill: Bill, through: time.Date) {
  require now.extends(earlier, bill, through)
  claim every work: DailyTask {
    increases.minutes_on(now.all_lines(), work)
      == increases.minutes_on(earlier.all_lines(), work) + phases.minutes_on(bill.phases, work)
  }

  claim now.all_expenses() == earlier.all_expenses() + bill.expenses

  if now.invoices.last() is some(invoice) {
    prove now.all_lines() == earlier.all_lines() + invoice.lines
  }
}
