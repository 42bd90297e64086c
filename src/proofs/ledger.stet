// Why a ledger's totals grow by just what an invoice billed.

part of ledger

proof fn joining_keeps_minutes(bills: [PhaseBill], work: DailyTask) {
  claim lines.minutes_on(bills.flat_map(phase => phase.lines), work)
    == phases.minutes_on(bills, work)

  if not bills.is_empty() { joining_keeps_minutes(bills[..bills.size - 1], work) }
}

pub proof fn grows_by_the_bill(now: Ledger, earlier: Ledger, bill: Bill, through: time.Date) {
  require now.extends(earlier, bill, through)
  claim every work: DailyTask {
    minutes_on(now.all_lines(), work)
      == minutes_on(earlier.all_lines(), work) + phases.minutes_on(bill.phases, work)
  }

  claim now.all_expenses() == earlier.all_expenses() + bill.expenses
}
