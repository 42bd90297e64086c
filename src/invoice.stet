// The client's invoice. It leaves out standard rates, unrounded time and the reasons for
// write-downs, and has each figure that the client needs to check the total.

part proofs/invoice

import time
import ./billing { Bill }
import ./display { amount, duration, late_mark }
import ./lines { Line }
import ./money { Amount, Minutes, Money }
import ./phases { PhaseBill }

// The figures stay numbers until the last moment, so that claims can add them up.
type Row =
  | gap
  | title(label: Text)
  | work(label: Text, minutes: Minutes, hourly: Amount, fee: Amount)
  | charge(label: Text, value: Money)
  | reduction(label: Text, value: Money)
  | total(label: Text, value: Money)

pub fn render(bill: Bill, title: Str = "Invoice") -> Text {
  var cells: List<List<Text>> = [["", "Time", "Rate", "Amount"]]
  cells.append(all_rows(bill).map(row => row.cells()))
  body = display.columns(cells, [:left, :right, :right, :right])
  "{heading(bill, title)}\n\n{body}"
}

fn heading(bill: Bill, title: Str) -> Text {
  period = bill.period else return display.heading(title, bill)
  display.heading("{title} {period.number}", bill, ", through {period.through}")
}

fn Row.cells(self) -> List<Text> {
  match self {
    :gap => []
    :title(label) => [label]
    :work(label, minutes, hourly, fee) => [label, duration(minutes), amount(hourly), amount(fee)]
    :charge(label, value) | :total(label, value) => [label, "", "", amount(value)]
    :reduction(label, value) => [label, "", "", amount(-value)]
  }
}

fn all_rows(bill: Bill) -> List<Row> {
  claim if bill.is_consistent() { add_up_to(result, bill.amount_due) }

  var rows = fee_rows(bill)
  if not bill.expenses.is_empty() { rows.append(expense_rows(bill)) }
  rows.push(:gap)
  if bill.office_charge > 0 {
    rows.push(:charge("Office charge ({bill.office_charge_percent}%)", bill.office_charge))
  }

  rows.push(:total("Amount due", bill.amount_due))
  rows
}

fn fee_rows(bill: Bill) -> List<Row> {
  claim if bill.is_consistent() { add_up_to(result, bill.fees.billed) }
  claim has_rows_for(bill.phases, bill.period?.previous)

  previous = bill.period?.previous
  var rows = bill.phases.flat_map(phase => phase_rows(phase, previous))
  proof if bill.is_consistent() {
    charges_join(
      bill.phases,
      phase => phase_rows(phase, previous),
      phase => phase.fees.billed.units,
    )
  }

  rows.append(reduction_rows("Volume discount", bill.fees.reduction(:volume)))
  rows.push(:total("Total fees", bill.fees.billed))
  rows
}

fn phase_rows(phase: PhaseBill, previous: time.Date?) -> List<Row> {
  claim if phase.is_consistent() { add_up_to(result, phase.fees.billed) }

  var rows: List<Row> = [:title("{phase.id}")]
  rows.append(phase.lines.flat_map(line => line_rows(line, previous)))
  proof if phase.is_consistent() {
    charges_join(phase.lines, line => line_rows(line, previous), line => line.fees.billed.units)
  }

  if phase.terms.cap is some(cap) {
    before = phase.terms.billed_before
    used = if before > 0 { ", with {amount(before)} billed before" } else { "" }
    rows.append(
      reduction_rows("  Over the cap of {amount(cap)}{used}", phase.fees.reduction(:caps))
    )
  }

  rows.push(:total("  Phase total", phase.fees.billed))
  rows.push(:gap)
  rows
}

fn line_rows(line: Line, previous: time.Date?) -> List<Row> {
  claim if line.is_consistent() { charged(result) == line.fees.billed.units }

  late = late_mark(line.work.date, previous)
  label = "  {line.work.date}  {line.work.person} ({line.role}): {line.work.task}{late}"
  var rows: List<Row> = [:work(label, line.billed_minutes, line.hourly, line.time_fee)]
  rows.append(reduction_rows("              Travel reduction", line.fees.reduction(:travel)))
  rows.append(reduction_rows("              Courtesy reduction", line.fees.reduction(:write_downs)))
  rows
}

fn expense_rows(bill: Bill) -> List<Row> {
  claim if bill.is_consistent() { add_up_to(result, bill.expense_total) }

  var rows: List<Row> = [:gap, :title("Expenses")]
  rows.append(bill.expenses.map(expense => {
    late = late_mark(expense.date, bill.period?.previous)
    Row.charge("{display.expense_label(expense)}{late}", expense.amount)
  }))

  rows.push(:total("Total expenses", bill.expense_total))
  rows
}

fn reduction_rows(label: Str, reduction: Money) -> List<Row> {
  claim charged(result) == -reduction.units

  if reduction == 0 { [] } else { [:reduction(label, reduction)] }
}

// The last total that's shown is `total`, which is what a client gets by adding up the charges.
spec fn add_up_to(rows: [Row], total: Money) -> Bool {
  rows.last_where(row => row is :total(_, _)) is some(:total(_, shown))
    and shown == total
    and charged(rows) == total.units
}

spec fn charged(rows: [Row]) -> Int {
  rows.sum(row => match row {
    :work(_, _, _, fee) => fee.units
    :charge(_, value) => value.units
    :reduction(_, value) => -value.units
    :gap | :title(_) | :total(_, _) => 0
  })
}

// The two bills agree on all that a client may see. This leaves out the original fees, what the
// rates and the increments gave away, the recorded minutes, the write-downs themselves, the records
// that are waiting and the fees to date.
pub spec fn look_alike(a: Bill, b: Bill) -> Bool {
  a.client == b.client
    and a.currency == b.currency
    and a.period?.number == b.period?.number
    and a.period?.through == b.period?.through
    and a.period?.previous == b.period?.previous
    and a.phases.size == b.phases.size
    and (every at, phase in a.phases { phases_look_alike(phase, b.phases[at]) })
    and a.fees.reduction(:volume) == b.fees.reduction(:volume)
    and a.fees.billed == b.fees.billed
    and a.expenses == b.expenses
    and a.expense_total == b.expense_total
    and a.office_charge_percent == b.office_charge_percent
    and a.office_charge == b.office_charge
    and a.amount_due == b.amount_due
}

spec fn phases_look_alike(a: PhaseBill, b: PhaseBill) -> Bool {
  a.id == b.id
    and a.terms == b.terms
    and a.lines.size == b.lines.size
    and (every at, line in a.lines { lines_look_alike(line, b.lines[at]) })
    and a.fees.reduction(:caps) == b.fees.reduction(:caps)
    and a.fees.billed == b.fees.billed
}

spec fn lines_look_alike(a: Line, b: Line) -> Bool {
  a.work == b.work
    and a.role == b.role
    and a.billed_minutes == b.billed_minutes
    and a.hourly == b.hourly
    and a.time_fee == b.time_fee
    and a.fees.reduction(:travel) == b.fees.reduction(:travel)
    and a.fees.reduction(:write_downs) == b.fees.reduction(:write_downs)
}
