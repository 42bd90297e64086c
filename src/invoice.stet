// The client's invoice. It leaves out standard rates, unrounded time and the reasons for
// write-downs, and has each figure that the client needs to check the total.

import unicode
import ./billing { Bill }
import ./display { amount, duration }
import ./lines { Line }
import ./money { Amount, Minutes, Money }
import ./phases { PhaseBill }

// The figures stay numbers until the last moment, so that claims can add them up.
type Row =
  | gap
  | title(label: Text)
  | work(label: Text, minutes: Minutes, hourly: Amount, fee: Amount)
  | charge(label: Text, value: Money)
  | total(label: Text, value: Money)

pub fn render(bill: Bill) -> Text {
  var cells: List<List<Text>> = [["", "Time", "Rate", "Amount"]]
  cells.append(all_rows(bill).map(row => row.cells()))
  body = unicode.format_table(cells, [:left, :right, :right, :right])
  "{display.heading("Invoice", bill)}\n\n{body}"
}

fn Row.cells(self) -> List<Text> {
  match self {
    :gap => []
    :title(label) => [label]
    :work(label, minutes, hourly, fee) => [label, duration(minutes), amount(hourly), amount(fee)]
    :charge(label, value) | :total(label, value) => [label, "", "", amount(value)]
  }
}

fn all_rows(bill: Bill) -> List<Row> {
  claim if bill.is_consistent() { add_up_to(result, bill.amount_due) }

  var rows = fee_rows(bill)
  if not bill.expenses.is_empty() { rows.append(expense_rows(bill)) }
  rows.push(:gap)
  rows.push(:total("Amount due", bill.amount_due))
  rows
}

fn fee_rows(bill: Bill) -> List<Row> {
  claim if bill.is_consistent() { add_up_to(result, bill.fees.billed) }

  var rows = bill.phases.flat_map(spaced_phase_rows)
  proof if bill.is_consistent() {
    charges_join(bill.phases, spaced_phase_rows, phase => phase.fees.billed.units)
  }

  rows.append(reduction_rows("Volume discount", bill.fees.reduction(:volume)))
  rows.push(:total("Total fees", bill.fees.billed))
  rows
}

fn spaced_phase_rows(phase: PhaseBill) -> List<Row> {
  claim if phase.is_consistent() { charged(result) == phase.fees.billed.units }

  phase_rows(phase) + [:gap]
}

fn phase_rows(phase: PhaseBill) -> List<Row> {
  claim if phase.is_consistent() { add_up_to(result, phase.fees.billed) }

  var rows: List<Row> = [:title("{phase.id}")]
  rows.append(phase.lines.flat_map(line_rows))
  proof if phase.is_consistent() {
    charges_join(phase.lines, line_rows, line => line.fees.billed.units)
  }

  if phase.terms.cap is some(cap) {
    before = phase.terms.billed_before
    used = if before > 0 { ", with {amount(before)} billed before" } else { "" }
    rows.append(
      reduction_rows("  Over the cap of {amount(cap)}{used}", phase.fees.reduction(:caps))
    )
  }

  rows.push(:total("  Phase total", phase.fees.billed))
  rows
}

fn line_rows(line: Line) -> List<Row> {
  claim if line.is_consistent() { charged(result) == line.fees.billed.units }

  label = "  {line.work.date}  {line.work.person} ({line.role}): {line.work.task}"
  var rows: List<Row> = [:work(label, line.billed_minutes, line.hourly, line.time_fee)]
  rows.append(reduction_rows("              Travel reduction", line.fees.reduction(:travel)))
  rows.append(reduction_rows("              Courtesy reduction", line.fees.reduction(:write_downs)))
  rows
}

fn expense_rows(bill: Bill) -> List<Row> {
  claim if bill.is_consistent() { add_up_to(result, bill.expense_total) }

  var rows: List<Row> = [:gap, :title("Expenses")]
  rows.append(
    bill.expenses.map(
      expense => Row.charge(
        "  {expense.date}  {expense.project}: {expense.description}",
        expense.amount,
      )
    )
  )
  rows.push(:total("Total expenses", bill.expense_total))
  rows
}

fn reduction_rows(label: Str, reduction: Money) -> List<Row> {
  claim charged(result) == -reduction.units

  if reduction == 0 { [] } else { [:charge(label, -reduction)] }
}

// The last row shows `total`, and that's what a client gets by adding up the charges above it.
spec fn add_up_to(rows: [Row], total: Money) -> Bool {
  rows.last() is some(:total(_, shown)) and shown == total and charged(rows) == total.units
}

spec fn charged(rows: [Row]) -> Int {
  rows.sum(row => match row {
    :work(_, _, _, fee) => fee.units
    :charge(_, value) => value.units
    :gap | :title(_) | :total(_, _) => 0
  })
}

proof fn charges_join<T: Exact>(items: [T], rows_of: fn(T) -> List<Row>, cents: fn(T) -> Int) {
  require every item in items { charged(rows_of(item)) == cents(item) }
  claim charged(items.flat_map(rows_of)) == items.sum(cents)
}
