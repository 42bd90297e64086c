// The client's invoice. It leaves out standard rates, unrounded time and the reasons for
// write-downs, and has each figure that the client needs to check the total.

import unicode
import ./billing { Bill }
import ./display { amount, duration }
import ./lines { Line }
import ./money { Money }
import ./phases { PhaseBill }

type Rows = List<List<Text>>

pub fn render(bill: Bill) -> Text {
  var rows: Rows = [["", "Time", "Rate", "Amount"]]
  for phase in bill.phases { add_phase(edit rows, phase) }
  add_reduction(edit rows, "Volume discount", bill.fees.reduction(:volume))
  rows.push(sum_row("Total fees", bill.fees.billed))
  add_expenses(edit rows, bill)
  rows.push([])
  rows.push(sum_row("Amount due", bill.amount_due))

  body = unicode.format_table(rows, [:left, :right, :right, :right])
  "{display.heading("Invoice", bill)}\n\n{body}"
}

fn add_phase(edit rows: Rows, phase: PhaseBill) {
  rows.push(["{phase.id}"])
  for line in phase.lines { add_line(edit rows, line) }
  if phase.terms.cap is some(cap) {
    before = phase.terms.billed_before
    used = if before > 0 { ", with {amount(before)} billed before" } else { "" }
    add_reduction(edit rows, "  Over the cap of {amount(cap)}{used}", phase.fees.reduction(:caps))
  }

  rows.push(sum_row("  Phase total", phase.fees.billed))
  rows.push([])
}

fn add_line(edit rows: Rows, line: Line) {
  rows.push([
    "  {line.work.date}  {line.work.person} ({line.role}): {line.work.task}",
    duration(line.billed_minutes),
    amount(line.hourly),
    amount(line.time_fee),
  ])

  add_reduction(edit rows, "              Travel reduction", line.fees.reduction(:travel))
  add_reduction(edit rows, "              Courtesy reduction", line.fees.reduction(:write_downs))
}

fn add_expenses(edit rows: Rows, bill: Bill) {
  if bill.expenses.is_empty() { return }
  rows.push([])
  rows.push(["Expenses"])
  for expense in bill.expenses {
    rows.push(sum_row("  {expense.date}  {expense.project}: {expense.description}", expense.amount))
  }

  rows.push(sum_row("Total expenses", bill.expense_total))
}

fn add_reduction(edit rows: Rows, label: Str, reduction: Money) {
  if reduction != 0 { rows.push(sum_row(label, -reduction)) }
}

fn sum_row(label: Str, value: Money) -> List<Text> { [label, "", "", amount(value)] }
