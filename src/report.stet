// The firm's internal report of the revenue that each step gave away, and where.

import unicode
import ./billing { Bill, Period }
import ./display { amount, duration, late_mark }
import ./expenses { Expense }
import ./fees { Fees, Step }
import ./lines { WriteDown }
import ./phases { PhaseBill }
import ./wording

pub fn render(bill: Bill) -> Text {
  ending = bill.period.map(period => ", invoice {period.number} through {period.through}") else ""
  paragraphs([
    "{display.heading("Internal revenue report", bill, ending)}\n",
    summary(bill.fees),
    breakdown(bill),
    caps(bill.phases),
    write_downs(bill.phases),
    bill.period.map(standing) else "",
  ])
}

fn paragraphs(sections: [Text]) -> Text {
  sections.filter(section => not section.is_empty()).join("\n")
}

fn standing(period: Period) -> Text {
  paragraphs([
    "Time left waiting  {duration(period.waiting_minutes)}\n",
    amount_list("Write-downs left waiting", period.waiting_write_downs.map(waiting_write_down)),
    amount_list("Expenses left waiting", period.waiting_expenses.map(waiting_expense)),
    summary(period.fees_to_date, " to date"),
  ])
}

fn waiting_write_down(write_down: WriteDown) -> List<Text> {
  work = write_down.work
  ["  {work.date}  {work.person}, {work.project} / {work.task}", amount(write_down.amount)]
}

fn waiting_expense(expense: Expense) -> List<Text> {
  [display.expense_label(expense), amount(expense.amount)]
}

fn summary(total: Fees, span: Str = "") -> Text {
  var rows: List<List<Text>> = [["Original fees{span}, at standard rates", amount(total.original)]]
  for step in Step.all {
    given = total.reduction(step)
    rows.push([
      "  {step.title}{span}",
      amount(given).trim_prefix("-"),  // `abs` would overflow on the largest gain.
      if given < 0 { "gained" } else if given > 0 { "given away" } else { "" },
    ])
  }

  rows.push(["Billed fees{span}", amount(total.billed)])
  display.columns(rows, [:left, :right])
}

// A cap belongs to a phase and a discount to the whole bill, so neither is spread over the lines.
fn breakdown(bill: Bill) -> Text {
  header: List<Text> = ["Given away (a gain is negative)", "Recorded", "Original"]
  var rows: List<List<Text>> = [header + Step.all.map(step => Text(step.column)) + ["Billed"]]
  for phase in bill.phases {
    rows.push(["{phase.id}"])
    for line in phase.lines {
      late = late_mark(line.work.date, bill.period?.previous)
      label = "  {line.work.date}  {line.work.person}: {line.work.task}{late}"
      rows.push(fee_row(label, duration(line.recorded_minutes), line.fees))
    }

    rows.push(fee_row("  Phase total", "", phase.fees))
  }

  rows.push(fee_row("Total", "", bill.fees))
  figure_table(rows)
}

fn fee_row(label: Str, time: Str, figures: Fees) -> List<Text> {
  var row: List<Text> = [label, time, amount(figures.original)]
  for step in Step.all {
    given = figures.reduction(step)
    row.push(if given == 0 { "-" } else { amount(given) })
  }

  row + [amount(figures.billed)]
}

fn caps(bills: [PhaseBill]) -> Text {
  var rows: List<List<Text>> = [["Capped phases", "Cap", "Billed before", "This invoice", "Left"]]
  for phase in bills {
    (some(cap), some(room)) = (phase.terms.cap, phase.terms.room()) else continue
    billed = phase.fees.billed
    rows.push([
      "  {phase.id}",
      amount(cap),
      amount(phase.terms.billed_before),
      amount(billed),
      amount(room - billed),
    ])
  }

  if rows.size == 1 { "" } else { figure_table(rows) }
}

fn write_downs(bills: [PhaseBill]) -> Text {
  var rows = List<List<Text>>()
  for phase in bills {
    for line in phase.lines {
      for write_down in line.write_downs {
        rows.push([
          "  {line.work}",
          amount(write_down.amount),
          wording.on_one_line(write_down.reason),
        ])
      }
    }
  }

  amount_list("Write-downs", rows)
}

// Each row has a label, and then an amount. An empty list has no title.
fn amount_list(title: Str, take rows: List<List<Text>>) -> Text {
  if rows.is_empty() { "" } else { "{title}\n{display.columns(rows, [:left, :right])}" }
}

// The first row is the header. Each row has a label, and then figures.
fn figure_table(take rows: List<List<Text>>) -> Text {
  var alignments = List.filled(rows[0].size, unicode.Align.right)
  alignments[0] = :left
  display.columns(rows, alignments)
}
