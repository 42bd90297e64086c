import ./agreement { Agreement, Phase }
import ./billing
import ./deals { Cost, Deal, Time }
import ./lines { WriteDown }
import ./reading { cents_in, figure, hours, rows_of }
import ./samples { entry, full_bill, plain_agreement, second_bill, with_discovery }

test "an invoice shows how its total was reached" {
  expect render(full_bill()).lines() == [
    "Invoice for Acme, in USD",
    "",
    "                                                         Time    Rate    Amount",
    "Atlas / Discovery",
    "  2026-03-02  Ann (partner): design                      2:00  300.00    600.00",
    "              Courtesy reduction                                         -40.00",
    "  2026-03-02  Bo (analyst): travel                       1:30  120.00    180.00",
    "              Travel reduction                                           -90.00",
    "  Over the cap of 2,000.00, with 1,500.00 billed before                 -150.00",
    "  Phase total                                                            500.00",
    "",
    "Atlas / Delivery",
    "  2026-03-03  Bo (analyst): build                        8:00  120.00    960.00",
    "  Phase total                                                            960.00",
    "",
    "Volume discount                                                          -46.00",
    "Total fees                                                             1,414.00",
    "",
    "Expenses",
    "  2026-03-02  Atlas: Train                                                80.25",
    "Total expenses                                                            80.25",
    "",
    "Amount due                                                             1,494.25",
  ]
}

test "the office charge is just above the amount due" {
  terms = Agreement { ..plain_agreement(), office_charge_percent: 2.5 }
  expect render(billing.price(terms, [entry("Ann", "design", 60)])).lines().last_items(4) == [
    "Total fees                                         300.00",
    "",
    "Office charge (2.50%)                                7.50",
    "Amount due                                         307.50",
  ]
}

test "a first invoice that goes over its cap says so" {
  terms = with_discovery(Phase { cap: 200 })
  expect rows_of(render(billing.price(terms, [entry("Ann", "design", 60)])))[3..6] == [
    ["2026-03-02", "Ann (partner): design", "1:00", "300.00", "300.00"],
    ["Over the cap of 200.00", "-100.00"],
    ["Phase total", "200.00"],
  ]
}

test "a client who adds up the printed amounts gets each printed total" (
  deal: Deal,
  times: List<Time>,
  costs: List<Cost>,
) {
  bill = deal.untied().bill(times, costs)
  rows = rows_of(render(bill))
  var all = 0, section = 0
  for row in rows[2..] {
    if row.size == 1 {
      section = 0
      continue
    }

    cents = cents_in(row[row.size - 1])
    match row[0] {
      "Phase total" | "Total expenses" => expect cents == section
      "Total fees" | "Amount due" => expect cents == all
      else => {
        section += cents
        all += cents
      }
    }
  }

  expect rows.last() == ["Amount due", figure(bill.amount_due)]
}

fn expected_rows(bill: Bill, office_percent: Money) -> List<List<Text>> {
  var rows: List<List<Text>> = [["Invoice for Acme, in USD"], ["Time", "Rate", "Amount"]]
  for phase in bill.phases {
    rows.push(["{phase.id.project} / {phase.id.name}"])
    for line in phase.lines {
      rows.push([
        "{line.work.date}",
        "{line.work.person} ({line.role}): {line.work.task}",
        hours(line.billed_minutes),
        figure(line.hourly),
        figure(line.time_fee),
      ])

      add_taken_off(edit rows, "Travel reduction", line.fees.reduction(:travel))
      add_taken_off(edit rows, "Courtesy reduction", line.fees.reduction(:write_downs))
    }

    var label = "Over the cap of {figure(phase.terms.cap else 0)}"
    if phase.terms.billed_before != 0 {
      label += ", with {figure(phase.terms.billed_before)} billed before"
    }

    add_taken_off(edit rows, label, phase.fees.reduction(:caps))
    rows.push(["Phase total", figure(phase.fees.billed)])
  }

  add_taken_off(edit rows, "Volume discount", bill.fees.reduction(:volume))
  rows.push(["Total fees", figure(bill.fees.billed)])
  if bill.expenses.size > 0 {
    rows.push(["Expenses"])
    for expense in bill.expenses {
      rows.push([
        "{expense.date}",
        "{expense.project}: {expense.description}",
        figure(expense.amount),
      ])
    }

    rows.push(["Total expenses", figure(bill.expense_total)])
  }

  if bill.office_charge != 0 {
    rows.push(["Office charge ({figure(office_percent)}%)", figure(bill.office_charge)])
  }

  rows + [["Amount due", figure(bill.amount_due)]]
}

fn add_taken_off(edit rows: List<List<Text>>, label: Str, value: Money) {
  if value > 0 { rows.push([label, "-{figure(value)}"]) }
}

test "each figure is printed in its place, and nothing else is" (
  deal: Deal,
  times: List<Time>,
  costs: List<Cost>,
) {
  bill = deal.untied().bill(times, costs)
  expect rows_of(render(bill)) == expected_rows(bill, Money.units(deal.office_percent.units))
}

test "nothing on an invoice depends on a standard rate or a write-down's reason" (
  standard_cents: u32,
  reason: Text,
) {
  standard: Amount = Money.units(standard_cents)
  expect render(full_bill(standard, reason)) == render(full_bill())
}

// The proof starts from a bill, so this covers the pricing that comes before it.
test "nothing on a generated invoice depends on a standard rate or a write-down's reason" (
  deal: Deal,
  times: List<Time>,
  other_standard_cents: [u32; 3],
  other_reason: Text,
) {
  ours = deal.untied()
  theirs = Deal { ..ours, standard_cents: other_standard_cents }
  entries = times.map(time => time.entry())
  write_downs = ours.write_downs(times)
  reworded = write_downs.map(write_down => WriteDown { ..write_down, reason: other_reason })
  expect render(billing.price(theirs.agreement(), entries, reworded))
    == render(billing.price(ours.agreement(), entries, write_downs))
}

test "an empty invoice is for nothing, and a name can't add a line to it" {
  var terms = plain_agreement()
  terms.client = "Acme\nPAID"
  expect render(billing.price(terms, [])).lines() == [
    "Invoice for Acme\u{fffd}PAID, in USD",
    "",
    "            Time  Rate  Amount",
    "Total fees                0.00",
    "",
    "Amount due                0.00",
  ]
}

test "a long description is printed whole, and doesn't push the other rows' figures away" {
  var bill = full_bill()
  description = "A flight, and the fee to change it. ".repeat(50)
  bill.expenses[0].description = description
  printed = render(bill)
  expect printed.contains(description)
  expect printed.lines().filter(line => not line.contains(description)).all(line => line.size <= 80)
}

test "a ledger's invoice has its number and date, and marks what's late" {
  expect render(second_bill()).lines() == [
    "Invoice 2 for Acme, in USD, through 2026-03-04",
    "",
    "                                                       Time    Rate  Amount",
    "Atlas / Discovery",
    "  2026-03-03  Ann (partner): design (late)             0:30  300.00  150.00",
    "              Courtesy reduction                                     -40.00",
    "  2026-03-04  Bo (analyst): design                     1:00  120.00  120.00",
    "  Over the cap of 1,000.00, with 800.00 billed before                -30.00",
    "  Phase total                                                        200.00",
    "",
    "Volume discount                                                      -10.00",
    "Total fees                                                           190.00",
    "",
    "Expenses",
    "  2026-03-03  Atlas: Train (late)                                      5.50",
    "  2026-03-04  Atlas: Train                                            80.00",
    "Total expenses                                                        85.50",
    "",
    "Amount due                                                           275.50",
  ]
}

test "a ledger's invoice doesn't depend on a standard rate, a reason or the time that waits" (
  standard_cents: u32,
  reason: Text,
  waiting: u32,
) {
  expect render(second_bill(Money.units(standard_cents), reason, waiting)) == render(second_bill())
}
