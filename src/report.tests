import ./agreement { Agreement, Phase }
import ./billing
import ./deals { Cost, Deal, Time }
import ./issuing
import ./ledger { Ledger }
import ./money { Money }
import ./reading { figure, hours, rows_of }
import ./samples {
  cent_a_minute, entry, full_bill, march, plain_agreement, second_bill, with_discovery,
}
import ./timesheet { Increment }

test "a report shows what each step gave away, and where" {
  expect render(full_bill()).lines() == [
    "Internal revenue report for Acme, in USD",
    "",
    "Original fees, at standard rates  1,800.00",
    "  Negotiated rates                  110.00  given away",
    "  Billing increments                 50.00  gained",
    "  Travel time                        90.00  given away",
    "  Write-downs                        40.00  given away",
    "  Phase caps                        150.00  given away",
    "  Volume discount                    46.00  given away",
    "Billed fees                       1,414.00",
    "",
    "Given away (a gain is negative)  Recorded  Original   Rates  Increments  Travel  Write-downs    Caps  Volume    Billed",
    "Atlas / Discovery",
    "  2026-03-02  Ann: design            1:50    660.00  110.00      -50.00       -        40.00       -       -    560.00",
    "  2026-03-02  Bo: travel             1:30    180.00       -           -   90.00            -       -       -     90.00",
    "  Phase total                                840.00  110.00      -50.00   90.00        40.00  150.00       -    500.00",
    "Atlas / Delivery",
    "  2026-03-03  Bo: build              8:00    960.00       -           -       -            -       -       -    960.00",
    "  Phase total                                960.00       -           -       -            -       -       -    960.00",
    "Total                                      1,800.00  110.00      -50.00   90.00        40.00  150.00   46.00  1,414.00",
    "",
    "Capped phases             Cap  Billed before  This invoice  Left",
    "  Atlas / Discovery  2,000.00       1,500.00        500.00  0.00",
    "",
    "Write-downs",
    "  Ann on 2026-03-02, Atlas / design  40.00  learning curve",
  ]
}

test "a report leaves out the sections that would be empty" {
  text = render(billing.price(plain_agreement(), [entry("Bo", "build", 60)]))
  expect text.lines().last() is some(line) and line.starts_with("Total ")
}

test "a cap that isn't used up shows what's left, and one that's overspent shows nothing left" {
  var terms = with_discovery(Phase { cap: 1000, billed_before: 250 })
  terms.projects["Atlas"].phases["Delivery"] = Phase { cap: 100, billed_before: 150 }
  bill = billing.price(terms, [entry("Ann", "design", 60), entry("Bo", "build", 60)])
  expect rows_of(render(bill)).last_items(2) == [
    ["Atlas / Discovery", "1,000.00", "250.00", "300.00", "450.00"],
    ["Atlas / Delivery", "100.00", "150.00", "0.00", "0.00"],
  ]
}

test "the largest gain that fits is printed" {
  var terms = Agreement {
    ..cent_a_minute(),
    increment: Increment { minutes: 3_000_000_000_000_000_000, rounding: :down },
    travel_percent_billed: 0,
  }

  terms.staff["Bo"].standard_rate = 0
  bill =
    billing.price(terms, [entry("Bo", "travel", 1 << 62), entry("Bo", "travel", 1 << 62, day: 3)])
  expect rows_of(render(bill))[2] == ["Negotiated rates", "92,233,720,368,547,758.08", "gained"]
}

type Rows = List<List<Text>>

fn expected_summary(total: Fees) -> Rows {
  var rows: Rows = [["Original fees, at standard rates", figure(total.original)]]
  for step in Step.all {
    given = total.reduction(step)
    rows.push(match given.units.sign() {
      0 => [step.title, "0.00"]
      1 => [step.title, figure(given), "given away"]
      else => [step.title, figure(-given), "gained"]
    })
  }

  rows + [["Billed fees", figure(total.billed)]]
}

fn expected_row(take row: List<Text>, figures: Fees) -> List<Text> {
  row.push(figure(figures.original))
  for step in [Step.rates, :rounding, :travel, :write_downs, :caps, :volume] {
    row.push(if figures.reduction(step) == 0 { "-" } else { figure(figures.reduction(step)) })
  }

  row + [figure(figures.billed)]
}

fn expected_breakdown(bill: Bill) -> Rows {
  var rows = rows_of(
    "Given away (a gain is negative)  Recorded  Original  Rates  Increments  Travel  Write-downs  Caps  Volume  Billed"
  )
  for phase in bill.phases {
    rows.push(["{phase.id.project} / {phase.id.name}"])
    for line in phase.lines {
      work = line.work
      rows.push(
        expected_row(
          ["{work.date}", "{work.person}: {work.task}", hours(line.recorded_minutes)],
          line.fees,
        )
      )
    }

    rows.push(expected_row(["Phase total"], phase.fees))
  }

  rows + [expected_row(["Total"], bill.fees)]
}

fn expected_caps(bill: Bill) -> Rows {
  var rows: Rows = [["Capped phases", "Cap", "Billed before", "This invoice", "Left"]]
  for phase in bill.phases {
    cap = phase.terms.cap else continue
    (before, now) = (phase.terms.billed_before, phase.fees.billed)
    left = if before + now > cap { 0 } else { cap - before - now }
    rows.push([
      "{phase.id.project} / {phase.id.name}",
      figure(cap),
      figure(before),
      figure(now),
      figure(left),
    ])
  }

  if rows.size > 1 { rows } else { [] }
}

fn expected_write_downs(bill: Bill) -> Rows {
  var rows: Rows = [["Write-downs"]]
  for write_down in bill.phases.flat_map(phase => phase.lines.flat_map(line => line.write_downs)) {
    work = write_down.work
    rows.push([
      "{work.person} on {work.date}, {work.project} / {work.task}",
      figure(write_down.amount),
      write_down.reason,
    ])
  }

  if rows.size > 1 { rows } else { [] }
}

test "each figure of a generated bill is printed in its place" (
  deal: Deal,
  times: List<Time>,
  costs: List<Cost>,
) {
  bill = deal.untied().bill(times, costs)
  expect rows_of(render(bill))
    == rows_of("Internal revenue report for Acme, in USD")
      + expected_summary(bill.fees)
      + expected_breakdown(bill)
      + expected_caps(bill)
      + expected_write_downs(bill)
}

test "a ledger's report adds what's waiting, and the fees to date" {
  expect render(second_bill()).lines() == [
    "Internal revenue report for Acme, in USD, invoice 2 through 2026-03-04",
    "",
    "Original fees, at standard rates  300.00",
    "  Negotiated rates                 30.00  given away",
    "  Billing increments                0.00",
    "  Travel time                       0.00",
    "  Write-downs                      40.00  given away",
    "  Phase caps                       30.00  given away",
    "  Volume discount                  10.00  given away",
    "Billed fees                       190.00",
    "",
    "Given away (a gain is negative)   Recorded  Original  Rates  Increments  Travel  Write-downs   Caps  Volume  Billed",
    "Atlas / Discovery",
    "  2026-03-03  Ann: design (late)      0:30    180.00  30.00           -       -        40.00      -       -  110.00",
    "  2026-03-04  Bo: design              1:00    120.00      -           -       -            -      -       -  120.00",
    "  Phase total                                 300.00  30.00           -       -        40.00  30.00       -  200.00",
    "Total                                         300.00  30.00           -       -        40.00  30.00   10.00  190.00",
    "",
    "Capped phases             Cap  Billed before  This invoice  Left",
    "  Atlas / Discovery  1,000.00         800.00        200.00  0.00",
    "",
    "Write-downs",
    "  Ann on 2026-03-03, Atlas / design  40.00  learning curve",
    "",
    "Time left waiting  1:15",
    "",
    "Original fees to date, at standard rates  660.00",
    "  Negotiated rates to date                 90.00  given away",
    "  Billing increments to date                0.00",
    "  Travel time to date                       0.00",
    "  Write-downs to date                      40.00  given away",
    "  Phase caps to date                       30.00  given away",
    "  Volume discount to date                  10.00  given away",
    "Billed fees to date                       490.00",
  ]
}

test "every write-down and expense that waits is listed, by date and then as given" (
  times: List<Time>,
  costs: List<Cost>,
) {
  write_downs = times.map(time => WriteDown {
    work: time.slot.work(),
    amount: Money.units(time.minutes),
    reason: "slow",
  })

  spent = costs.map(cost => cost.expense())
  var waived: Rows = [["Write-downs left waiting"]], owed: Rows = [["Expenses left waiting"]]
  for date in [march(2), march(3)] {
    for write_down in write_downs.filter(write_down => write_down.work.date == date) {
      work = write_down.work
      waived.push([
        "{date}",
        "{work.person}, {work.project} / {work.task}",
        figure(write_down.amount),
      ])
    }

    for expense in spent.filter(expense => expense.date == date) {
      owed.push(["{date}", "{expense.project}: {expense.description}", figure(expense.amount)])
    }
  }

  terms = plain_agreement()
  worked = [entry("Ann", "design", 60, day: 1)]
  plain = rows_of(render(issuing.issue(Ledger(terms), march(1), terms, worked).bill))
  at = (plain.find(["Time left waiting", "0:00"]) else panic("it's in a ledger")) + 1
  bill = issuing.issue(Ledger(terms), march(1), terms, worked, write_downs, spent).bill
  expect rows_of(render(bill))
    == plain[..at]
      + [waived, owed].filter(rows => rows.size > 1).flat_map(rows => rows)
      + plain[at..]
}
