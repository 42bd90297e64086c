import ./samples { entry, plain_agreement, work }
import ./timesheet { Increment }

test "lines are grouped by project and phase" {
  bill = price(plain_agreement(), [
    entry("Bo", "build", 30, day: 4),
    Entry { work: work("Bo", "design", day: 1, project: "Borealis"), minutes: 10 },
    entry("Ann", "design", 60),
    entry("Bo", "design", 60),
  ])

  expect bill.phases.map(phase => "{phase.id.project} {phase.id.name} {phase.fees.billed}")
    == ["Atlas Discovery 420.00", "Atlas Delivery 60.00", "Borealis Discovery 20.00"]
  expect (bill.fees.original, bill.fees.billed) == (560, 500)
}

test "three short calls are rounded up once" {
  terms = Agreement { ..plain_agreement(), increment: Increment { minutes: 15 } }
  call = entry("Ann", "design", 4)
  expect price(terms, [call, call, call]).fees.billed == 75
}

test "no work makes an empty bill" {
  bill = price(plain_agreement(), [])
  expect bill.phases.is_empty() and bill.fees == Fees(0)
}

test "the agreement is checked even if there's no work" {
  terms = Agreement { ..plain_agreement(), staff: Map() }
  expect price(terms, []) fails :unusable_rate(1)
}
