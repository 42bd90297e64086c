import ./billing
import ./money { Amount }
import ./samples { entry, with_discovery, work, write_down }
import ./timesheet { Entry }

// The work comes to 420.
fn billed_under(phase: Phase) -> Amount {
  billing.price(with_discovery(phase), [
    entry("Ann", "design", 60),
    entry("Bo", "travel", 60),
  ]).fees.billed
}

test "a phase bills no more than its cap" {
  expect billed_under(Phase {}) == 420
  expect billed_under(Phase { cap: 420 }) == 420
  expect billed_under(Phase { cap: 419.99 }) == 419.99
  expect billed_under(Phase { cap: 0 }) == 0
}

test "earlier invoices use up a cap" {
  expect billed_under(Phase { cap: 1000, billed_before: 900 }) == 100
  expect billed_under(Phase { cap: 1000, billed_before: 1200 }) == 0
  expect billed_under(Phase { billed_before: 1200 }) == 420
}

test "a cap leaves other phases alone, even another project's of the same name" {
  bill = billing.price(with_discovery(Phase { cap: 10 }), [
    entry("Bo", "design", 60),
    entry("Bo", "build", 60, day: 3),
    Entry { work: work("Bo", "design", project: "Borealis"), minutes: 60 },
  ])

  expect bill.phases.map(phase => phase.fees.reduction(:caps)) == [110, 0, 0]
}

test "write-downs come before the cap, so the two don't both give away the same money" {
  bill = billing.price(
    with_discovery(Phase { cap: 200 }),
    [entry("Ann", "design", 60)],
    [write_down("Ann", "design", 40)],
  )
  expect (bill.fees.billed, bill.fees.reduction(:write_downs), bill.fees.reduction(:caps))
    == (200, 40, 60)
}

test "a phase's earlier totals count on top of `billed_before`, and another phase's don't" {
  terms = with_discovery(Phase { cap: 1000, billed_before: 500 })
  discovery = PhaseId { project: "Atlas", name: "Discovery" }
  earlier = [
    PhaseTotal { id: discovery, billed: 150 },
    PhaseTotal { id: PhaseId { ..discovery, project: "Borealis" }, billed: 900 },
    PhaseTotal { id: discovery, billed: 250 },
  ]

  priced = billing.price(terms, [entry("Ann", "design", 60)]).phases[0].lines
  phase = gather(terms, priced, earlier)[0]
  expect (phase.terms.billed_before, phase.fees.billed, phase.fees.reduction(:caps))
    == (900, 100, 200)
}
