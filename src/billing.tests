import ./agreement { Phase }
import ./money { Money, TooLarge }
import ./rates { Rate }
import ./samples { cent_a_minute, entry, plain_agreement, train, with_discovery, work, write_down }
import ./timesheet { Increment }
import ./volume { Tier }

test "lines are grouped by project and phase" {
  bill = price(plain_agreement(), [
    entry("Bo", "build", 30, day: 4),
    Entry { work: work("Bo", "design", day: 1, project: "Borealis"), minutes: 10 },
    entry("Ann", "design", 60),
    entry("Bo", "design", 60),
  ])

  expect bill.phases.map(phase => "{phase.id.project} {phase.id.name} {phase.fees.billed}")
    == ["Atlas Discovery 420.00", "Atlas Delivery 60.00", "Borealis Discovery 20.00"]
  expect (bill.fees.original, bill.fees.billed) == (560, 500)
}

test "three short calls are rounded up once" {
  terms = Agreement { ..plain_agreement(), increment: Increment { minutes: 15 } }
  call = entry("Ann", "design", 4)
  expect price(terms, [call, call, call]).fees.billed == 75
}

test "no work makes an empty bill" {
  bill = price(plain_agreement(), [])
  expect bill.phases.is_empty() and bill.fees == Fees(0)
}

test "the agreement is checked even if there's no work" {
  terms = Agreement { ..plain_agreement(), staff: Map() }
  expect price(terms, []) fails :unusable_rate(1)
}

test "write-downs come off their own daily task, and can take all of its fee" {
  entries = [entry("Ann", "design", 30), entry("Bo", "design", 60), entry("Ann", "design", 30)]
  bill = price(plain_agreement(), entries, [
    write_down("Ann", "design", 200),
    write_down("Ann", "design", 100),
  ])
  expect bill.phases[0].lines.map(line => line.fees.billed) == [0, 120]
  expect bill.fees.reduction(:write_downs) == 300
}

test "a write-down is limited to what's left after the travel reduction" {
  terms = Agreement { ..plain_agreement(), travel_percent_billed: 50 }
  expect price(
    terms,
    [entry("Bo", "travel", 60)],
    [write_down("Bo", "travel", 60.01)],
  ) fails Unpriced { reason: :written_down_beyond(60), .. }
}

test "a write-down with no time to apply to is refused" {
  expect price(
    plain_agreement(),
    [entry("Bo", "design", 60)],
    [write_down("Ann", "design", 1)],
  ) fails Unpriced { reason: :written_down_without_time, .. }
}

test "the volume discount is on all the phases together, after their caps" {
  var terms = with_discovery(Phase { cap: 200 })
  terms.volume_discounts = [Tier { above: 300, percent: 10 }]
  bill = price(terms, [entry("Ann", "design", 60), entry("Ann", "build", 60)])
  expect (bill.fees.reduction(:caps), bill.fees.reduction(:volume), bill.fees.billed)
    == (100, 20, 480)
}

test "the longest day that fits is priced however it's split, and a longer one never is" {
  var terms = Agreement { ..plain_agreement(), rates: [Rate { hourly: 0 }] }
  terms.staff["Ann"].standard_rate = 0
  most = Int.max_value()
  first = each(0, 1, most / 2, most)
  longest: List<Entry> = [entry("Ann", "design", first), entry("Ann", "design", most - first)]
  expect price(terms, longest) == price(terms, [entry("Ann", "design", most)])
  expect price(terms, longest + [entry("Ann", "design", 1)]) fails TooLarge {}
}

test "the largest amount due that fits is billed, and a cent more is refused" {
  terms = cent_a_minute()
  quarter = Int.max_value() / 4
  entries = [
    entry("Ann", "design", quarter),
    entry("Bo", "travel", quarter),
    entry("Bo", "build", quarter),
  ]
  rest = train(Money.units(Int.max_value() - 3 * quarter))
  expect price(terms, entries, spent: [rest]).amount_due.units == Int.max_value()
  expect price(terms, entries + [entry("Bo", "build", 1)], spent: [rest]) fails TooLarge {}
}

test "a bill whose totals fit is priced, whichever day the work was on" {
  var terms = Agreement {
    ..plain_agreement(),
    rates: [Rate { hourly: 0, person: "Ann" }, Rate { hourly: 0.60, person: "Bo" }],
    increment: Increment { minutes: 3_000_000_000_000_000_000, rounding: :down },
    travel_percent_billed: 0,
  }

  // The rates gain a cent a minute on Bo's time, and give one away on Ann's.
  terms.staff["Ann"].standard_rate = 0.60
  terms.staff["Bo"].standard_rate = 0
  minutes = (1 << 62) + 1
  bill = price(terms, [
    entry("Ann", "travel", minutes, day: each(1, 4)),
    entry("Bo", "travel", minutes, day: 2),
    entry("Bo", "travel", minutes, day: 3),
  ])
  expect bill.fees.reduction(:rates).units == -minutes
}

test "an office charge of half a cent goes up, and one of less is nothing" {
  (hourly, percent, charge): (Amount, Percent, Amount) =
    each((101, 1, 0.51), (100.98, 1, 0.50), (100, 0.01, 0.01), (99.98, 0.01, 0))
  terms = Agreement {
    ..plain_agreement(),
    rates: [Rate { hourly }],
    office_charge_percent: percent,
  }

  bill = price(terms, [entry("Ann", "design", 30)])
  expect bill.fees.billed * 2 == hourly
  expect (bill.office_charge, bill.amount_due) == (charge, bill.fees.billed + charge)
}

test "an office charge that takes the amount due past what fits is refused" {
  terms = Agreement { ..cent_a_minute(), office_charge_percent: 100 }
  half = Int.max_value() / 2
  expect price(terms, [entry("Ann", "design", half)]).amount_due.units == 2 * half
  expect price(terms, [entry("Ann", "design", half + 1)]) fails TooLarge {}
}
