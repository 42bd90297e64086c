import ./fees { Step }
import ./rates { Rate }
import ./samples { entry, plain_agreement, work }
import ./timesheet { Increment }

fn priced(terms: Agreement, day: Entry) -> Line { price(terms, RateCard(terms.rates), day) }

fn reason_for(terms: Agreement, day: Entry) -> Reason? {
  _ = priced(terms, day) catch Unpriced(e) { return e.reason }
  none
}

test "the negotiated rate loses money, and rounding up wins some back" {
  terms = Agreement { ..plain_agreement(), increment: Increment { minutes: 15 } }
  line = priced(terms, entry("Ann", "design", 50))
  expect (line.role, line.phase, line.billed_minutes, line.hourly)
    == ("partner", "Discovery", 60, 300)
  expect (line.fees.original, line.fees.billed) == (300, 300)
  expect Step.all.map(step => line.fees.reduction(step)) == [50, -50, 0, 0, 0, 0]
}

test "work that the agreement doesn't cover is refused" {
  terms = plain_agreement()
  elsewhere = Entry { work: work("Ann", "design", project: "Cygnus"), minutes: 1 }
  expect reason_for(terms, entry("Cy", "design", 1)) == :unknown_person
  expect reason_for(terms, entry("Ann", "Design", 1)) == :unknown_task
  expect reason_for(terms, elsewhere) == :unknown_task
  expect reason_for(Agreement { ..terms, rates: [] }, entry("Ann", "design", 1)) == :no_rate
}

test "a tie refuses only the work that it affects" {
  var terms = plain_agreement()
  terms.rates.push(Rate { hourly: 300, task: "build" })
  expect reason_for(terms, entry("Bo", "build", 1)) == :tied_rates(2, 3)
  expect reason_for(terms, entry("Bo", "design", 1)) is none
  expect reason_for(terms, entry("Ann", "build", 1)) is none
}

test "travel is rounded like other time, and then billed in part" {
  terms = Agreement {
    ..plain_agreement(),
    increment: Increment { minutes: 30 },
    travel_percent_billed: 25,
  }

  trip = priced(terms, entry("Bo", "travel", 50))
  expect (trip.time_fee, trip.fees.reduction(:travel), trip.fees.billed) == (120, 90, 30)
  expect priced(terms, entry("Bo", "design", 50)).fees.billed == 120
  expect priced(plain_agreement(), entry("Bo", "travel", 50)).fees.billed == 100
}
