import ./fees { Step }
import ./rates { Rate }
import ./samples { entry, plain_agreement, work, write_down }
import ./timesheet { Increment }

fn priced(terms: Agreement, day: Entry) -> Line { price(terms, RateCard(terms.rates), day) }

fn reason_for(terms: Agreement, day: Entry) -> Reason? {
  _ = priced(terms, day) catch Unpriced(e) { return e.reason }
  none
}

test "the negotiated rate loses money, and rounding up wins some back" {
  terms = Agreement { ..plain_agreement(), increment: Increment { minutes: 15 } }
  line = priced(terms, entry("Ann", "design", 50))
  expect (line.role, line.phase, line.billed_minutes, line.hourly)
    == ("partner", "Discovery", 60, 300)
  expect (line.fees.original, line.fees.billed) == (300, 300)
  expect Step.all.map(step => line.fees.reduction(step)) == [50, -50, 0, 0, 0, 0]
}

test "work that the agreement doesn't cover is refused" {
  terms = plain_agreement()
  elsewhere = Entry { work: work("Ann", "design", project: "Cygnus"), minutes: 1 }
  expect reason_for(terms, entry("Cy", "design", 1)) == :unknown_person
  expect reason_for(terms, entry("Ann", "Design", 1)) == :unknown_task
  expect reason_for(terms, elsewhere) == :unknown_task
  expect reason_for(Agreement { ..terms, rates: [] }, entry("Ann", "design", 1)) == :no_rate
}

test "a tie refuses only the work that it affects" {
  var terms = plain_agreement()
  terms.rates.push(Rate { hourly: 300, task: "build" })
  expect reason_for(terms, entry("Bo", "build", 1)) == :tied_rates(2, 3)
  expect reason_for(terms, entry("Bo", "design", 1)) is none
  expect reason_for(terms, entry("Ann", "build", 1)) is none
}

test "travel is rounded like other time, and then billed in part" {
  terms = Agreement {
    ..plain_agreement(),
    increment: Increment { minutes: 30 },
    travel_percent_billed: 25,
  }

  trip = priced(terms, entry("Bo", "travel", 50))
  expect (trip.time_fee, trip.fees.reduction(:travel), trip.fees.billed) == (120, 90, 30)
  expect priced(terms, entry("Bo", "design", 50)).fees.billed == 120
  expect priced(plain_agreement(), entry("Bo", "travel", 50)).fees.billed == 100
}

const modeling = LineTerms {
  role: "analyst",
  phase: "Delivery",
  standard_rate: 180,
  hourly: 175,
  increment: Increment { minutes: 15 },
  percent_billed: 100,
}

test "a line keeps the terms that it was priced on" {
  expect modeling.price(entry("Bo", "build", 455), []).terms() == modeling
}

test "added time is the whole task less what was issued, even if that charges nothing" {
  more = modeling.price(entry("Bo", "build", 480), [], issued: 455)
  expect (more.recorded_minutes, more.billed_minutes, more.fees.original, more.fees.billed)
    == (25, 15, 75, 43.75)

  free = modeling.price(entry("Bo", "build", 465), [], issued: 455)
  expect (free.recorded_minutes, free.billed_minutes, free.fees.original) == (10, 0, 30)
  expect Step.all.map(step => free.fees.reduction(step)) == [0.83, 29.17, 0, 0, 0, 0]
}

test "a travel share is rounded once for the whole task" {
  trip = LineTerms { ..modeling, hourly: 0.60, increment: Increment {}, percent_billed: 50 }
  parts = List.filled_by(4, issued => trip.price(entry("Bo", "travel", issued + 1), [], issued))
  expect parts.map(line => line.fees.billed) == [0.01, 0, 0.01, 0]
}

test "a write-down on added time is limited to what that time charges" {
  day = entry("Bo", "build", 480)
  expect modeling.price(day, [write_down("Bo", "build", 43.75)], issued: 455).fees.billed == 0
  expect modeling.price(day, [write_down("Bo", "build", 43.76)], issued: 455) fails Unpriced {
    reason: :written_down_beyond(43.75),
    ..,
  }
}
