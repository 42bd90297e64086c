import ./agreement { Phase, Task }
import ./money { Amount, Percent, TooLarge }
import ./rates { Rate }
import ./samples { cent_a_minute, entry, march, plain_agreement, train, with_discovery, write_down }
import ./spellings { Piece, Spelled, text_of }
import ./timesheet { Increment }
import ./volume { Tier }

// Ann's hour on the 2nd has been billed, at 300.
fn first(terms: Agreement = plain_agreement()) -> Ledger {
  issue(Ledger(terms), march(10), terms, [entry("Ann", "design", 60)]).ledger
}

test "records after the date wait, even if they couldn't be priced" {
  terms = plain_agreement()
  bill = issue(
    Ledger(terms),
    march(1),
    terms,
    [entry("Bo", "build", 30, day: 1), entry("Cy", "golf", 45), entry("Bo", "build", 15)],
    [write_down("Ann", "design", 1000)],
    [train(project: "Cygnus"), train(day: 1)],
  ).bill
  expect (bill.fees.billed, bill.expenses) == (60, [train(day: 1)])
  expect bill.period == Period {
    number: 1,
    through: march(1),
    previous: none,
    waiting_minutes: 60,
    waiting_write_downs: [write_down("Ann", "design", 1000)],
    waiting_expenses: [train(project: "Cygnus")],
    fees_to_date: bill.fees,
  }
}

test "a year's volume discount is what one invoice for the year would get" {
  terms = Agreement {
    ..plain_agreement(),
    rates: [Rate { hourly: 28_000 }],
    volume_discounts: [Tier { above: 100_000, percent: 5 }],
  }

  year = List.filled_by(12, at => entry("Ann", "design", 60, day: at + 1))
  var book = Ledger(terms), due = List<Amount>()
  for month in year {
    next = issue(book, month.work.date, terms, year)
    due.push(next.bill.amount_due)
    book = next.ledger
  }

  expect due.map(amount => amount.units / 100)
    == [28_000, 28_000, 28_000, 27_400] + List.filled(8, 26_600)
  expect due.sum() == 324_200 and billing.price(terms, year).amount_due == 324_200
}

test "no cent drifts as a task grows" {
  terms = Agreement { ..plain_agreement(), rates: [Rate { hourly: 100 }] }
  var book = Ledger(terms), due = List<Amount>()
  for minutes in 1..=3 {
    next = issue(book, march(2), terms, [entry("Ann", "design", minutes)])
    due.push(next.bill.amount_due)
    book = next.ledger
  }

  expect due == [1.67, 1.66, 1.67]
}

// Issues fees of 50.50 at each percentage in turn.
fn office_charges(percents: [Percent]) -> List<Amount> {
  var terms = Agreement { ..plain_agreement(), rates: [Rate { hourly: 101 }] }
  var book = Ledger(terms), charges = List<Amount>()
  for at, percent in percents {
    terms.office_charge_percent = percent
    next = issue(book, march(at + 1), terms, [entry("Ann", "design", 30, day: at + 1)])
    charges.push(next.bill.office_charge)
    book = next.ledger
  }

  charges
}

test "no cent of the office charge drifts while its percentage stays the same" {
  expect office_charges([1, 1, 1, 1]) == [0.51, 0.50, 0.51, 0.50]
  expect office_charges([0, 1, 1]) == [0, 0.51, 0.50]
}

test "the first invoice at a new percentage is rounded alone" {
  expect office_charges([0, 1]) == [0, 0.51]
  expect office_charges([3, 1]) == [1.52, 0.51]
  expect office_charges([1, 0, 1]) == [0.51, 0, 0.51]
}

test "new tiers discount only the new fees, and `billed_before` doesn't count toward them" {
  terms = Agreement {
    ..with_discovery(Phase { billed_before: 9000 }),
    volume_discounts: [Tier { above: 0, percent: 10 }, Tier { above: 400, percent: 50 }],
  }

  bill = issue(first(), march(20), terms, [entry("Bo", "design", 60)]).bill
  expect bill.fees.reduction(:volume) == 20  // A tenth of 100, and half of 20.
}

test "what a cap cut off isn't billed when the cap is raised" {
  book = first(with_discovery(Phase { cap: 200 }))
  terms = with_discovery(Phase { cap: 1000 })
  expect issue(book, march(20), terms, [entry("Ann", "design", 60)]) fails Unissued.nothing_new(_)
  expect issue(book, march(20), terms, [entry("Ann", "design", 72)]).bill.amount_due == 60
}

test "late time counts against the cap of the phase that it was first billed in" {
  var terms = with_discovery(Phase { cap: 350, billed_before: 10 })
  terms.projects["Atlas"].tasks["design"] = Task { phase: "Delivery" }
  bill = issue(first(), march(20), terms, [entry("Ann", "design", 120)]).bill
  expect bill.phases.map(phase => "{phase.id} {phase.fees.billed}") == ["Atlas / Discovery 40.00"]
}

test "a line or an expense for nothing is new, but only once" {
  terms = plain_agreement()
  (entries, spent): (List<Entry>, List<Expense>) =
    each(([entry("Bo", "build", 0)], []), ([], [train(0)]))
  second = issue(first(), march(10), terms, entries, spent: spent)
  expect (second.bill.amount_due, second.ledger.invoices.size) == (0, 2)
  expect issue(second.ledger, march(10), terms, entries, spent: spent) fails Unissued.nothing_new(_)
}

test "an invoice has to follow on from its ledger" {
  terms = plain_agreement()
  more = [entry("Bo", "build", 60)]
  expect issue(first(), march(9), terms, more) fails Unissued.before_previous(_, _)
  expect issue(
    first(),
    march(10),
    Agreement { ..terms, client: "Zenith" },
    more,
  ) fails Unissued.other_client("Acme", "Zenith")
  expect issue(
    first(),
    march(10),
    Agreement { ..terms, currency: "EUR" },
    more,
  ) fails Unissued.other_currency("USD", "EUR")
}

test "a project can be dropped from the agreement only if none of its phases was billed" {
  var terms = plain_agreement()
  book = issue(first(), march(10), terms, [], spent: [train(project: "Borealis")]).ledger
  _ = terms.projects.swap_remove("Borealis")
  expect issue(book, march(10), terms, [], spent: [
    train(project: "Borealis"),
    train(day: 3),
  ]).bill.amount_due == 80
  _ = terms.projects.swap_remove("Atlas")
  expect issue(book, march(10), terms, []) fails Unissued.missing_phase(_)
}

test "totals to date that don't fit are refused" {
  terms = cent_a_minute()
  most = Int.max_value()
  book = first(terms)
  expect issue(book, march(10), terms, [
    entry("Ann", "build", most - 60),
  ]).bill.period?.fees_to_date.billed.units == most
  expect issue(book, march(10), terms, [entry("Ann", "build", most - 59)]) fails TooLarge {}
}

test "late time gives the same invoice and ledger, however it's split" (pieces: List<u8>) {
  terms = Agreement { ..plain_agreement(), increment: Increment { minutes: 15 } }
  split = pieces.map(minutes => entry("Ann", "design", minutes)) + [entry("Ann", "design", 61)]
  whole = [entry("Ann", "design", split.sum(piece => piece.minutes))]
  expect issue(first(terms), march(20), terms, split)
    == issue(first(terms), march(20), terms, whole)
}

type Naming = description | project

// Issues a fare that has one text, and returns what's due when it's given again with another.
fn due_again(naming: Naming, before: Str, after: Str) -> Amount {
  var terms = plain_agreement()
  for name in [before, after] { terms.projects[name] = terms.projects["Atlas"] }
  (issued, given) = match naming {
    :description =>
      (Expense { ..train(), description: before }, Expense { ..train(), description: after })
    :project => (train(project: before), train(project: after))
  }

  book = issue(Ledger(terms), march(10), terms, [], spent: [issued]).ledger
  issue(book, march(10), terms, [], spent: [given]).bill.amount_due catch Unissued.nothing_new(_) {
    0
  }
}

test "an expense is billed once, however its text is encoded each time" (
  naming: Naming,
  pieces: List<(Spelled, u8)>,
) {
  before = pieces.map(((spelled, _)) => spelled)
  after = pieces.map(((spelled, choice)) => Spelled { ..spelled, choice })
  expect due_again(naming, text_of(before), text_of(after)) == 0
}

test "a difference in an expense's text, other than its encoding, makes a new expense" {
  (naming, one, other) = (each(Naming.all), each(Piece.all), each(Piece.all))
  for before in one.spellings() {
    for after in other.spellings() {
      expect due_again(naming, "Train{before}", "Train{after}") == if one == other { 0 } else { 80 }
    }
  }
}
