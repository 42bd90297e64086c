import ./agreement { Phase }
import ./billing
import ./samples { entry, march, plain_agreement }
import ./volume { Tier }

const train = Expense { date: march(5), project: "Atlas", description: "Train", amount: 80.25 }

test "expenses are billed at cost and by date, whatever the caps and discounts" {
  var terms = plain_agreement()
  terms.projects["Atlas"].phases["Discovery"] = Phase { cap: 100 }
  terms.volume_discounts = [Tier { above: 0, percent: 50 }]
  hotel = Expense { ..train, date: march(4), description: "Hotel", amount: 200 }
  bill = billing.price(terms, [entry("Ann", "design", 60)], spent: [train, hotel])
  expect bill.expenses == [hotel, train]
  expect (bill.fees.billed, bill.expense_total, bill.amount_due) == (50, 280.25, 330.25)
}

test "a large expense is listed, and so is each of two that look the same" {
  flight = Expense { ..train, description: "Flight", amount: 12_000 }
  bill = billing.price(plain_agreement(), [], spent: [train, flight, train])
  expect bill.expenses == [train, flight, train]
  expect (bill.expense_total, bill.amount_due) == (12_160.50, 12_160.50)
}

test "an expense from another project is refused" {
  stray = Expense { ..train, project: "Cygnus" }
  expect total(plain_agreement(), [train, stray]) fails UnknownProject { .. }
}
