import ./agreement { Phase }
import ./billing
import ./samples { entry, plain_agreement, train, with_discovery }
import ./volume { Tier }

test "expenses are billed at cost and by date, whatever the caps and discounts" {
  var terms = with_discovery(Phase { cap: 100 })
  terms.volume_discounts = [Tier { above: 0, percent: 50 }]
  hotel = Expense { ..train(200, day: 4), description: "Hotel" }
  bill = billing.price(terms, [entry("Ann", "design", 60)], spent: [train(80.25, day: 5), hotel])
  expect bill.expenses == [hotel, train(80.25, day: 5)]
  expect (bill.fees.billed, bill.expense_total, bill.amount_due) == (50, 280.25, 330.25)
}

test "a large expense is listed, and so is each of two that look the same" {
  flight = Expense { ..train(12_000), description: "Flight" }
  bill = billing.price(plain_agreement(), [], spent: [train(80.25), flight, train(80.25)])
  expect bill.expenses == [train(80.25), flight, train(80.25)]
  expect (bill.expense_total, bill.amount_due) == (12_160.50, 12_160.50)
}

test "an expense from another project is refused" {
  expect total(plain_agreement(), [train(), train(project: "Cygnus")]) fails UnknownProject { .. }
}
